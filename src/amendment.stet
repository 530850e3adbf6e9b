// What an amendment does to the wording beneath it.
import ./wording { Wording, is_only_at }

pub type Operation =
  | strike            // its own words
  | replace(Wording)  // this phrase, by its own words
  | insert_after(Wording)
  | insert_before(Wording)
  | add         // at the end
  | substitute  // for the whole wording

// An amendment to this one changes its `wording`: the words that it would put in, or for a plain
// `strike`, the words that it would take out.
pub data Amendment { operation: Operation, wording: Wording }

// Says that `after` is `before` with `new` where `phrase` was, and that it was in just one place.
pub spec fn swaps(before: Wording, phrase: Wording, new: [Text], after: Wording) -> Bool {
  any at in 0..before.words.size {
    is_only_at(before, phrase, at)
      and after.words == before.words[..at] + new + before.words[at + phrase.words.size..]
  }
}

// Says that `new` went in `offset` words into the phrase's one place, which stays as it was typed.
spec fn inserts(
  before: Wording,
  phrase: Wording,
  offset: Int,
  new: [Text],
  after: Wording,
) -> Bool {
  0 <= offset <= phrase.words.size and any at in 0..before.words.size {
    is_only_at(before, phrase, at)
      and after.words == before.words[..at + offset] + new + before.words[at + offset..]
  }
}

pub spec fn amends(amendment: Amendment, before: Wording, after: Wording) -> Bool {
  own = amendment.wording.words
  match amendment.operation {
    :strike => swaps(before, amendment.wording, [], after)
    :replace(phrase) => swaps(before, phrase, own, after)
    :insert_after(phrase) => inserts(before, phrase, phrase.words.size, own, after)
    :insert_before(phrase) => inserts(before, phrase, 0, own, after)
    :add => after.words == before.words + own
    :substitute => after.words == own
  }
}

pub spec fn fits(amendment: Amendment, beneath: Wording) -> Bool {
  match amendment.operation {
    :strike => any at in 0..beneath.words.size { is_only_at(beneath, amendment.wording, at) }
    :replace(phrase)
      | :insert_after(phrase)
      | :insert_before(phrase) => any at in 0..beneath.words.size {
        is_only_at(beneath, phrase, at)
      }
    :add | :substitute => true
  }
}

pub fn Amendment.applied_to(self, beneath: Wording) -> Wording {
  claim succeeds == fits(self, beneath)
  claim if succeeds { amends(self, beneath, result) }

  match @operation {
    :strike => {
      at = beneath.locate(@wording)
      beneath.spliced(at, at + @wording.words.size, Wording.empty())
    }
    :replace(phrase) => {
      at = beneath.locate(phrase)
      beneath.spliced(at, at + phrase.words.size, @wording)
    }
    :insert_after(phrase) => {
      end = beneath.locate(phrase) + phrase.words.size
      beneath.spliced(end, end, @wording, quotes_word_before: true)
    }
    :insert_before(phrase) => {
      at = beneath.locate(phrase)
      beneath.spliced(at, at, @wording)
    }
    :add => beneath.spliced(beneath.words.size, beneath.words.size, @wording)
    :substitute => @wording
  }
}
