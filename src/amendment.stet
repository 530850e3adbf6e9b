// What an amendment does to the wording beneath it.
import ./wording { Wording, is_only_at }

pub type Change =
  | strike            // its own words
  | replace(Wording)  // this phrase, by its own words
  | insert_after(Wording)
  | insert_before(Wording)
  | add         // at the end
  | substitute  // for the whole wording

// An amendment to this one changes its `wording`: the words that it would put in, or for a plain
// `strike`, the words that it would take out.
pub data Amendment { change: Change, wording: Wording }

// Says that `after` is `before` with `new` where `phrase` was, and that it was in just one place.
pub spec fn swaps(before: [Text], phrase: [Text], new: [Text], after: [Text]) -> Bool {
  any at in 0..before.size {
    is_only_at(before, phrase, at) and after == before[..at] + new + before[at + phrase.size..]
  }
}

pub spec fn amends(amendment: Amendment, before: [Text], after: [Text]) -> Bool {
  own = amendment.wording.words
  match amendment.change {
    :strike => swaps(before, own, [], after)
    :replace(phrase) => swaps(before, phrase.words, own, after)
    :insert_after(phrase) => swaps(before, phrase.words, phrase.words + own, after)
    :insert_before(phrase) => swaps(before, phrase.words, own + phrase.words, after)
    :add => after == before + own
    :substitute => after == own
  }
}

pub spec fn fits(amendment: Amendment, words: [Text]) -> Bool {
  match amendment.change {
    :strike => any at in 0..words.size { is_only_at(words, amendment.wording.words, at) }
    :replace(phrase) | :insert_after(phrase) | :insert_before(phrase) => any at in 0..words.size {
      is_only_at(words, phrase.words, at)
    }
    :add | :substitute => true
  }
}

pub fn Amendment.applied_to(self, beneath: Wording) -> Wording {
  claim succeeds == fits(self, beneath.words)
  claim if succeeds { amends(self, beneath.words, result.words) }

  match @change {
    :strike => {
      at = beneath.locate(@wording)
      beneath.spliced(at, at + @wording.words.size, Wording.empty())
    }
    :replace(phrase) => {
      at = beneath.locate(phrase)
      beneath.spliced(at, at + phrase.words.size, @wording)
    }
    :insert_after(phrase) => {
      end = beneath.locate(phrase) + phrase.words.size
      beneath.spliced(end, end, @wording)
    }
    :insert_before(phrase) => {
      at = beneath.locate(phrase)
      beneath.spliced(at, at, @wording)
    }
    :add => beneath.spliced(beneath.words.size, beneath.words.size, @wording)
    :substitute => @wording
  }
}
