// Finds the one place in a wording that has the words which an amendment names.
part of wording

// Why a phrase doesn't pick out one place.
pub type Misfit = missing | ambiguous

spec fn is_same_word(one: Str, other: Str) -> Bool {
  one == other or (one is "'" | "’" | "´" and other is "'" | "’" | "´")
}

// Says that the phrase's words are there, joined to each other as it has them, and to nothing else.
pub spec fn is_at(wording: Wording, phrase: Wording, at: Int) -> Bool {
  length = phrase.words.size
  length > 0
    and 0 <= at <= wording.words.size - length
    and (every offset, word in phrase.words { is_same_word(wording.words[at + offset], word) })
    and (every offset in -1..length + 1 {
      wording.joins_at(at + offset) == phrase.joins_at(offset)
    })
    and every offset in -1..length {
      wording.is_point_at(at + offset) == phrase.is_point_at(offset)
    }
}

pub spec fn is_only_at(wording: Wording, phrase: Wording, at: Int) -> Bool {
  is_at(wording, phrase, at) and every other in 0..wording.words.size {
    if is_at(wording, phrase, other) { other == at }
  }
}

// Says that the two differ at most in which apostrophes were typed.
spec fn is_retyped(one: Wording, other: Wording) -> Bool {
  one.layouts == other.layouts
    and every at, word in one.words { is_same_word(word, other.words[at]) }
}

pub proof fn apostrophes_are_alike(
  wording: Wording,
  phrase: Wording,
  retyped: Wording,
  retyped_phrase: Wording,
  at: Int,
) {
  require is_retyped(wording, retyped) and is_retyped(phrase, retyped_phrase)
  claim is_at(wording, phrase, at) == is_at(retyped, retyped_phrase, at)
}

fn Wording.has_at(self, phrase: Wording, at: Size) -> Bool {
  require 0 < phrase.words.size <= @words.size - at
  claim result == is_at(self, phrase, at)

  for offset, word in phrase.words {
    found = @words[at + offset]
    if found != word and not (is_apostrophe(word) and is_apostrophe(found)) { return false }
  }

  for offset in -1..phrase.words.size + 1 {
    if @joins_at(at + offset) != phrase.joins_at(offset) { return false }
  }

  for offset in -1..phrase.words.size {
    if @is_point_at(at + offset) != phrase.is_point_at(offset) { return false }
  }

  true
}

// Returns the one place where the phrase starts.
pub fn Wording.locate(self, phrase: Wording) -> Size {
  claim if succeeds { is_only_at(self, phrase, result) }
  claim if fails {
    every at in 0..@words.size { not is_only_at(self, phrase, at) }
  }

  // It neither begins nor ends between a number's point and its digits.
  claim if succeeds {
    not @is_point_at(result - 1) and not @is_point_at(result + phrase.words.size - 1)
  }

  length = phrase.words.size
  if length == 0 { fail Misfit.missing }

  var found: Size? = none
  for at in 0..@words.size - length + 1 {
    invariant if found is some(first) { first < at and is_at(self, phrase, first) }
    invariant every earlier in 0..at {
      if is_at(self, phrase, earlier) { found == earlier }
    }

    if @has_at(phrase, at) {
      if found is not none { fail Misfit.ambiguous }
      found = at
    }
  }

  found else fail Misfit.missing
}
