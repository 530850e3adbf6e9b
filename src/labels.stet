// The labels of the motions that have been moved. One is looked up whole, as in `[resume: M1]`, or
// found among the words of a name, as in "Rosa Mora (por M1)".
import ./name_key { NameKey }

pub spec fn is_among(label: [Text], words: [Text]) -> Bool {
  any at in 0..words.size - label.size + 1 { words[at..at + label.size] == label }
}

pub type Labels {
  pub readonly positions: Map<NameKey, Size> = Map(),  // of each label's motion

  // An index for `find_in`, so that its time doesn't grow with the number of motions. It can't
  // stand in for `positions`, since "A-1" and "A - 1" are two labels with the same words. It has
  // the later of those, spelled as it was moved.
  by_words: Map<List<Text>, Text> = Map(),
  word_counts: Set<Size> = Set(),
}
  // The index has the words of every label, and of nothing else.
  claim every key, _ in @positions { @by_words.has(key.words()) }
  claim every words, label in @by_words {
    @positions.has(NameKey(label))
      and NameKey(label).words() == words
      and @word_counts.has(words.size)
  }

pub fn Labels.new() -> Labels { Labels {} }

// Returns false, and changes nothing, if the label is taken.
pub fn Labels.add(edit self, label: Str, position: Size) -> Bool {
  key = NameKey(label)
  if @positions.has(key) { return false }
  words = key.words()
  @positions[key] = position
  @word_counts.add(words.size)
  @by_words[words] = label
  true
}

// Returns a label whose words are among the name's.
pub fn Labels.find_in(self, name: NameKey) -> Text? {
  claim if result is some(label) {
    @positions.has(NameKey(label)) and is_among(NameKey(label).words(), name.words())
  } else {
    every key, _ in @positions { not is_among(key.words(), name.words()) }
  }

  words = name.words()
  for size in @word_counts {
    invariant every label, _ in @by_words { _rest.has(label.size) or not is_among(label, words) }

    for at in 0..words.size - size + 1 {
      invariant every done in 0..at { not @by_words.has(words[done..done + size]) }

      if @by_words.get(words[at..at + size]) is some(label) { return label }
    }
  }

  none
}
