// Finds a motion's label among the words of a name, as in "Rosa Mora (por M1)".

pub spec fn is_among(label: [Text], words: [Text]) -> Bool {
  any at in 0..words.size - label.size + 1 { words[at..at + label.size] == label }
}

// The labels that have been moved. A name is looked up by its runs of words, so the time that takes
// doesn't grow with the number of motions.
pub type Labels {
  pub readonly positions: Map<List<Text>, Size> = Map(),  // of a motion, by its label's words
  sizes: Set<Size> = Set(),
}
  claim every label, _ in @positions { @sizes.has(label.size) }

pub fn Labels.new() -> Labels { Labels {} }

pub fn Labels.add(edit self, label: List<Text>, position: Size) {
  @positions[label] = position
  @sizes.add(label.size)
}

// Returns the position of a motion whose label is among these words.
pub fn Labels.find_among(self, words: [Text]) -> Size? {
  claim if result is some(found) {
    any label, position in @positions { position == found and is_among(label, words) }
  } else {
    every label, _ in @positions { not is_among(label, words) }
  }

  for size in @sizes {
    invariant every label, _ in @positions { _rest.has(label.size) or not is_among(label, words) }

    for at in 0..words.size - size + 1 {
      invariant every done in 0..at { not @positions.has(words[done..done + size]) }

      if @positions.get(words[at..at + size]) is some(position) { return position }
    }
  }

  none
}
