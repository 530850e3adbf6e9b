// Finds a motion's label among the words of a name, as in "Rosa Mora (por M1)".
import ./roll { NameKey }
import ./wording { Wording }

// Case and spacing don't matter, and each punctuation mark is a word of its own.
pub fn words_of(name: Str) -> List<Text> { Wording(NameKey(name).folded).words }

pub spec fn is_among(label: [Text], words: [Text]) -> Bool {
  any at in 0..words.size - label.size + 1 { words[at..at + label.size] == label }
}
