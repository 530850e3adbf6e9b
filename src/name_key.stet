// How names are compared, whether of a person, of a kind of question or a motion's label.
import unicode
import ./wording { Wording }

// Case and spacing don't matter, but accents do.
pub data NameKey { folded: Text }

pub fn NameKey.new(name: Str) -> NameKey {
  NameKey { folded: unicode.name_key(unicode.words(name).join(" ")) }
}

// Each punctuation mark is a word of its own, so "A-1" and "A - 1" are different keys with the same
// words.
pub fn NameKey.words(self) -> List<Text> { Wording(@folded).words }
