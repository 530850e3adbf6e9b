// The text of a question, as a list of words. Each punctuation mark is a word of its own, even the
// comma of "1,500", where it joins its neighbors. A phrase never parts words that are joined, so
// "500" isn't found there, nor "5" in ".5". Joins aren't stored, since an amendment can make a new
// one.
//
// This file splits text into words. Its part `phrases` finds them, and `seams` and `shapes` space
// the words that an amendment puts in.
part phrases, seams, shapes

import unicode

pub type Wording { pub readonly words: List<Text>, layouts: List<Layout> }
  where words.size == layouts.size

pub Wording is Equal

// A $ or % has no fixed shape, since an amendment can take its word away or give it one. `shape_at`
// gives the shape of any word.
data Layout { fixed_shape: Shape?, has_space_before: Bool }

// An opening mark sticks to the word after it, and a closing mark to the word before it. A free
// one, like the sign in "500 + IVA", sticks to neither, and a loose one keeps the spaces it finds.
type Shape = plain | opening | closing | free | loose

// A straight quote, an apostrophe or a dash could face either way, so it goes by the words that
// it's attached to. All apostrophes are shaped alike, since their spacing decides which words they
// join.
table shape_of_mark(mark: Char, follows_word: Bool, precedes_word: Bool) -> Shape? {
  '$' or '%'                             | _        | _     => none
  '(' or '[' or '¿' or '¡' or '«' or '“' or '‘' | _ | _     => :opening
  ')' or ']' or '?' or '!' or '»' or '”' | _        | _     => :closing
  '.' or ',' or ';' or ':' or '…'        | _        | _     => :closing
  _                                      | false    | true  => :opening
  _                                      | true     | false => :closing
  '\'' or '’' or '´'                     | false    | false => :closing
  '"'                                    | false    | false => :loose
  _                                      | false    | false => :free
  _                                      | true     | true  => :loose
}

fn is_plain(c: Char) -> Bool { not unicode.is_punctuation_or_symbol(c) }

fn is_apostrophe(word: Str) -> Bool { word is "'" | "’" | "´" }

// Any run of spaces and line breaks becomes one space, and an accented letter is the same whether
// it was typed as one character or two.
pub fn Wording.new(text: Str) -> Wording {
  var words = List<Text>(), layouts = List<Layout>()
  composed = unicode.nfc(text)
  for run in unicode.words(composed) {
    for at, (word, fixed_shape) in split_off_punctuation(run) {
      layouts.push(Layout { fixed_shape, has_space_before: at == 0 and not words.is_empty() })
      words.push(word)
    }
  }

  // An apostrophe opens a quotation only if a later one closes it. Any other may complete a word.
  var wording = Wording { words, layouts }
  for at in reverse 0..wording.words.size {
    if not is_apostrophe(wording.words[at]) { continue }
    if not wording.leads_at(at) { break }
    if wording.layouts[at].fixed_shape == :opening { wording.layouts[at].fixed_shape = :closing }
  }

  wording
}

pub fn Wording.empty() -> Wording { Wording { words: [], layouts: [] } }

// Splits text that has no spaces in it.
fn split_off_punctuation(run: Str) -> List<(Text, Shape?)> {
  chars = run.char_list()
  first_plain = chars.find_where(is_plain)
  last_plain = chars.find_last_where(is_plain)
  var words = List<(Text, Shape?)>(), is_in_word = false
  for at, c in chars {
    if is_plain(c) {
      if not is_in_word { words.push(("", :plain)) }
      is_in_word = true
    } else {
      follows_word = first_plain is some(first) and first < at
      precedes_word = last_plain is some(last) and last > at
      words.push(("", shape_of_mark(c, follows_word, precedes_word)))
      is_in_word = false
    }

    words[words.size - 1].0.push_char(c)
  }

  words
}

pub fn Wording.text(self) -> Text {
  var text = ""
  for at, word in @words {
    if at > 0 and @layouts[at].has_space_before { text.push(' ') }
    text.add(word)
  }

  text
}

fn Wording.is_plain_at(self, at: Int) -> Bool {
  0 <= at < @words.size and @layouts[at].fixed_shape == :plain
}

// Says that word `at` is a joining mark with letters or digits right after it, as in .5 or ’27.
fn Wording.leads_at(self, at: Int) -> Bool {
  0 <= at < @words.size - 1
    and (@words[at] is "." | "," | ":" | "/" | "-" or is_apostrophe(@words[at]))
    and @is_plain_at(at + 1)
    and not @layouts[at + 1].has_space_before
}

// Says that word `at` is a mark that joins the letters or digits on its two sides, as in 1,500.50,
// 10:30 or k'an.
fn Wording.joins_at(self, at: Int) -> Bool {
  @leads_at(at) and @is_plain_at(at - 1) and not @layouts[at].has_space_before
}

fn Wording.is_number_at(self, at: Int) -> Bool {
  0 <= at < @words.size and @words[at].bytes.first()?.is_digit() == true
}

// Says that word `at` is a point that belongs to the digits after it, as in .5.
fn Wording.is_point_at(self, at: Int) -> Bool {
  @leads_at(at) and @words[at] == "." and @is_number_at(at + 1)
}
