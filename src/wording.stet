// The text of a question, as a list of words. Each punctuation mark is a word of its own, even the
// comma of "1,500", where it joins its neighbors. A phrase never parts words that are joined, so
// "500" isn't found there, nor "5" in ".5". Joins aren't stored, since an amendment can make a new
// one.
import unicode

pub type Wording { pub readonly words: List<Text>, layouts: List<Layout> }
  where words.size == layouts.size

pub Wording is Equal

data Layout { shape: Shape, has_space_before: Bool }

// An opening mark sticks to the word after it, and a closing mark to the word before it. A free
// one, like the sign in "500 + IVA", sticks to neither, and a loose one keeps the spaces it finds.
type Shape = plain | opening | closing | free | loose

// A straight quote, an apostrophe or a dash could face either way, so it goes by the words that
// it's attached to. All apostrophes are shaped alike, since their spacing decides which words they
// join.
table shape_of_mark(mark: Char, follows_word: Bool, precedes_word: Bool) -> Shape {
  '$' or '%'                             | _        | _     => :free  // See `shape_at`.
  '(' or '[' or '¿' or '¡' or '«' or '“' or '‘' | _ | _     => :opening
  ')' or ']' or '?' or '!' or '»' or '”' | _        | _     => :closing
  '.' or ',' or ';' or ':' or '…'        | _        | _     => :closing
  _                                      | false    | true  => :opening
  _                                      | true     | false => :closing
  '\'' or '’' or '´'                     | false    | false => :closing
  '"'                                    | false    | false => :loose
  _                                      | false    | false => :free
  _                                      | true     | true  => :loose
}

table shape_of_sign(sign: Str, follows_word: Bool, precedes_word: Bool) -> Shape {
  "%" | true  | _     => :closing
  _   | _     | true  => :opening
  _   | true  | false => :closing
  _   | false | false => :free
}

fn is_plain(c: Char) -> Bool { not unicode.is_punctuation_or_symbol(c) }

fn is_apostrophe(word: Str) -> Bool { word is "'" | "’" | "´" }

// Says whether a space goes between two words that an amendment has brought together.
table needs_space(left: Shape, right: Shape, had_space: Bool) -> Bool {
  :opening           | _                  | _ => false
  _                  | :closing           | _ => false
  :plain or :closing | :plain or :opening | _ => true
  :free              | _                  | _ => true
  _                  | :free              | _ => true
  _                  | _                  | _ => had_space
}

// Any run of spaces and line breaks becomes one space, and an accented letter is the same whether
// it was typed as one character or two.
pub fn Wording.new(text: Str) -> Wording {
  var words = List<Text>(), layouts = List<Layout>()
  composed = unicode.nfc(text)
  for run in unicode.words(composed) {
    for at, (word, shape) in split_off_punctuation(run) {
      layouts.push(Layout { shape, has_space_before: at == 0 and not words.is_empty() })
      words.push(word)
    }
  }

  // An apostrophe opens a quotation only if a later one closes it. Any other may complete a word.
  var wording = Wording { words, layouts }
  for at in reverse 0..wording.words.size {
    if not is_apostrophe(wording.words[at]) { continue }
    if not wording.leads_at(at) { break }
    if wording.layouts[at].shape is :opening { wording.layouts[at].shape = :closing }
  }

  wording
}

pub fn Wording.empty() -> Wording { Wording { words: [], layouts: [] } }

// Splits text that has no spaces in it.
fn split_off_punctuation(run: Str) -> List<(Text, Shape)> {
  chars = run.char_list()
  first_plain = chars.find_where(is_plain)
  last_plain = chars.find_last_where(is_plain)
  var words = List<(Text, Shape)>(), is_in_word = false
  for at, c in chars {
    if is_plain(c) {
      if not is_in_word { words.push(("", :plain)) }
      is_in_word = true
    } else {
      follows_word = first_plain is some(first) and first < at
      precedes_word = last_plain is some(last) and last > at
      words.push(("", shape_of_mark(c, follows_word, precedes_word)))
      is_in_word = false
    }

    words[words.size - 1].0.push_char(c)
  }

  words
}

pub fn Wording.text(self) -> Text {
  var text = ""
  for at, word in @words {
    if at > 0 and @layouts[at].has_space_before { text.push(' ') }
    text.add(word)
  }

  text
}

// Says that word `at` is a joining mark with letters or digits right after it, as in .5 or ’27.
fn Wording.leads_at(self, at: Int) -> Bool {
  0 <= at < @words.size - 1
    and (@words[at] is "." | "," | ":" | "/" | "-" or is_apostrophe(@words[at]))
    and @layouts[at + 1].shape is :plain
    and not @layouts[at + 1].has_space_before
}

// Says that word `at` is a mark that joins the letters or digits on its two sides, as in 1,500.50,
// 10:30 or k'an.
fn Wording.joins_at(self, at: Int) -> Bool {
  at > 0
    and @leads_at(at)
    and @layouts[at - 1].shape is :plain
    and not @layouts[at].has_space_before
}

fn Wording.is_number_at(self, at: Int) -> Bool {
  0 <= at < @words.size and @words[at].bytes.first()?.is_digit() == true
}

// Says that word `at` is a point that belongs to the digits after it, as in .5.
fn Wording.is_point_at(self, at: Int) -> Bool {
  @leads_at(at) and @words[at] == "." and @is_number_at(at + 1)
}

// Says that a number begins at word `at`, as 5, .5 and -5 do.
fn Wording.begins_number_at(self, at: Int) -> Bool {
  @is_number_at(at) or (@leads_at(at) and @words[at] is "." | "-" and @is_number_at(at + 1))
}

fn Wording.is_sign_at(self, at: Int) -> Bool { @words.get(at) is some("$" | "%") }

// A $ or % faces the word that it touches. Like a join, that isn't stored, since an amendment can
// take the word away or give it one.
fn Wording.shape_at(self, at: Size) -> Shape {
  require at < @words.size

  if not @is_sign_at(at) { return @layouts[at].shape }
  follows_word = at > 0 and not @layouts[at].has_space_before and @layouts[at - 1].shape is :plain
  precedes_word = @layouts.get(at + 1) is some(next)
    and not next.has_space_before
    and (next.shape is :plain or @begins_number_at(at + 1))
  shape_of_sign(@words[at], follows_word, precedes_word)
}

// Says that word `at` is a sign that is attached to a word, and has this shape.
fn Wording.is_sign_facing(self, at: Int, shape: Shape) -> Bool {
  0 <= at < @words.size and @is_sign_at(at) and @shape_at(at) == shape
}

// Why a phrase doesn't pick out one place.
pub type Misfit = missing | ambiguous

spec fn is_same_word(one: Str, other: Str) -> Bool {
  one == other or (one is "'" | "’" | "´" and other is "'" | "’" | "´")
}

// Says that the phrase's words are there, joined to each other as it has them, and to nothing else.
pub spec fn is_at(wording: Wording, phrase: Wording, at: Int) -> Bool {
  length = phrase.words.size
  length > 0
    and 0 <= at <= wording.words.size - length
    and (every offset, word in phrase.words { is_same_word(wording.words[at + offset], word) })
    and (every offset in -1..length + 1 {
      wording.joins_at(at + offset) == phrase.joins_at(offset)
    })
    and every offset in -1..length {
      wording.is_point_at(at + offset) == phrase.is_point_at(offset)
    }
}

pub spec fn is_only_at(wording: Wording, phrase: Wording, at: Int) -> Bool {
  is_at(wording, phrase, at) and every other in 0..wording.words.size {
    if is_at(wording, phrase, other) { other == at }
  }
}

// Says that the two differ at most in which apostrophes were typed.
spec fn is_retyped(one: Wording, other: Wording) -> Bool {
  one.layouts == other.layouts
    and every at, word in one.words { is_same_word(word, other.words[at]) }
}

pub proof fn apostrophes_are_alike(
  wording: Wording,
  phrase: Wording,
  retyped: Wording,
  retyped_phrase: Wording,
  at: Int,
) {
  require is_retyped(wording, retyped) and is_retyped(phrase, retyped_phrase)
  claim is_at(wording, phrase, at) == is_at(retyped, retyped_phrase, at)
}

fn Wording.has_at(self, phrase: Wording, at: Size) -> Bool {
  require 0 < phrase.words.size <= @words.size - at
  claim result == is_at(self, phrase, at)

  for offset, word in phrase.words {
    found = @words[at + offset]
    if found != word and not (is_apostrophe(word) and is_apostrophe(found)) { return false }
  }

  for offset in -1..phrase.words.size + 1 {
    if @joins_at(at + offset) != phrase.joins_at(offset) { return false }
  }

  for offset in -1..phrase.words.size {
    if @is_point_at(at + offset) != phrase.is_point_at(offset) { return false }
  }

  true
}

// Returns the one place where the phrase starts.
pub fn Wording.locate(self, phrase: Wording) -> Size {
  claim if succeeds { is_only_at(self, phrase, result) }
  claim if fails {
    every at in 0..@words.size { not is_only_at(self, phrase, at) }
  }

  // It neither begins nor ends between a number's point and its digits.
  claim if succeeds {
    not @is_point_at(result - 1) and not @is_point_at(result + phrase.words.size - 1)
  }

  length = phrase.words.size
  if length == 0 { fail Misfit.missing }

  var found: Size? = none
  for at in 0..@words.size - length + 1 {
    invariant if found is some(first) { first < at and is_at(self, phrase, first) }
    invariant every earlier in 0..at {
      if is_at(self, phrase, earlier) { found == earlier }
    }

    if @has_at(phrase, at) {
      if found is not none { fail Misfit.ambiguous }
      found = at
    }
  }

  found else fail Misfit.missing
}

// Says that the mark at `at` joins digits to digits or letters to letters, and not one to the
// other.
fn Wording.joins_alike_at(self, at: Size) -> Bool {
  if not @joins_at(at) { return false }
  @words[at - 1].bytes.last()?.is_digit() == @words[at + 1].bytes.first()?.is_digit()
}

spec fn has_space_at(wording: Wording, at: Int) -> Bool {
  0 <= at < wording.layouts.size and wording.layouts[at].has_space_before
}

// Says that no mark joins word `at` to the word before it.
spec fn is_parted_at(wording: Wording, at: Int) -> Bool {
  not wording.joins_at(at - 1) and not wording.joins_at(at) and not wording.is_point_at(at - 1)
}

// `new` as it goes in place of the words in `start..end`, before the seams are spaced.
data Splice { beneath: read Wording, start: Size, end: Size, new: read Wording, may_complete: Bool }
  where start <= end <= beneath.words.size

// Gives the shape that word `at` of the result is spaced by.
fn Splice.shape_at(self, at: Size) -> Shape {
  require at < @start + @new.words.size + @beneath.words.size - @end

  if @start <= at < @start + @new.words.size { return @shape_of_new(at - @start) }
  kept = if at < @start { at } else { @end + (at - @start - @new.words.size) }
  if @has_lost_its_word(kept) { :free } else { @beneath.shape_at(kept) }
}

// Says that word `at` is a sign, or the - of "$-5", whose word is struck with nothing in its place.
fn Splice.has_lost_its_word(self, at: Size) -> Bool {
  if not @new.words.is_empty() { return false }
  faced_struck_words = if at < @start {
    @beneath.is_sign_facing(if @beneath.leads_at(at) { at - 1 } else { at }, :opening)
  } else {
    @beneath.is_sign_facing(at, :closing)
  }

  faced_struck_words and @beneath.layouts[@start..@end].any(layout => layout.shape is :plain)
}

// A lone sign at an end of the new words is attached only if it replaces a sign that was, or if it
// is a % inserted after a number, or a $ inserted before one.
fn Splice.shape_of_new(self, at: Size) -> Shape {
  require at < @new.words.size

  if not @new.is_sign_facing(at, :free) { return @new.shape_at(at) }
  (sign, is_first, is_last) = (@new.words[at], at == 0, at == @new.words.size - 1)
  if @start < @end {
    if is_first and @beneath.is_sign_facing(@start, :closing) { return :closing }
    if is_last and @beneath.is_sign_facing(@end - 1, :opening) { return :opening }
    return :free
  }

  follows_number = if is_first {
    @beneath.is_number_at(@start - 1)
  } else {
    @new.is_number_at(at - 1)
  }

  if sign == "%" {
    return if is_first and follows_number { :closing } else { :free }
  }

  // The $ of "500 $" belongs to that number, if the amendment quotes it.
  is_taken = follows_number and (@may_complete or not is_first)
  if is_last and @beneath.begins_number_at(@end) and not is_taken { :opening } else { :free }
}

// Puts `new` in place of the words in `start..end`. Only the spaces at the seams may change. Words
// that were apart aren't joined, but if `may_complete`, `new` can finish the word before it, as
// ".50" does "500".
pub fn Wording.spliced(
  self,
  start: Size,
  end: Size,
  new: Wording,
  may_complete: Bool = false,
) -> Wording {
  require start <= end <= @words.size
  claim result.words == @words[..start] + new.words + @words[end..]
  claim every at, was in @layouts[..start] + new.layouts + @layouts[end..] {
    result.layouts[at].shape == was.shape
      and (at == start or at == start + new.words.size or result.layouts[at] == was)
  }

  // No mark joins across a seam that is new, or had a space at it or among the struck words, except
  // where `new` may finish a word.
  spec is_inserted = start == end and not new.words.is_empty()
  spec strikes_a_space = any at in start + 1..end { has_space_at(self, at) }
  claim if (is_inserted or strikes_a_space or has_space_at(self, start)) and not may_complete {
    is_parted_at(result, start)
  }

  claim if (is_inserted or strikes_a_space or has_space_at(self, end))
      and not (may_complete and new.words.is_empty()) {
    is_parted_at(result, start + new.words.size)
  }

  words = @words[..start] + new.words + @words[end..]
  var layouts = @layouts[..start] + new.layouts + @layouts[end..]
  seams = [(start, start), (start + new.words.size, end)]
  splice = Splice { beneath: self, start, end, new, may_complete }
  for (seam, old_seam) in seams {
    if 0 < seam < layouts.size {
      layouts[seam].has_space_before =
        @spacing(splice.shape_at(seam - 1), splice.shape_at(seam), old_seam)
    }
  }

  var spliced = Wording { words, layouts }
  is_insertion = start == end and not new.words.is_empty()
  has_inner_space = start < end and @layouts[start + 1..end].any(layout => layout.has_space_before)
  for (seam, old_seam) in seams {
    if not (0 < seam < spliced.words.size) { continue }
    was_touching = not is_insertion and @layouts.get(old_seam)?.has_space_before != true
    were_apart = has_inner_space or not was_touching

    // A mark that already hung there, like the slash of "5%/mes", stays unless it now joins words.
    is_newly_hung = spliced.leads_at(seam)
      and splice.shape_at(seam - 1) is not :opening
      and not (was_touching and @leads_at(old_seam))
    runs_together = is_newly_hung
      or spliced.joins_at(seam)
      or spliced.joins_at(seam - 1)
      or spliced.is_point_at(seam - 1)
    completes = may_complete and seam == start and spliced.joins_alike_at(seam)
    if were_apart and runs_together and not completes {
      spliced.layouts[seam].has_space_before = true
    }
  }

  spliced
}

// Says whether a space goes between `left` and `right`, which now meet just before what was word
// `at`. Words of the same shapes as the old ones keep the old spacing, however unusual it was.
fn Wording.spacing(self, left: Shape, right: Shape, at: Size) -> Bool {
  if not (0 < at < @layouts.size) { return needs_space(left, right, true) }
  had_space = @layouts[at].has_space_before
  if left == @shape_at(at - 1) and right == @shape_at(at) { return had_space }
  needs_space(left, right, had_space)
}
