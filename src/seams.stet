// Puts an amendment's words into a wording, and spaces the seams where they meet the old ones.
part of wording

// Says whether a space goes between two words that an amendment has brought together.
table needs_space(left: Shape, right: Shape, had_space: Bool) -> Bool {
  :opening           | _                  | _ => false
  _                  | :closing           | _ => false
  :plain or :closing | :plain or :opening | _ => true
  :free              | _                  | _ => true
  _                  | :free              | _ => true
  _                  | _                  | _ => had_space
}

table shape_of_sign(sign: Str, follows_word: Bool, precedes_word: Bool) -> Shape {
  "%" | true  | _     => :closing
  _   | _     | true  => :opening
  _   | true  | false => :closing
  _   | false | false => :free
}

// Says that a number begins at word `at`, as 5, .5 and -5 do.
fn Wording.begins_number_at(self, at: Int) -> Bool {
  @is_number_at(at) or (@leads_at(at) and @words[at] is "." | "-" and @is_number_at(at + 1))
}

// A $ or % faces the word that it touches.
fn Wording.shape_at(self, at: Size) -> Shape {
  require at < @words.size

  if @layouts[at].fixed_shape is some(shape) { return shape }
  follows_word = @is_plain_at(at - 1) and not @layouts[at].has_space_before
  precedes_word = @layouts.get(at + 1)?.has_space_before == false
    and (@is_plain_at(at + 1) or @begins_number_at(at + 1))
  shape_of_sign(@words[at], follows_word, precedes_word)
}

// Says that word `at` is a $ or % with this shape, which is `free` if it's attached to no word.
fn Wording.is_sign_facing(self, at: Int, shape: Shape) -> Bool {
  0 <= at < @words.size and @layouts[at].fixed_shape is none and @shape_at(at) == shape
}

// Says that the mark at `at` joins digits to digits or letters to letters, and not one to the
// other.
fn Wording.joins_alike_at(self, at: Size) -> Bool {
  if not @joins_at(at) { return false }
  @words[at - 1].bytes.last()?.is_digit() == @words[at + 1].bytes.first()?.is_digit()
}

spec fn has_space_at(wording: Wording, at: Int) -> Bool {
  0 <= at < wording.layouts.size and wording.layouts[at].has_space_before
}

// Says that no mark joins word `at` to the word before it.
spec fn is_parted_at(wording: Wording, at: Int) -> Bool {
  not wording.joins_at(at - 1) and not wording.joins_at(at) and not wording.is_point_at(at - 1)
}

// `new` as it goes in place of the words in `start..end`, before the seams are spaced.
data Splice { beneath: read Wording, start: Size, end: Size, new: read Wording, may_complete: Bool }
  where start <= end <= beneath.words.size

// Gives the shape that word `at` of the result is spaced by.
fn Splice.shape_at(self, at: Size) -> Shape {
  require at < @start + @new.words.size + @beneath.words.size - @end

  if @start <= at < @start + @new.words.size { return @shape_of_new(at - @start) }
  kept = if at < @start { at } else { @end + (at - @start - @new.words.size) }
  if @has_lost_its_word(kept) { :free } else { @beneath.shape_at(kept) }
}

// Says that word `at` is a sign, or the - of "$-5", whose word is struck with nothing in its place.
fn Splice.has_lost_its_word(self, at: Size) -> Bool {
  if not @new.words.is_empty() { return false }
  faced_struck_words = if at < @start {
    @beneath.is_sign_facing(if @beneath.leads_at(at) { at - 1 } else { at }, :opening)
  } else {
    @beneath.is_sign_facing(at, :closing)
  }

  faced_struck_words and @beneath.layouts[@start..@end].any(layout => layout.fixed_shape == :plain)
}

// A lone sign at an end of the new words is attached only if it replaces a sign that was, or if it
// is a % inserted after a number, or a $ inserted before one.
fn Splice.shape_of_new(self, at: Size) -> Shape {
  require at < @new.words.size

  if not @new.is_sign_facing(at, :free) { return @new.shape_at(at) }
  (sign, is_first, is_last) = (@new.words[at], at == 0, at == @new.words.size - 1)
  if @start < @end {
    if is_first and @beneath.is_sign_facing(@start, :closing) { return :closing }
    if is_last and @beneath.is_sign_facing(@end - 1, :opening) { return :opening }
    return :free
  }

  follows_number = if is_first {
    @beneath.is_number_at(@start - 1)
  } else {
    @new.is_number_at(at - 1)
  }

  if sign == "%" {
    return if is_first and follows_number { :closing } else { :free }
  }

  // The $ of "500 $" belongs to that number, if the amendment quotes it.
  is_taken = follows_number and (@may_complete or not is_first)
  if is_last and @beneath.begins_number_at(@end) and not is_taken { :opening } else { :free }
}

// Puts `new` in place of the words in `start..end`. Only the spaces at the seams may change. Words
// that were apart aren't joined, but if `may_complete`, `new` can finish the word before it, as
// ".50" does "500".
pub fn Wording.spliced(
  self,
  start: Size,
  end: Size,
  new: Wording,
  may_complete: Bool = false,
) -> Wording {
  require start <= end <= @words.size
  claim result.words == @words[..start] + new.words + @words[end..]
  claim every at, was in @layouts[..start] + new.layouts + @layouts[end..] {
    result.layouts[at].fixed_shape == was.fixed_shape
      and (at == start or at == start + new.words.size or result.layouts[at] == was)
  }

  // No mark joins across a seam that is new, or had a space at it or among the struck words, except
  // where `new` may finish a word.
  spec is_inserted = start == end and not new.words.is_empty()
  spec strikes_a_space = any at in start + 1..end { has_space_at(self, at) }
  claim if (is_inserted or strikes_a_space or has_space_at(self, start)) and not may_complete {
    is_parted_at(result, start)
  }

  claim if (is_inserted or strikes_a_space or has_space_at(self, end))
      and not (may_complete and new.words.is_empty()) {
    is_parted_at(result, start + new.words.size)
  }

  words = @words[..start] + new.words + @words[end..]
  var layouts = @layouts[..start] + new.layouts + @layouts[end..]
  seams = [(start, start), (start + new.words.size, end)]
  splice = Splice { beneath: self, start, end, new, may_complete }
  for (seam, old_seam) in seams {
    if 0 < seam < layouts.size {
      layouts[seam].has_space_before =
        @spacing(splice.shape_at(seam - 1), splice.shape_at(seam), old_seam)
    }
  }

  var spliced = Wording { words, layouts }
  is_insertion = start == end and not new.words.is_empty()
  has_inner_space = start < end and @layouts[start + 1..end].any(layout => layout.has_space_before)
  for (seam, old_seam) in seams {
    if not (0 < seam < spliced.words.size) { continue }
    was_touching = not is_insertion and @layouts.get(old_seam)?.has_space_before != true
    were_apart = has_inner_space or not was_touching

    // A mark that already hung there, like the slash of "5%/mes", stays unless it now joins words.
    is_newly_hung = spliced.leads_at(seam)
      and splice.shape_at(seam - 1) is not :opening
      and not (was_touching and @leads_at(old_seam))
    runs_together = is_newly_hung
      or spliced.joins_at(seam)
      or spliced.joins_at(seam - 1)
      or spliced.is_point_at(seam - 1)
    completes = may_complete and seam == start and spliced.joins_alike_at(seam)
    if were_apart and runs_together and not completes {
      spliced.layouts[seam].has_space_before = true
    }
  }

  spliced
}

// Says whether a space goes between `left` and `right`, which now meet just before what was word
// `at`. Words of the same shapes as the old ones keep the old spacing, however unusual it was.
fn Wording.spacing(self, left: Shape, right: Shape, at: Size) -> Bool {
  if not (0 < at < @layouts.size) { return needs_space(left, right, true) }
  had_space = @layouts[at].has_space_before
  if left == @shape_at(at - 1) and right == @shape_at(at) { return had_space }
  needs_space(left, right, had_space)
}
