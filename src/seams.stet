// Puts an amendment's words into a wording. A seam is where they meet the words that stay, or where
// those meet each other, and `Splice.needs_space_at` alone says whether it gets a space.
part of wording

spec fn has_space_at(wording: Wording, at: Int) -> Bool {
  0 <= at < wording.layouts.size and wording.layouts[at].has_space_before
}

// Says that no mark joins word `at` to the word before it.
spec fn is_parted_at(wording: Wording, at: Int) -> Bool {
  not wording.joins_at(at - 1) and not wording.joins_at(at) and not wording.is_point_at(at - 1)
}

// Puts `new` in place of the words in `start..end`. Only the spaces at the seams may change.
// `quotes_word_before` says that the amendment named the word before `start`, as `insert … after`
// does.
pub fn Wording.spliced(
  self,
  start: Size,
  end: Size,
  new: Wording,
  quotes_word_before: Bool = false,
) -> Wording {
  require start <= end <= @words.size
  claim result.words == @words[..start] + new.words + @words[end..]
  claim every at, was in @layouts[..start] + new.layouts + @layouts[end..] {
    result.layouts[at].fixed_shape == was.fixed_shape
      and (at == start or at == start + new.words.size or result.layouts[at] == was)
  }

  // No mark joins across a seam that is new, or had a space at it or among the struck words, except
  // where `new` may complete the word that the amendment quotes.
  spec is_inserted = start == end and not new.words.is_empty()
  spec strikes_a_space = any at in start + 1..end { has_space_at(self, at) }
  claim if (is_inserted or strikes_a_space or has_space_at(self, start))
      and not quotes_word_before {
    is_parted_at(result, start)
  }

  claim if (is_inserted or strikes_a_space or has_space_at(self, end))
      and not (quotes_word_before and new.words.is_empty()) {
    is_parted_at(result, start + new.words.size)
  }

  splice = Splice { beneath: self, start, end, new, quotes_word_before }
  var spliced = splice.closed_up()
  (first, last) = (start, start + new.words.size)
  if splice.is_seam(first) {
    spliced.layouts[first].has_space_before = splice.needs_space_at(first, spliced)
  }

  if last != first and splice.is_seam(last) {
    spliced.layouts[last].has_space_before = splice.needs_space_at(last, spliced)
  }

  spliced
}

// What an amendment does to a wording. A seam is given as the position, in the result, of the word
// after it.
data Splice {
  beneath: read Wording,
  start: Size,
  end: Size,
  new: read Wording,
  quotes_word_before: Bool,
} where start <= end <= beneath.words.size

fn Splice.size(self) -> Int { @start + @new.words.size + @beneath.words.size - @end }

fn Splice.is_insertion(self) -> Bool { @start == @end and not @new.words.is_empty() }

fn Splice.is_seam(self, at: Int) -> Bool {
  0 < at < @size() and (at == @start or at == @start + @new.words.size)
}

// Gives the result with no space at its seams, which shows what would join there.
fn Splice.closed_up(self) -> Wording {
  words = @beneath.words[..@start] + @new.words + @beneath.words[@end..]
  var layouts = @beneath.layouts[..@start] + @new.layouts + @beneath.layouts[@end..]
  for at in [@start, @start + @new.words.size] {
    if @is_seam(at) { layouts[at].has_space_before = false }
  }

  Wording { words, layouts }
}

// Says whether the seam gets a space, by the first of these rules that applies. `closed` is the
// result so far, with no space at this seam or at a later one.
fn Splice.needs_space_at(self, seam: Size, closed: Wording) -> Bool {
  require @is_seam(seam)

  // The punctuation may call for one, as after the comma of "maíz, frijol".
  if @is_spaced_by_punctuation(seam) { return true }

  // Words that no space parted may join, so "12(sur),140" without "(sur)" is "12,140".
  if not @were_apart(seam) { return false }

  // An insertion may complete the word that the amendment quotes, as ".50" does "500".
  if @quotes_word_before and seam == @start and closed.joins_alike_at(seam) { return false }

  // Any other words that were apart stay apart, so ".5" for "5" in "2027 5%" gives "2027 .5%".
  @would_run_together(seam, closed)
}

// Gives where the seam's left side and its right side were in the wording beneath. They differ only
// if words are struck with nothing in their place, so that both ends become one seam.
fn Splice.old_sides(self, seam: Size) -> (Size, Size) {
  if @new.words.is_empty() { return (@start, @end) }
  if seam == @start { (@start, @start) } else { (@end, @end) }
}

// Words of the same shapes as the old ones keep the old spacing, however unusual it was.
fn Splice.is_spaced_by_punctuation(self, seam: Size) -> Bool {
  require @is_seam(seam)

  (left, right) = (@shape_at(seam - 1), @shape_at(seam))
  (_, was_at) = @old_sides(seam)
  if not (0 < was_at < @beneath.words.size) { return takes_space(left, right, true) }
  had_space = @beneath.layouts[was_at].has_space_before
  if left == @beneath.shape_at(was_at - 1) and right == @beneath.shape_at(was_at) {
    return had_space
  }

  takes_space(left, right, had_space)
}

// Says whether words of these shapes take a space between them.
table takes_space(left: Shape, right: Shape, had_space: Bool) -> Bool {
  :opening           | _                  | _ => false
  _                  | :closing           | _ => false
  :plain or :closing | :plain or :opening | _ => true
  :free              | _                  | _ => true
  _                  | :free              | _ => true
  _                  | _                  | _ => had_space
}

// Says that the seam isn't new, and had no space at it.
fn Splice.was_closed(self, seam: Size) -> Bool {
  (left, right) = @old_sides(seam)
  not @is_insertion()
    and @beneath.layouts.get(left)?.has_space_before != true
    and @beneath.layouts.get(right)?.has_space_before != true
}

// A space among the struck words counts at both of their ends.
fn Splice.were_apart(self, seam: Size) -> Bool {
  not @was_closed(seam)
    or (@start < @end and @beneath.layouts[@start + 1..@end].any(layout => layout.has_space_before))
}

// Says that the mark at `at` joins digits to digits or letters to letters, and not one to the
// other.
fn Wording.joins_alike_at(self, at: Size) -> Bool {
  if not @joins_at(at) { return false }
  @words[at - 1].bytes.last()?.is_digit() == @words[at + 1].bytes.first()?.is_digit()
}

// Says that, with no space at the seam, a mark on one side would belong to the word on the other.
fn Splice.would_run_together(self, seam: Size, closed: Wording) -> Bool {
  require @is_seam(seam)

  // The mark is on the left, as when "2027." or "." meets "5".
  if closed.joins_at(seam - 1) or closed.is_point_at(seam - 1) { return true }

  // A mark on the right has to lead a word, as in ".5". One that is put in by itself doesn't, if
  // the next seam is going to have a space.
  if not closed.leads_at(seam) { return false }
  if @is_seam(seam + 1) and @is_spaced_by_punctuation(seam + 1) { return false }
  if closed.joins_at(seam) { return true }

  // What is left is a mark that would hang from another. It may hang from an opening one, as in
  // "$.50", or where it already did, like the slash of "5%/mes".
  (left, right) = @old_sides(seam)
  already_hung = @was_closed(seam) and @beneath.leads_at(left) and @beneath.leads_at(right)
  @shape_at(seam - 1) is not :opening and not already_hung
}
