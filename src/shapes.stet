// Says which way a word faces at a seam. That is fixed for all but a $ or %, which goes by the word
// that it touches, and by what the amendment does to that word.
part of wording

// A $ or % faces the word that it touches.
fn Wording.shape_at(self, at: Size) -> Shape {
  require at < @words.size

  if @layouts[at].fixed_shape is some(shape) { return shape }
  follows_word = @is_plain_at(at - 1) and not @layouts[at].has_space_before
  precedes_word = @layouts.get(at + 1)?.has_space_before == false
    and (@is_plain_at(at + 1) or @begins_number_at(at + 1))
  shape_of_sign(@words[at], follows_word, precedes_word)
}

// Says that word `at` is a $ or % with this shape, which is `free` if it's attached to no word.
fn Wording.is_sign_facing(self, at: Int, shape: Shape) -> Bool {
  0 <= at < @words.size and @layouts[at].fixed_shape is none and @shape_at(at) == shape
}

table shape_of_sign(sign: Str, follows_word: Bool, precedes_word: Bool) -> Shape {
  "%" | true  | _     => :closing
  _   | _     | true  => :opening
  _   | true  | false => :closing
  _   | false | false => :free
}

// Says that a number begins at word `at`, as 5, .5 and -5 do.
fn Wording.begins_number_at(self, at: Int) -> Bool {
  @is_number_at(at) or (@leads_at(at) and @words[at] is "." | "-" and @is_number_at(at + 1))
}

// Gives the shape that word `at` of the result is spaced by.
fn Splice.shape_at(self, at: Size) -> Shape {
  require at < @size()

  if @start <= at < @start + @new.words.size { return @shape_of_new(at - @start) }
  kept = if at < @start { at } else { @end + (at - @start - @new.words.size) }
  if @has_lost_its_word(kept) { :free } else { @beneath.shape_at(kept) }
}

// Says that word `at` is a sign, or the - of "$-5", whose word is struck with nothing in its place.
fn Splice.has_lost_its_word(self, at: Size) -> Bool {
  if not @new.words.is_empty() { return false }
  faced_struck_words = if at < @start {
    @beneath.is_sign_facing(if @beneath.leads_at(at) { at - 1 } else { at }, :opening)
  } else {
    @beneath.is_sign_facing(at, :closing)
  }

  faced_struck_words and @beneath.layouts[@start..@end].any(layout => layout.fixed_shape == :plain)
}

// A lone sign at an end of the new words is attached only if it replaces a sign that was, or if it
// is a % inserted after a number, or a $ inserted before one.
fn Splice.shape_of_new(self, at: Size) -> Shape {
  require at < @new.words.size

  if not @new.is_sign_facing(at, :free) { return @new.shape_at(at) }
  (sign, is_first, is_last) = (@new.words[at], at == 0, at == @new.words.size - 1)
  if @start < @end {
    if is_first and @beneath.is_sign_facing(@start, :closing) { return :closing }
    if is_last and @beneath.is_sign_facing(@end - 1, :opening) { return :opening }
    return :free
  }

  follows_number = if is_first {
    @beneath.is_number_at(@start - 1)
  } else {
    @new.is_number_at(at - 1)
  }

  if sign == "%" {
    return if is_first and follows_number { :closing } else { :free }
  }

  // The $ of "500 $" belongs to that number, if the amendment quotes it.
  is_taken = follows_number and (@quotes_word_before or not is_first)
  if is_last and @beneath.begins_number_at(@end) and not is_taken { :opening } else { :free }
}
