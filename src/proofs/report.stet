part of report

spec fn is_word(text: [u8]) -> Bool {
  text.size > 0 and every byte in text { byte > ' ' }
}

spec fn ends_in_word(text: [u8]) -> Bool { text.size > 0 and text[text.size - 1] > ' ' }

// A concentration's figure, and its mark if it has one.
spec fn marked(figure: [u8], is_over: Bool) -> [[u8]] {
  if is_over { [figure, "OVER".bytes] } else { [figure] }
}

proof fn day_columns_stay_apart(day: [u8], water: [u8], nitrate: [u8], level: [u8], row: [u8]) {
  require is_word(day), is_word(water), is_word(nitrate), is_word(level)
  require row
    == day.pad_start(5, ' ')
      + [' ']
      + water.pad_start(9, ' ')
      + [' ']
      + nitrate.pad_start(11, ' ')
      + [' ']
      + level.pad_start(8, ' ')
  claim row.word_list() == [day, water, nitrate, level] and ends_in_word(row)

  last = [' '] + level.pad_start(8, ' ')
  last_two = [' '] + nitrate.pad_start(11, ' ') + last
  last_three = [' '] + water.pad_start(9, ' ') + last_two
  first_word(last, 1 + max(8 - level.char_count(), 0), level, [])
  first_word(last_two, 1 + max(11 - nitrate.char_count(), 0), nitrate, last)
  first_word(last_three, 1 + max(9 - water.char_count(), 0), water, last_two)
  first_word(row, max(5 - day.char_count(), 0), day, last_three)
}

proof fn cycle_columns_stay_apart(
  number: [u8],
  day: [u8],
  peak: [u8],
  is_peak_over: Bool,
  left: [u8],
  is_left_over: Bool,
  row: [u8],
) {
  require is_word(number), is_word(day), is_word(peak), is_word(left)

  spec peak_mark = if is_peak_over { " OVER".bytes } else { "     ".bytes }
  spec left_mark = if is_left_over { " OVER".bytes } else { "".bytes }
  spec from_left = [' '] + left.pad_start(8, ' ') + left_mark
  spec from_peak = [' '] + peak.pad_start(8, ' ') + peak_mark + from_left
  spec from_day = [' '] + day.pad_start(5, ' ') + from_peak

  require row == number.pad_start(5, ' ') + from_day

  claim row.word_list() == [number, day] + marked(peak, is_peak_over) + marked(left, is_left_over)
  claim ends_in_word(row)

  left_blanks = 1 + max(8 - left.char_count(), 0)
  if is_left_over { first_word(left_mark, 1, "OVER", []) }
  first_word(from_left, left_blanks, left, left_mark)
  if is_peak_over {
    first_word(peak_mark + from_left, 1, "OVER", from_left)
  } else {
    first_word(peak_mark + from_left, 5 + left_blanks, left, left_mark)
  }

  first_word(from_peak, 1 + max(8 - peak.char_count(), 0), peak, peak_mark + from_left)
  first_word(from_day, 1 + max(5 - day.char_count(), 0), day, from_peak)
  first_word(row, max(5 - number.char_count(), 0), number, from_day)
}

proof fn first_word(text: [u8], blanks: Int, word: [u8], rest: [u8]) {
  require blanks >= 0, is_word(word), rest.size == 0 or rest[0] == ' '
  require text == repeated_byte(' ', blanks) + word + rest
  claim text.word_list() == [word] + rest.word_list()
}
