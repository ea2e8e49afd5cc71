part of report

spec fn is_word(text: [u8]) -> Bool {
  text.size > 0 and every byte in text { byte > ' ' }
}

spec fn ends_in_word(text: [u8]) -> Bool { text.size > 0 and text[text.size - 1] > ' ' }

proof fn columns_stay_apart(day: [u8], water: [u8], nitrate: [u8], level: [u8], row: [u8]) {
  require is_word(day), is_word(water), is_word(nitrate), is_word(level)
  require row
    == day.pad_start(5, ' ')
      + [' ']
      + water.pad_start(9, ' ')
      + [' ']
      + nitrate.pad_start(11, ' ')
      + [' ']
      + level.pad_start(8, ' ')
  claim row.word_list() == [day, water, nitrate, level] and ends_in_word(row)

  last = [' '] + level.pad_start(8, ' ')
  last_two = [' '] + nitrate.pad_start(11, ' ') + last
  last_three = [' '] + water.pad_start(9, ' ') + last_two
  first_word(last, 1 + max(8 - level.char_count(), 0), level, [])
  first_word(last_two, 1 + max(11 - nitrate.char_count(), 0), nitrate, last)
  first_word(last_three, 1 + max(9 - water.char_count(), 0), water, last_two)
  first_word(row, max(5 - day.char_count(), 0), day, last_three)
}

proof fn first_word(text: [u8], blanks: Int, word: [u8], rest: [u8]) {
  require blanks >= 0, is_word(word), rest.size == 0 or rest[0] == ' '
  require text == repeated_byte(' ', blanks) + word + rest
  claim text.word_list() == [word] + rest.word_list()
}
