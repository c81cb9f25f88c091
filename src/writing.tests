fn typed(text: Str) -> Text { alphabet.spell(Writing(text).symbols) }

test "case and accents are ignored" {
  expect typed("Naïve CAFÉ, cafe\u{301}?") == "naive cafe, cafe?"
  expect typed("Don’t") == "don't"
}

test "a run of gaps is one space, and there's none at either end" {
  expect typed("  one \r\n\ttwo\u{a0}three (4) five!\n") == "one two three five"
  expect typed(each("", " \n", "1984", "привет")) == ""
}

test "an invisible character doesn't split a word" {
  expect typed("\u{feff}key\u{ad}board") == "keyboard"
}

test "letters and characters with no key are counted" {
  writing = Writing("\u{feff}Room 101,\u{a0}please!\n")
  expect writing.letter_count() == 10
  expect writing.keyless_count == 4
}

test "what was typed reads back the same" (text: Text) { expect typed(typed(text)) == typed(text) }
