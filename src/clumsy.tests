// The alphabetical layout's rows are ab cd ef gh, ij kl mn op, qr st uv wx and yz ␣. ,' ?-
fn ranked(text: Str, count: Size = 10) -> List<ClumsyWord> {
  clumsiest(Layout.alphabetical(), Writing(text), count)
}

fn spellings(text: Str, count: Size = 10) -> Text {
  ranked(text, count).map(word => word.spelling).join(" ")
}

test "words are ranked by their penalty per stroke" {
  expect spellings("kayaking hi by") == "by kayaking hi"
  expect spellings("kayaking hi by", count: 2) == "by kayaking"
}

test "a tie goes to the more common word, and then to the first in the alphabet" {
  expect spellings("by ya ay ya") == "ya ay by"
}

test "a word with no penalty isn't clumsy" {
  expect spellings("a I ok") == ""
  expect describe([]) == "No word is clumsy on it.\n"
}

test "an apostrophe is part of a word only inside it" {
  expect ranked("'Don't,' don't-don't '' DON'T?").map(word => (word.spelling, word.uses))
    == [("don't", 4)]
}

test "the table names each word's worst pair, and why" {
  expect describe(ranked("by hat all it kin by {"ab".repeat(20)}")) == """
    clumsiest words            uses  penalty  per stroke  worst pair
    by                            2       16         8.0  by: the index finger moves 3 rows
    abababababababababababab…     1       78         1.9  ab: the same key twice
    hat                           1        5         1.7  at: a jump of 2 rows
    all                           1        4         1.3  al: a jump of 1 row
    it                            1        2         1.0  it: a jump of 1 row
    kin                           1        1         0.3  in: a roll toward the little finger

    """
}
