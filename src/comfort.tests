import ./writing { Writing }

// The alphabetical layout's rows are ab cd ef gh, ij kl mn op, qr st uv wx and yz ␣. ,' ?-
fn score_of(text: Str) -> Int { plain_score(Layout.alphabetical(), Writing(text).symbols()) }

test "a stroke costs its row, its finger and its press" {
  expect ["", "i", "k", "m", "o"].map(text => score_of(text)) == [0, 0, 0, 1, 2]
  expect ["a", "q", "y"].map(text => score_of(text)) == [2, 1, 3]
  expect ["j", "-"].map(text => score_of(text)) == [4, 3 + 2 + 4]
}

fn penalty_of(first: Str, second: Str) -> Int {
  score_of("{first}{second}") - score_of(first) - score_of(second)
}

test "rolling toward the index finger is free, and the other way is not" {
  expect penalty_of(each("k", "m", "o"), "i") == 0
  expect penalty_of("i", each("k", "m", "o")) == 1
}

test "a finger that moves costs more than one that stays on its key" {
  expect penalty_of("i", each("i", "j")) == 2
  expect ["i", "q", "y"].map(next => penalty_of("a", next)) == [9, 12, 16]
}

test "a jump across rows costs the same up or down" {
  expect ["i", "q", "y"].map(next => penalty_of("c", next)) == [1, 4, 8]
  expect ["k", "s", ","].map(first => penalty_of(first, "a")) == [1, 4, 8]
}

// The efforts are 0, 3 and 0. Going to the space costs 1 + 4, and coming back 8 + 4.
expect score_of("i k") == 3 + 5 + 12
