import random
import ./variation
import ./writing { Draft }

// The alphabetical layout's rows are ab cd ef gh, ij kl mn op, qr st uv wx and yz ␣. ,' ?-
fn ranked(text: Str, count: Size = 10) -> List<ClumsyWord> {
  clumsiest(Layout.alphabetical(), Writing(text), count)
}

fn spellings(text: Str, count: Size = 10) -> Text {
  ranked(text, count).map(word => word.spelling).join(" ")
}

test "words are ranked by their penalty per stroke" {
  expect spellings("kayaking hi by") == "by kayaking hi"
  expect spellings("kayaking hi by", count: 2) == "by kayaking"
}

test "a tie goes to the more common word, and then to the first in the alphabet" {
  expect spellings("by ya ay ya") == "ya ay by"
}

test "a word with no penalty isn't clumsy" {
  expect spellings("a I ok") == ""
  expect describe([]) == "No word is clumsy on it.\n"
}

test "an apostrophe is part of a word only inside it" {
  expect ranked("'Don't,' don't-don't '' DON'T?").map(word => (word.spelling, word.uses))
    == [("don't", 4)]
}

test "the table names each word's worst pair, and why" {
  expect describe(ranked("by hat all it kin by {"ab".repeat(20)}")) == """
    clumsiest words            uses  penalty  per stroke  worst pair
    by                            2       16         8.0  by: the index finger moves 3 rows
    abababababababababababab…     1       78         2.0  ab: the same key twice
    hat                           1        5         1.7  at: a jump of 2 rows
    all                           1        4         1.3  al: a jump of 1 row
    it                            1        2         1.0  it: a jump of 1 row
    kin                           1        1         0.3  in: a roll toward the little finger

    """
}

// Counts every word.
fn plain_word_uses(symbols: [Symbol]) -> shortlist.WordUses {
  var uses = Map<List<Symbol>, Int>()
  for run in symbols.split_where(
    symbol => not (alphabet.is_letter(symbol) or symbol == alphabet.apostrophe)
  ) {
    first = run.find_where(alphabet.is_letter) else continue
    last = run.find_last_where(alphabet.is_letter) else continue
    uses.increment(run[first..last + 1])
  }

  uses
}

fn expect_plain(layout: Layout, pieces: [Text], count: Size) {
  var draft = Draft()
  for text in pieces { draft.append(Draft.read(text) else panic("a Text is UTF-8")) }
  writing = draft.finish()
  expect clumsiest(layout, writing, count)
    == rank(layout, plain_word_uses(writing.symbols()), count)
}

test "the words are those that counting every word finds" (seed: u32) {
  // Few letters and few words make for ties and repeats.
  var rng = random.new(seed)
  letters = rng.sample("abcdefghijklmnopqrstuvwxyz''".bytes, rng.between(2, 8))
  words = List.filled_by(rng.between(1, 40), _ => {
    size = rng.between(1, [3, 8, 20, 80][rng.below(4)])
    List.filled_by(size, _ => letters[rng.below(letters.size)]).utf8_lossy()
  })

  pieces = List.filled_by(rng.between(1, 6), _ => {
    List
      .filled_by(rng.below(60), _ => words[rng.below(words.size)] + [" ", "-", ".  "][rng.below(3)])
      .join("")
  })

  trace(pieces)
  expect_plain(variation.shuffled(edit rng), pieces, rng.below(12))
}

test "a word that only ties with the bar is counted, wherever it falls in a window" {
  // Both have exactly 8 per stroke, and the second is the more common.
  word = each("by", "'by'")
  expect spellings("ya{" ".repeat(each(1..=128))}{word} {word}", count: 1) == "by"
}

test "a long word is found when its clumsiness is all at its start" {
  word = "ay".repeat(each(4, 8, 40)) + "z".repeat(each(0, 7, 8, 9, 16))
  expect_plain(Layout.alphabetical(), ["hai {"i ".repeat(50)}{word}"], 1)
}

test "words that the shortlist's rounding can't tell apart are still ranked exactly" {
  // Each has a penalty of 16 for every stroke but the first.
  (shorter, longer) = ("ay".repeat(500), "ay".repeat(501))
  text = each("{shorter} {shorter} {longer}", "{longer} {shorter} {shorter}")
  expect spellings(text, count: 1) == longer
}

test "the nearest rates are told apart and equal ones tie, however long the words are" {
  (strokes, each_pair) = (10.pow(each(1..=16)), each(1..=comfort.max_penalty))
  rate = Rate { penalty: each_pair * (strokes - 1), strokes }
  one_longer = Rate { penalty: rate.penalty + each_pair, strokes: strokes + 1 }
  tripled = Rate { penalty: 3 * rate.penalty, strokes: 3 * strokes }
  expect one_longer.is_above(rate) and not rate.is_above(one_longer)
  expect not tripled.is_above(rate) and not rate.is_above(tripled)
}

test "a rate is shown to the nearest tenth, and a half goes up" {
  strokes = each(1..=60)
  for penalty in 0..=comfort.max_penalty * strokes {
    shown = Rate { penalty, strokes }.in_tenths()
    tenths = shown.replace(".", "").to_int() else panic("it's a number")
    expect shown[shown.size - 2] == '.'
    expect (2 * tenths - 1) * strokes <= 20 * penalty < (2 * tenths + 1) * strokes
  }
}
