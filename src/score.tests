import random
import ./variation { shuffled }

// The scorer only sees the digest, where a pair's block owes nothing to its place in the writing.
// But the reader, whose counts become the digest, does take the writing a block at a time. So some
// tests go past this many of the reader's blocks.
const read_blocks = 16

// Counts from the rules in README.md, and shares no table or helper with the program.
fn model_score(layout: Layout, symbols: [alphabet.Symbol]) -> Int {
  var total = 0, last: (Int, Int)? = none
  for symbol in symbols {
    stroke = layout.symbols.find(symbol) else panic("every symbol is on a key")
    (row, finger, is_held) = (stroke / 8, stroke % 8 / 2, stroke % 2 == 1)
    total += [2, 0, 1, 3][row] + [0, 0, 1, 2][finger] + if is_held { 4 } else { 0 }
    if last is some((last_row, last_finger)) {
      total += [0, 1, 4, 8][(row - last_row).abs()]
      if finger > last_finger { total += 1 }
      if finger == last_finger {
        total += if row == last_row { 2 } else { 8 }
      }
    }

    last = (row, finger)
  }

  total
}

// Spaces are dropped at the ends and in runs, so this puts them only between other symbols.
fn random_writing(edit rng: random.Rng, size: Size) -> Writing {
  var symbols = List<alphabet.Symbol>()
  while symbols.size < size {
    symbol = alphabet.Symbol(rng.below(32))
    is_inside = 0 < symbols.size < size - 1 and symbols.last() != alphabet.space
    if symbol != alphabet.space or is_inside { symbols.push(symbol) }
  }

  writing = Writing(alphabet.spell(symbols))
  expect writing.symbols().size == size
  writing
}

fn expect_exact(layout: Layout, writing: Writing) {
  expect score(layout, writing) == model_score(layout, writing.symbols())
}

test "every pair of strokes has the plain penalty" {
  for a in 0..32 {
    for b in 0..32 {
      (first, second) = (Stroke(a), Stroke(b))
      expect penalty(place_of(first), place_of(second)) == comfort.penalty(first, second)
    }
  }
}

// The longer the writing, the more different pairs it has, so this also tries digests of many
// sizes.
test "writing of a length at or beside a multiple of the reader's block" {
  var rng = random.new(1)
  for edge in 0..=(read_blocks + 1) * block_size by block_size {
    for size in max(edge - 1, 0)..=edge + 2 {
      expect_exact(shuffled(edit rng), random_writing(edit rng, size))
    }
  }
}

// The digest always has the same three pairs. Only their counts differ, on both sides of 256.
test "one awkward pair is counted once, at or beside each edge of the reader's blocks" {
  size = (read_blocks + 1) * block_size
  edge = block_size * each(1..=read_blocks)
  a_count = edge + each(-1, 0, 1, 2)
  y_count = size - a_count

  // An a costs 2 and a y 3. The jump between them costs 16, and each other pair 2.
  writing = Writing("a".repeat(a_count) + "y".repeat(y_count))
  expect score(Layout.alphabetical(), writing) == 2 * a_count + 3 * y_count + 16 + 2 * (size - 2)
}

// The digest has just "ay" and "ya", each with a count that needs both of a weight's bytes.
test "the worst penalty, thousands of times over, is charged in full" {
  expect score(Layout.alphabetical(), Writing("ay".repeat(5000))) == 5000 * (2 + 3) + 9999 * 16
}

test "a pair that's too common for one passage" {
  repeats = digest.base + each(-1, 0, 1)
  expect score(Layout.alphabetical(), Writing("ay".repeat(repeats)))
    == repeats * (2 + 3) + (2 * repeats - 1) * 16
}

test "every pair at once, at the edge of a digit, overflows nothing" {
  count = each(digest.base - 1, digest.base + 1, digest.base * digest.base - 1)
  var rng = random.new(1), scores = [0; 2 * group_size]
  layouts = List.filled_by(scores.size, _ => shuffled(edit rng))
  passages = digest.condense(0, [count; digest.pair_count])
  score_all(layouts.map(layout => layout.strokes), passages, edit scores)
  for i, layout in layouts {
    var total = model_score(layout, [0])
    for pair in 0..digest.pair_count {
      (first, second) = (alphabet.Symbol(pair / 32), alphabet.Symbol(pair % 32))
      total += count * (model_score(layout, [first, second]) - model_score(layout, [first]))
    }

    expect scores[i] == total
  }
}

test "layouts that are scored together don't affect each other" (seed: u32) {
  var rng = random.new(seed), scores = [0; 2 * group_size]
  layouts = List.filled_by(scores.size, _ => shuffled(edit rng))
  writing = random_writing(edit rng, rng.below(300))
  score_all(layouts.map(layout => layout.strokes), writing.passages, edit scores)
  for i, layout in layouts { expect scores[i] == model_score(layout, writing.symbols()) }
}

type Length = Int where 0 <= it <= 2 * read_blocks * block_size

test "any layout and any writing" (seed: u32, size: Length) {
  var rng = random.new(seed)
  expect_exact(shuffled(edit rng), random_writing(edit rng, size))
}
