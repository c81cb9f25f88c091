// Why the writing can be read in pieces, with spare spaces between them.
part of typing

pub const two_spaces = pair_index(space, space)

pub proof fn pairs_of_joined(left: [Symbol], right: [Symbol], pair: Int) {
  require pair != two_spaces
  require left.size == 0 or left.last() == space, right.size == 0 or right[0] == space
  claim pairs_in(left + right, pair) == pairs_in(left, pair) + pairs_in(right, pair)

  if right.size > 0 { pairs_of_joined(left, right[..right.size - 1], pair) }
}

pub proof fn pairs_of_padded(symbols: [Symbol], padded: [Symbol], pair: Int) {
  require pair != two_spaces, symbols.last() == space, symbols.is_prefix_of(padded)
  require every at in symbols.size..padded.size { padded[at] == space }
  claim pairs_in(padded, pair) == pairs_in(symbols, pair)

  if padded.size > symbols.size { pairs_of_padded(symbols, padded[..padded.size - 1], pair) }
}

pub proof fn ends_of_squeezed(symbols: [Symbol]) {
  claim squeezed(symbols).first() == symbols.first_where(symbol => symbol != space)
  claim squeezed(symbols).last() == symbols.last_where(symbol => symbol != space)

  if symbols.size > 0 { ends_of_squeezed(symbols[..symbols.size - 1]) }
}

proof fn one_more_pair(symbols: [Symbol], next: Symbol, pair: Int) {
  claim pairs_in(symbols + [next], pair)
    == pairs_in(symbols, pair)
      + Int(symbols.last() is some(last) and pair == pair_index(last, next))
}

// Squeezing loses the pairs of two spaces, and the pair at each end.
pub proof fn pairs_of_squeezed(symbols: [Symbol], pair: Int) {
  require symbols.size > 0, symbols[0] == space

  spec typed = squeezed(symbols)
  spec opens = typed.size > 0 and pair == pair_index(space, typed[0])
  spec closes =
    typed.size > 0 and symbols.last() == space and pair == pair_index(typed[typed.size - 1], space)
  claim pairs_in(typed, pair)
    == if pair == two_spaces { 0 } else { pairs_in(symbols, pair) - Int(opens) - Int(closes) }

  if symbols.size > 1 {
    (earlier, last) = (symbols[..symbols.size - 1], symbols[symbols.size - 1])
    pairs_of_squeezed(earlier, pair)
    prove earlier.last() == space or squeezed(earlier).last() == earlier.last()
    one_more_pair(squeezed(earlier), last, pair)
    one_more_pair(squeezed(earlier), space, pair)
    one_more_pair(squeezed(earlier) + [space], last, pair)
  }
}
