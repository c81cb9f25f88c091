// Why the counts of pairs are enough to score the writing.
part of writing

// Whether these are the pairs in the symbols. The pair of two spaces is never typed, and may be
// off.
spec fn are_gapped_counts(pairs: PairCounts, symbols: [Symbol]) -> Bool {
  every pair in 0..digest.pair_count {
    pair == typing.two_spaces or pairs[pair] == pairs_in(symbols, pair)
  }
}

spec fn is_piece(symbols: [Symbol]) -> Bool {
  symbols.first() == space and symbols.last() == space and symbols.any(symbol => symbol != space)
}

pub spec fn are_pieces(pieces: [Packed]) -> Bool {
  every packed in pieces { is_piece(packed.symbols()) }
}

proof fn ends_of_joined(pieces: [Packed]) {
  require are_pieces(pieces)

  spec whole = joined(pieces)
  claim if pieces.size > 0 {
    is_piece(whole)
      and whole.first_where(symbol => symbol != space)
        == pieces[0].symbols().first_where(symbol => symbol != space)
      and whole.last_where(symbol => symbol != space)
        == pieces[pieces.size - 1].symbols().last_where(symbol => symbol != space)
  }

  if pieces.size > 0 {
    prove whole == pieces[0].symbols() + joined(pieces[1..])
    prove whole == joined(pieces[..pieces.size - 1]) + pieces[pieces.size - 1].symbols()
  }
}

proof fn pieces_add_up(earlier: [Packed], later: [Packed]) {
  require are_pieces(earlier), are_pieces(later)
  claim squeezed(joined(earlier + later))
    == typing.with_space_between(squeezed(joined(earlier)), squeezed(joined(later)))
  claim every pair in 0..digest.pair_count {
    if pair != typing.two_spaces {
      pairs_in(joined(earlier + later), pair)
        == pairs_in(joined(earlier), pair) + pairs_in(joined(later), pair)
    }
  } by {
    typing.pairs_of_joined(joined(earlier), joined(later), pair)
  }

  ends_of_joined(earlier)
  ends_of_joined(later)
  typing.squeezed_in_parts(joined(earlier), joined(later))
}

// Each stroke but the first ends one pair, and is charged with it.
proof fn pairs_give_the_plain_count(strokes: Strokes, symbols: [Symbol], pairs: PairCounts) {
  require symbols.size > 0,
    every pair in 0..digest.pair_count { pairs[pair] == pairs_in(symbols, pair) }
  claim comfort.plain_count(strokes, symbols)
    == comfort.effort_of(strokes, symbols[0]) + digest.tally(strokes, pairs)

  if symbols.size > 1 {
    (first, second) = (symbols[symbols.size - 2], symbols[symbols.size - 1])
    last = pair_index(first, second)
    fewer = one_fewer(pairs, last)
    pairs_give_the_plain_count(strokes, symbols[..symbols.size - 1], fewer)
    digest.tally_with(strokes, fewer, pairs, last)
  }
}

spec fn one_fewer(pairs: PairCounts, pair: Int) -> PairCounts {
  require 0 <= pair < digest.pair_count, pairs[pair] > 0

  var fewer = pairs
  fewer[pair] -= 1
  fewer
}
