// The rules for reading: what's typed for a piece of writing. They're the plain version, which the
// reader is proved to follow, and none of this runs.
part proofs/typing

import ./alphabet
import ./alphabet { Symbol, space }
import ./digest { pair_index }

// A run of spaces is typed as one, or as nothing at either end.
pub spec fn squeezed(symbols: [Symbol]) -> List<Symbol> {
  // Nothing but spaces is lost, and none is left at an end or beside another.
  claim result.filter(symbol => symbol != space) == symbols.filter(symbol => symbol != space)
  claim result.size == 0 or (result[0] != space and result[result.size - 1] != space)
  claim every at in 1..result.size { result[at - 1] != space or result[at] != space }

  last = symbols.last() else return []
  earlier = symbols[..symbols.size - 1]
  so_far = squeezed(earlier)
  if last == space { return so_far }
  if earlier.last() == space and so_far.size > 0 {
    so_far + [space] + [last]
  } else {
    so_far + [last]
  }
}

// How many times this pair of neighbors comes up.
pub spec fn pairs_in(symbols: [Symbol], pair: Int) -> Int {
  claim result >= 0

  if symbols.size < 2 { return 0 }
  last = pair_index(symbols[symbols.size - 2], symbols[symbols.size - 1])
  pairs_in(symbols[..symbols.size - 1], pair) + Int(last == pair)
}
