// Keeps symbols in two thirds of the space, since all of the writing has to be kept to the end.
import cpu/simd512
import ./alphabet { Symbol, space }

// Each number has a symbol from each third of the whole, so that vectors can pack and unpack them.
pub type Packed { triples: List<u16> }

pub spec fn Packed.symbols(self) -> List<Symbol> {
  opaque
  @third(0) + @third(5) + @third(10)
}

spec fn Packed.third(self, shift: Int) -> List<Symbol> {
  require 0 <= shift <= 10

  @triples.map(triple => Symbol((triple >> shift) % 32))
}

// Adds up to two spaces at the end.
pub simd fn Packed.of(edit symbols: List<Symbol>) -> Packed {
  claim result.symbols() == symbols and (old symbols).is_prefix_of(symbols)
  claim every at in (old symbols).size..symbols.size { symbols[at] == space }

  simd512.enable()
  third = symbols.size.ceil_div(3)
  symbols.grow_to(3 * third, space)
  (low, middle, high) = (symbols[..third], symbols[third..2 * third], symbols[2 * third..])
  var triples = List.filled(third, u16(0))
  for i in 0..third {
    invariant every j in 0..i {
      triples[j] % 32 == low[j]
        and (triples[j] >> 5) % 32 == middle[j]
        and (triples[j] >> 10) % 32 == high[j]
    }

    triples[i] = u16(low[i]) | u16(middle[i]) << 5 | u16(high[i]) << 10
  }

  Packed { triples }
}

// Adds the symbols to the end of the list.
pub simd fn Packed.unpack(self, edit symbols: List<Symbol>) {
  claim symbols == old symbols + @symbols()

  simd512.enable()
  (start, third) = (symbols.size, @triples.size)
  symbols.grow_by(3 * third, space)
  @unpack_third(0, edit symbols[start..])
  @unpack_third(5, edit symbols[start + third..])
  @unpack_third(10, edit symbols[start + 2 * third..])
}

inline fn Packed.unpack_third(self, shift: Size, edit into: [Symbol]) {
  require shift <= 10, into.size >= @triples.size
  claim into == @third(shift) + (old into)[@triples.size..]

  for i, triple in @triples { into[i] = Symbol((triple >> shift) % 32) }
}

test "what's packed is unpacked, with spaces to fill out the last third" (symbols: List<Symbol>) {
  var padded = copy symbols, unpacked: List<Symbol> = [0]
  Packed.of(edit padded).unpack(edit unpacked)
  expect unpacked == [Symbol(0)] + symbols + List.filled((3 - symbols.size % 3) % 3, space)
}
