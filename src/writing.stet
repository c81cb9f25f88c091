// Someone's writing, as the symbols that they would type.
import ./alphabet
import ./alphabet { Symbol, space }
import ./digest
import ./digest { PairCounts, Passage, pair_index }
import ./piece { Piece }

pub type Writing {
  pub readonly pieces: List<List<Symbol>>,  // Each gap is one or more spaces, as in a Piece.
  pub readonly passages: List<Passage>,  // What the scorer reads in place of the symbols.
  pub readonly counts: [Size; alphabet.size],  // How often each symbol is typed.
  pub readonly keyless_count: Size,  // The characters that have no key, apart from white space.
}

// Case and accents are ignored. A run of white space and characters that have no key is typed as
// one space, or as nothing at the start or the end.
pub fn Writing.new(text: Str) -> Writing {
  var draft = Draft {}
  draft.add(Piece.read(text) else panic("a Str is UTF-8"))
  draft.finish()
}

pub fn Writing.letter_count(self) -> Int { @counts[..space].sum() }

// Everything that's typed, in order. This is what a score is defined on.
pub fn Writing.symbols(self) -> List<Symbol> {
  var typed = List<Symbol>(), is_space_due = false
  for piece in @pieces {
    for symbol in piece {
      if symbol != space {
        if is_space_due and not typed.is_empty() { typed.push(space) }
        typed.push(symbol)
      }

      is_space_due = symbol == space
    }
  }

  typed
}

// The pieces that have been read so far.
pub data Draft {
  pieces: List<List<Symbol>> = [],
  pairs: PairCounts = [0; digest.pair_count],
  keyless_count: Size = 0,
}

pub fn Draft.add(edit self, take piece: Piece) {
  for pair, count in piece.pairs { @pairs[pair] += count }
  @keyless_count += piece.keyless_count
  if piece.symbols.any(symbol => symbol != space) { @pieces.push(take piece.symbols) }
}

pub fn Draft.finish(take self) -> Writing {
  var pairs = @pairs, counts = [Size(0); alphabet.size], passages = List<Passage>()

  // Each gap is typed as one space, and the two at the ends aren't typed at all.
  pairs[pair_index(space, space)] = 0
  if @pieces.first()?.first_where(symbol => symbol != space) is some(opening)
      and @pieces.last()?.last_where(symbol => symbol != space) is some(closing) {
    pairs[pair_index(space, opening)] -= 1
    pairs[pair_index(closing, space)] -= 1
    counts[opening] = 1
    for pair, count in pairs { counts[pair % alphabet.size] += count }
    passages = digest.condense(opening, pairs)
  }

  Writing { pieces: take @pieces, passages, counts, keyless_count: @keyless_count }
}
