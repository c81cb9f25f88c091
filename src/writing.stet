// Someone's writing, as the symbols that they would type.
part proofs/writing

import ./alphabet
import ./alphabet { Symbol, space }
import ./comfort
import ./digest
import ./digest { PairCounts, Passage, pair_index }
import ./layout { Strokes }
import ./packed { Packed }
import ./piece
import ./typing
import ./typing { pairs_in, squeezed }

pub type Writing {
  pub readonly pieces: List<Packed>,  // Each gap is one or more spaces.
  pub readonly passages: List<Passage>,  // What the scorer reads in place of the symbols.
  pub readonly counts: [Size; alphabet.size],  // How often each symbol is typed.
  pub readonly keyless_count: Size,  // The characters that have no key, apart from white space.
}
  claim are_pieces(@pieces)
  // The passages stand for the symbols, on any layout.
  claim every strokes: Strokes {
    digest.charge(strokes, @passages) == comfort.plain_count(strokes, squeezed(joined(@pieces)))
  }

pub spec fn joined(pieces: [Packed]) -> List<Symbol> { pieces.flat_map(packed => packed.symbols()) }

// What `symbols` returns, for proofs.
pub spec fn Writing.typed(self) -> List<Symbol> { squeezed(joined(@pieces)) }

// Case and accents are ignored. A run of white space and characters that have no key is typed as
// one space, or as nothing at the start or the end.
pub fn Writing.new(text: Str) -> Writing {
  claim result.typed() == typing.typed(text) and result.keyless_count == typing.keyless_count(text)

  (Draft.read(text) else panic("a Str is UTF-8")).finish()
}

pub fn Writing.letter_count(self) -> Int { @counts[..space].sum() }

// Everything that's typed, in order. This is what a score is defined on.
pub fn Writing.symbols(self) -> List<Symbol> {
  claim result == @typed()

  gapped = unpack(@pieces)
  var typed = List<Symbol>(), is_space_due = false
  for at, symbol in gapped {
    invariant typed == squeezed(gapped[..at]) and is_space_due == (gapped[..at].last() == space)

    if symbol != space {
      if is_space_due and not typed.is_empty() { typed.push(space) }
      typed.push(symbol)
    }

    is_space_due = symbol == space
  }

  typed
}

fn unpack(pieces: [Packed]) -> List<Symbol> {
  claim result == joined(pieces)

  var symbols = List<Symbol>()
  for packed in pieces { packed.unpack(edit symbols) }
  symbols
}

fn is_not_space(symbol: Symbol) -> Bool { symbol != space }

// Some of the writing, with white space or nothing on each side of it.
pub type Draft {
  pieces: List<Packed> = [],                   // Each has more than spaces.
  pairs: PairCounts = [0; digest.pair_count],  // Each piece is counted with a space at each end.
  keyless_count: Size = 0,
}
  claim are_pieces(@pieces) and are_gapped_counts(@pairs, joined(@pieces))

pub spec fn Draft.is_reading_of(self, bytes: [u8]) -> Bool {
  squeezed(joined(@pieces)) == typing.typed(bytes) and @keyless_count == typing.keyless_count(bytes)
}

pub fn Draft.new() -> Draft {
  claim result.is_reading_of([])

  Draft {}
}

// Returns none unless the bytes are UTF-8. Small pieces need little room to be worked on.
pub fn Draft.read(bytes: [u8], piece_bytes: Size = 8192) -> Draft? {
  claim (result is not none) == is_utf8(bytes)
  claim if result is some(whole) { whole.is_reading_of(bytes) }

  var draft = Draft {}, rest = bytes, symbols = List<Symbol>()
  while not rest.is_empty() {
    spec done = bytes[..bytes.size - rest.size]

    invariant draft.is_reading_of(done) and is_utf8(bytes) == is_utf8(rest)

    size = if rest.size <= piece_bytes {
      rest.size
    } else {
      piece.first_size(rest, piece_bytes) else rest.size
    }

    proof typing.utf8_in_parts(rest, size)
    draft.keyless_count += try piece.transcribe(rest[..size], edit symbols)
    proof {
      prove bytes[..done.size + size] == done + rest[..size]
      typing.typed_in_parts(done, rest[..size])
      typing.end_spaces_are_not_typed(typing.gapped(typing.keys(rest[..size])))
      typing.ends_of_squeezed(symbols)
    }

    rest = rest[size..]
    if symbols.any(is_not_space) { draft.add_piece(edit symbols) }
  }

  draft
}

fn Draft.add_piece(edit self, edit symbols: List<Symbol>) {
  proved require is_piece(symbols)
  claim squeezed(joined(@pieces))
    == typing.with_space_between(squeezed(joined(old @pieces)), squeezed(old symbols))
  claim @keyless_count == old @keyless_count

  add_counts(edit @pairs, piece.count_pairs(symbols))
  packed = Packed.of(edit symbols)
  prove every pair in 0..digest.pair_count {
    if pair != typing.two_spaces {
      pairs_in(joined([packed]), pair) == pairs_in(old symbols, pair)
    }
  } by {
    typing.pairs_of_padded(old symbols, symbols, pair)
  }

  proof typing.spare_spaces_are_not_typed(old symbols, symbols)
  proof pieces_add_up(@pieces, [packed])
  @pieces.push(packed)
}

pub fn Draft.append(edit self, take later: Draft) {
  // It makes no difference where the writing was cut, so long as that was after white space.
  claim every left: List<u8> {
    every right: List<u8> {
      if (old self).is_reading_of(left)
          and (old later).is_reading_of(right)
          and typing.is_clean_cut(left, right) {
        @is_reading_of(left + right)
      }
    }
  } by {
    typing.typed_in_parts(left, right)
  }

  proof pieces_add_up(@pieces, later.pieces)
  add_counts(edit @pairs, later.pairs)
  @keyless_count += later.keyless_count
  @pieces.append(take later.pieces)
}

simd fn add_counts(edit counts: PairCounts, more: PairCounts) {
  claim every pair in 0..digest.pair_count { counts[pair] == (old counts)[pair] + more[pair] }

  for pair, count in more { counts[pair] += count }
}

pub fn Draft.finish(take self) -> Writing {
  claim result.typed() == squeezed(joined(old @pieces))
    and result.keyless_count == old @keyless_count

  var pairs = @pairs, counts = [Size(0); alphabet.size], passages = List<Passage>()
  spec gapped = joined(@pieces)
  spec typed = squeezed(gapped)
  proof {
    ends_of_joined(@pieces)
    typing.ends_of_squeezed(gapped)
  }

  if unpack(@pieces.first_items(1)).first_where(is_not_space) is some(opening)
      and unpack(@pieces.last_items(1)).last_where(is_not_space) is some(closing) {
    // Each gap is typed as one space, and the two at the ends aren't typed at all.
    pairs[pair_index(space, space)] = 0
    pairs[pair_index(space, opening)] -= 1
    pairs[pair_index(closing, space)] -= 1
    prove typed.first() == opening and typed.last() == closing
    prove every pair in 0..digest.pair_count { pairs[pair] == pairs_in(typed, pair) } by {
      typing.pairs_of_squeezed(gapped, pair)
    }

    prove every strokes: Strokes {
      comfort.plain_count(strokes, typed)
        == comfort.effort_of(strokes, opening) + digest.tally(strokes, pairs)
    } by {
      pairs_give_the_plain_count(strokes, typed, pairs)
    }

    counts[opening] = 1
    for pair, count in pairs { counts[pair % alphabet.size] += count }
    passages = digest.condense(opening, pairs)
  }

  Writing { pieces: take @pieces, passages, counts, keyless_count: @keyless_count }
}
