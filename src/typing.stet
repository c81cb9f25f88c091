// The rules for reading: what's typed for a piece of writing. They're the plain version, which the
// reader is proved to follow.
part proofs/typing

import text_search
import unicode
import ./alphabet
import ./alphabet { Symbol, space }
import ./digest { pair_index }

// Everything that's typed for these bytes, if they're UTF-8.
pub spec fn typed(bytes: [u8]) -> List<Symbol> { squeezed(gapped(keys(bytes))) }

// How many of their characters have no key, apart from white space.
pub spec fn keyless_count(bytes: [u8]) -> Int { keys(bytes).count(key => key is none) }

// Each visible character's symbol, or none if it has no key. White space has the space's.
pub spec fn keys(bytes: [u8]) -> List<Symbol?> {
  decreases bytes.size

  first = bytes.first() else return []
  if first < 0x80 { return [ascii_key(first)] + keys(bytes[1..]) }
  size = size_before_ascii(bytes)
  folded_keys(folded(bytes[..size]) else "") + keys(bytes[size..])
}

pub spec fn size_before_ascii(bytes: [u8]) -> Int {
  claim 0 <= result <= bytes.size and (result == bytes.size or bytes[result] < 0x80)
  claim every at in 0..result { bytes[at] >= 0x80 }

  bytes.find_where(byte => byte < 0x80) else bytes.size
}

pub spec fn ascii_key(byte: u8) -> Symbol? {
  opaque
  key_of(Char(byte.lower_ascii()))
}

pub spec fn key_of(character: Char) -> Symbol? {
  if character.is_space() { space } else { alphabet.symbol_of(character) }
}

// Takes the case and the common accents off a run of characters that aren't ASCII. Returns none
// unless it's UTF-8. No ASCII character changes how its neighbors are folded.
pub fn folded(run: [u8]) -> Text? { text_search.fold(try run.utf8()) }

pub spec fn folded_keys(text: Str) -> List<Symbol?> {
  text.char_list().flat_map(character => visible_key(character))
}

// An invisible character is dropped, and so is an accent that folding left.
pub spec fn visible_key(character: Char) -> List<Symbol?> {
  opaque
  key = key_of(character)
  is_accent = unicode.category(character) is :nonspacing_mark | :enclosing_mark
  if key is none and (is_accent or unicode.is_default_ignorable(character)) { [] } else { [key] }
}

// A character with no key is taken for a space.
pub spec fn gapped(found: [Symbol?]) -> List<Symbol> { found.map(key => key else space) }

// A run of spaces is typed as one, or as nothing at either end.
pub spec fn squeezed(symbols: [Symbol]) -> List<Symbol> {
  // Nothing but spaces is lost, and none is left at an end or beside another.
  claim result.filter(symbol => symbol != space) == symbols.filter(symbol => symbol != space)
  claim result.size == 0 or (result[0] != space and result[result.size - 1] != space)
  claim every at in 1..result.size { result[at - 1] != space or result[at] != space }

  last = symbols.last() else return []
  earlier = symbols[..symbols.size - 1]
  so_far = squeezed(earlier)
  if last == space { return so_far }
  if earlier.last() == space and so_far.size > 0 {
    so_far + [space] + [last]
  } else {
    so_far + [last]
  }
}

// Whether the writing may be cut between these.
pub spec fn is_clean_cut(left: [u8], right: [u8]) -> Bool {
  left.size + right.size <= Size.max_items()
    and (left.size == 0 or right.size == 0 or left[left.size - 1].is_space())
}

// How many times this pair of neighbors comes up.
pub spec fn pairs_in(symbols: [Symbol], pair: Int) -> Int {
  claim result >= 0

  if symbols.size < 2 { return 0 }
  last = pair_index(symbols[symbols.size - 2], symbols[symbols.size - 1])
  pairs_in(symbols[..symbols.size - 1], pair) + Int(last == pair)
}
