// Turns a piece of the writing into symbols. Writing is cut into pieces at white space, so that no
// word or character is split, and each piece can be read by itself.
part proofs/piece

import masks
import unicode
import cpu/simd512
import ./alphabet
import ./alphabet { Symbol }
import ./digest
import ./digest { PairCounts, block_size, pair_index }
import ./typing
import ./typing { ascii_key, gapped, keys, pairs_in }

// Returns the size of the first piece: the longest within `limit` bytes, or else the shortest
// beyond it. Returns none if there's no white space to end one.
pub fn first_size(bytes: [u8], limit: Size) -> Size? {
  claim if result is some(size) { 0 < size <= bytes.size and bytes[size - 1].is_space() }

  before = bytes.first_items(limit).find_last_where(byte => byte.is_space())
  (before else bytes.find_where(byte => byte.is_space())).map(at => at + 1)
}

// A character's *code* is its symbol. One that has no key is typed as a space, and has this added.
const keyless: u8 = alphabet.size

spec fn decoded(code: u8) -> Symbol? { Symbol.of(code) }

// Returns none for an invisible character or an accent. It has to be folded already.
fn code_of(character: Char) -> u8? {
  claim typing.visible_key(character) == if result is some(code) { [decoded(code)] } else { [] }
  claim if result is some(code) { code % keyless == (decoded(code) else alphabet.space) }

  if character.is_space() { return alphabet.space }
  if alphabet.symbol_of(character) is some(symbol) { return symbol }
  if unicode.category(character) is :nonspacing_mark | :enclosing_mark { return none }
  if unicode.is_default_ignorable(character) { none } else { keyless + alphabet.space }
}

// Past these, ASCII has keys only for its letters.
const low_codes = {
  var codes = [u8(0); 64]
  for byte, edit code in codes {
    code = code_of(Char(u8(byte))) else panic("ASCII is visible")
  }

  codes
}

inline fn ascii_code(byte: u8) -> u8 {
  claim if byte < 0x80 { result == (ascii_key(byte) else (keyless + alphabet.space)) } by {
    cases byte
  }

  letter = (byte | 0x20) -% 'a'
  low_code = low_codes[byte % 64]
  if letter < 26 { letter } else if byte < 64 { low_code } else { keyless + alphabet.space }
}

// Replaces `symbols` with the piece's. Each gap is left as one or more spaces, and there's one at
// each end. Returns how many characters have no key, apart from white space, or none unless the
// bytes are UTF-8.
pub fn transcribe(bytes: [u8], edit symbols: List<Symbol>) -> Size? {
  claim (result is not none) == is_utf8(bytes)
  claim result is none or symbols == [alphabet.space] + gapped(keys(bytes)) + [alphabet.space]
  claim if result is some(count) { count == typing.keyless_count(bytes) }

  symbols.clear()
  symbols.push(alphabet.space)
  var at: Size = 0, size: Size = 1, keyless_count: Size = 0
  spec var found = List<Symbol?>()
  while at < bytes.size {
    invariant at <= bytes.size and is_utf8(bytes) == is_utf8(bytes[at..])
    invariant keys(bytes) == found + keys(bytes[at..])
    invariant has_written(found, symbols, size, keyless_count)

    symbols.grow_to(size + bytes.size - at, alphabet.space)
    (ascii_size, keyless_ascii) = transcribe_ascii(bytes[at..], edit symbols[size..])
    proof {
      typing.keys_of_ascii(bytes[at..], ascii_size)
      typing.utf8_in_parts(bytes[at..], ascii_size)
    }

    spec found += bytes[at..][..ascii_size].map(byte => ascii_key(byte))
    at += ascii_size
    size += ascii_size
    keyless_count += keyless_ascii

    run = bytes[at..][..bytes[at..].find_where(byte => byte < 0x80) else bytes.size - at]
    if run.is_empty() { continue }
    proof typing.utf8_in_parts(bytes[at..], run.size)
    folded = try typing.folded(run)
    prove keys(bytes[at..]) == typing.folded_keys(folded) + keys(bytes[at + run.size..])
    at += run.size
    for character in folded.chars {
      invariant keys(bytes) == found + typing.folded_keys(_rest) + keys(bytes[at..])
      invariant has_written(found, symbols, size, keyless_count)

      code = code_of(character) else continue
      spec found += [decoded(code)]
      symbols.grow_to(size + 1, alphabet.space)
      symbols[size] = Symbol(code % keyless)
      size += 1
      keyless_count += Int(code >= keyless)
    }
  }

  symbols.truncate(size)
  symbols.push(alphabet.space)
  keyless_count
}

// Goes as far as the bytes are ASCII, and returns how far that is and how many of them have no key.
// It may write more symbols than that.
simd fn transcribe_ascii(bytes: [u8], edit symbols: [Symbol]) -> (Size, Size) {
  require symbols.size >= bytes.size
  claim has_read(bytes, symbols, result.0, result.1)

  simd512.enable()
  var at: Size = 0, keyless_count: Size = 0
  while at + block_size <= bytes.size {
    // Every byte before this block is ASCII, and has been transcribed and counted.
    invariant has_read(bytes, symbols, at, keyless_count)

    var codes = [u8(0); block_size]
    for k in 0..block_size { codes[k] = ascii_code(bytes[at + k]) }
    not_ascii = masks.bitmask_x64(k => bytes[at + k] >= 0x80)
    no_key = masks.bitmask_x64(k => codes[k] >= keyless)
    for k in 0..block_size {
      invariant has_read(bytes, symbols, at, keyless_count)

      symbols[at + k] = Symbol(codes[k] % keyless)
    }

    prove every k in 0..block_size { codes[k] == ascii_code(bytes[at + k]) }
    if not_ascii != 0 {
      before = ~not_ascii & (not_ascii - 1)
      spec size = masks.first_set_bit(not_ascii)
      prove every k in 0..block_size {
        has_bit(no_key & before, k) == (has_bit(no_key, k) and k < size)
      } by {
        bits_before_first(no_key, not_ascii, k)
      }

      proof mask_counts_keyless(bytes, at, size, no_key & before)
      return (at + masks.first_set_bit(not_ascii), keyless_count + (no_key & before).count_ones())
    }

    proof mask_counts_keyless(bytes, at, block_size, no_key)
    keyless_count += no_key.count_ones()
    at += block_size
  }

  while at < bytes.size and bytes[at] < 0x80 {
    code = ascii_code(bytes[at])
    symbols[at] = Symbol(code % keyless)
    keyless_count += Int(code >= keyless)
    at += 1
  }

  (at, keyless_count)
}

// The positions of this many pairs are worked out together, before any is counted.
const stretch = 256
type PairIndex = u16 where it < digest.pair_count

spec fn are_counts(counts: PairCounts, symbols: [Symbol]) -> Bool {
  every pair in 0..digest.pair_count { counts[pair] == pairs_in(symbols, pair) }
}

pub simd fn count_pairs(symbols: [Symbol]) -> PairCounts {
  claim are_counts(result, symbols)

  var counts = [Size(0); digest.pair_count], pairs = [PairIndex(0); stretch], at: Size = 0
  while at + stretch < symbols.size {
    for k in 0..stretch {
      pairs[k] = u16(symbols[at + k]) * alphabet.size + u16(symbols[at + k + 1])
    }

    for k, pair in pairs {
      invariant are_counts(counts, symbols[..at + k + 1])

      counts[pair] += 1
    }

    at += stretch
  }

  for i in at + 1..symbols.size {
    invariant are_counts(counts, symbols.first_items(i))

    counts[pair_index(symbols[i - 1], symbols[i])] += 1
  }

  counts
}
