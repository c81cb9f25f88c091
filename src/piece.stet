// Turns a piece of the writing into symbols. Writing is cut into pieces at white space, so that no
// word or character is split, and each piece can be read by itself.
import masks
import text_search
import unicode
import cpu/simd512
import ./alphabet
import ./alphabet { Symbol }
import ./digest
import ./digest { PairCounts, block_size, pair_index }
import ./typing { pairs_in }

// Returns the size of the first piece: the longest within `limit` bytes, or else the shortest
// beyond it. Returns none if there's no white space to end one.
pub fn first_size(bytes: [u8], limit: Size) -> Size? {
  before = bytes.first_items(limit).find_last_where(byte => byte.is_space())
  (before else bytes.find_where(byte => byte.is_space())).map(at => at + 1)
}

// A character's *code* is its symbol. One that has no key is typed as a space, and has this added.
const keyless: u8 = alphabet.size

// Returns none for an invisible character. Case and accents have to be gone already.
fn code_of(character: Char) -> u8? {
  if character.is_space() { return alphabet.space }
  if alphabet.symbol_of(character) is some(symbol) { return symbol }
  if unicode.is_default_ignorable(character) { none } else { keyless + alphabet.space }
}

// Past these, ASCII has keys only for its letters.
const low_codes = {
  var codes = [u8(0); 64]
  for byte, edit code in codes {
    code = code_of(Char(u8(byte))) else panic("ASCII is visible")
  }

  codes
}

inline fn ascii_code(byte: u8) -> u8 {
  letter = (byte | 0x20) -% 'a'
  low_code = low_codes[byte % 64]
  if letter < 26 { letter } else if byte < 64 { low_code } else { keyless + alphabet.space }
}

// Replaces `symbols` with the piece's. Each gap is left as one or more spaces, and there's one at
// each end. Returns how many characters have no key, apart from white space, or none unless the
// bytes are UTF-8.
pub fn transcribe(bytes: [u8], edit symbols: List<Symbol>) -> Size? {
  claim result is none or (symbols.first() == alphabet.space and symbols.last() == alphabet.space)

  symbols.clear()
  symbols.push(alphabet.space)
  var at: Size = 0, size: Size = 1, keyless_count: Size = 0
  while at < bytes.size {
    symbols.grow_to(size + bytes.size - at, alphabet.space)
    (ascii_size, keyless_ascii) = transcribe_ascii(bytes[at..], edit symbols[size..])
    at += ascii_size
    size += ascii_size
    keyless_count += keyless_ascii

    // No ASCII character changes how its neighbors are folded.
    run = bytes[at..][..bytes[at..].find_where(byte => byte < 0x80) else bytes.size - at]
    at += run.size
    for character in text_search.fold(try run.utf8()).chars {
      code = code_of(character) else continue
      symbols.grow_to(size + 1, alphabet.space)
      symbols[size] = Symbol(code % keyless)
      size += 1
      keyless_count += Int(code >= keyless)
    }
  }

  symbols.truncate(size)
  symbols.push(alphabet.space)
  keyless_count
}

// Goes as far as the bytes are ASCII, and returns how far that is and how many of them have no key.
// It may write more symbols than that.
simd fn transcribe_ascii(bytes: [u8], edit symbols: [Symbol]) -> (Size, Size) {
  require symbols.size >= bytes.size

  simd512.enable()
  var at: Size = 0, keyless_count: Size = 0
  while at + block_size <= bytes.size {
    var codes = [u8(0); block_size]
    for k in 0..block_size { codes[k] = ascii_code(bytes[at + k]) }
    not_ascii = masks.bitmask_x64(k => bytes[at + k] >= 0x80)
    no_key = masks.bitmask_x64(k => codes[k] >= keyless)
    for k in 0..block_size { symbols[at + k] = Symbol(codes[k] % keyless) }
    if not_ascii != 0 {
      before = ~not_ascii & (not_ascii - 1)
      return (at + masks.first_set_bit(not_ascii), keyless_count + (no_key & before).count_ones())
    }

    keyless_count += no_key.count_ones()
    at += block_size
  }

  while at < bytes.size and bytes[at] < 0x80 {
    code = ascii_code(bytes[at])
    symbols[at] = Symbol(code % keyless)
    keyless_count += Int(code >= keyless)
    at += 1
  }

  (at, keyless_count)
}

// The positions of this many pairs are worked out together, before any is counted.
const stretch = 256
type PairIndex = u16 where it < digest.pair_count

spec fn are_counts(counts: PairCounts, symbols: [Symbol]) -> Bool {
  every pair in 0..digest.pair_count { counts[pair] == pairs_in(symbols, pair) }
}

pub simd fn count_pairs(symbols: [Symbol]) -> PairCounts {
  claim are_counts(result, symbols)

  var counts = [Size(0); digest.pair_count], pairs = [PairIndex(0); stretch], at: Size = 0
  while at + stretch < symbols.size {
    invariant are_counts(counts, symbols.first_items(at + 1))

    for k in 0..stretch {
      invariant every j in 0..k { pairs[j] == pair_index(symbols[at + j], symbols[at + j + 1]) }

      pairs[k] = u16(symbols[at + k]) * alphabet.size + u16(symbols[at + k + 1])
    }

    for k, pair in pairs {
      invariant are_counts(counts, symbols[..at + k + 1])

      counts[pair] += 1
    }

    at += stretch
  }

  for i in at + 1..symbols.size {
    invariant are_counts(counts, symbols.first_items(i))

    counts[pair_index(symbols[i - 1], symbols[i])] += 1
  }

  counts
}
