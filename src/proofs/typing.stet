// Why the writing can be read in pieces, with spare spaces between them.
part of typing

pub const two_spaces = pair_index(space, space)

pub proof fn pairs_of_joined(left: [Symbol], right: [Symbol], pair: Int) {
  require pair != two_spaces
  require left.size == 0 or left.last() == space, right.size == 0 or right[0] == space
  claim pairs_in(left + right, pair) == pairs_in(left, pair) + pairs_in(right, pair)

  if right.size > 0 { pairs_of_joined(left, right[..right.size - 1], pair) }
}

pub proof fn pairs_of_padded(symbols: [Symbol], padded: [Symbol], pair: Int) {
  require pair != two_spaces, symbols.last() == space, symbols.is_prefix_of(padded)
  require every at in symbols.size..padded.size { padded[at] == space }
  claim pairs_in(padded, pair) == pairs_in(symbols, pair)

  if padded.size > symbols.size { pairs_of_padded(symbols, padded[..padded.size - 1], pair) }
}

pub proof fn ends_of_squeezed(symbols: [Symbol]) {
  claim squeezed(symbols).first() == symbols.first_where(symbol => symbol != space)
  claim squeezed(symbols).last() == symbols.last_where(symbol => symbol != space)

  if symbols.size > 0 { ends_of_squeezed(symbols[..symbols.size - 1]) }
}

proof fn one_more_pair(symbols: [Symbol], next: Symbol, pair: Int) {
  claim pairs_in(symbols + [next], pair)
    == pairs_in(symbols, pair)
      + Int(symbols.last() is some(last) and pair == pair_index(last, next))
}

// Squeezing loses the pairs of two spaces, and the pair at each end.
pub proof fn pairs_of_squeezed(symbols: [Symbol], pair: Int) {
  require symbols.size > 0, symbols[0] == space

  spec kept = squeezed(symbols)
  spec opens = kept.size > 0 and pair == pair_index(space, kept[0])
  spec closes =
    kept.size > 0 and symbols.last() == space and pair == pair_index(kept[kept.size - 1], space)
  claim pairs_in(kept, pair)
    == if pair == two_spaces { 0 } else { pairs_in(symbols, pair) - Int(opens) - Int(closes) }

  if symbols.size > 1 {
    (earlier, last) = (symbols[..symbols.size - 1], symbols[symbols.size - 1])
    pairs_of_squeezed(earlier, pair)
    one_more_pair(squeezed(earlier), space, pair)
  }
}

// Joins two stretches of what's typed.
pub spec fn with_space_between(left: [Symbol], right: [Symbol]) -> List<Symbol> {
  if left.size == 0 or right.size == 0 { left + right } else { left + [space] + right }
}

pub proof fn squeezed_in_parts(left: [Symbol], right: [Symbol]) {
  require left.size == 0 or right.size == 0 or left.last() == space or right[0] == space
  claim squeezed(left + right) == with_space_between(squeezed(left), squeezed(right))

  if right.size > 0 {
    squeezed_in_parts(left, right[..right.size - 1])
    prove (left + right)[..left.size + right.size - 1] == left + right[..right.size - 1]
    ends_of_squeezed(right[..right.size - 1])
  }
}

pub proof fn keys_of_ascii(bytes: [u8], size: Int) {
  require 0 <= size <= bytes.size, every at in 0..size { bytes[at] < 0x80 }
  claim keys(bytes) == bytes[..size].map(byte => ascii_key(byte)) + keys(bytes[size..])

  if size > 0 { keys_of_ascii(bytes, size - 1) }
}

proof fn keys_in_parts(left: [u8], right: [u8]) {
  require left.size == 0 or left[left.size - 1] < 0x80
  require left.size + right.size <= Size.max_items()
  decreases left.size
  claim keys(left + right) == keys(left) + keys(right)

  if left.size > 0 {
    size = max(size_before_ascii(left), 1)
    keys_in_parts(left[size..], right)
  }
}

// A cut beside an ASCII character splits no other.
pub proof fn utf8_in_parts(bytes: [u8], at: Int) {
  require 0 <= at <= bytes.size
  require at == 0 or at == bytes.size or bytes[at - 1] < 0x80 or bytes[at] < 0x80
  claim is_utf8(bytes) == (is_utf8(bytes[..at]) and is_utf8(bytes[at..]))
}

pub proof fn typed_in_parts(left: [u8], right: [u8]) {
  require is_clean_cut(left, right)
  claim typed(left + right) == with_space_between(typed(left), typed(right))
  claim keyless_count(left + right) == keyless_count(left) + keyless_count(right)

  if left.size > 0 and right.size > 0 {
    keys_in_parts(left, right)
    last_key(left)
    squeezed_in_parts(gapped(keys(left)), gapped(keys(right)))
  }
}

proof fn last_key(bytes: [u8]) {
  require bytes.size > 0, bytes[bytes.size - 1].is_space()
  decreases bytes.size
  claim keys(bytes).size > 0 and keys(bytes)[keys(bytes).size - 1] == space

  if bytes.size > 1 { last_key(bytes[max(size_before_ascii(bytes), 1)..]) }
}

pub proof fn spare_spaces_are_not_typed(symbols: [Symbol], padded: [Symbol]) {
  require symbols.is_prefix_of(padded)
  require every at in symbols.size..padded.size { padded[at] == space }
  claim squeezed(padded) == squeezed(symbols)

  if padded.size > symbols.size {
    spare_spaces_are_not_typed(symbols, padded[..padded.size - 1])
  }
}

pub proof fn end_spaces_are_not_typed(symbols: [Symbol]) {
  claim squeezed([space] + symbols + [space]) == squeezed(symbols)

  squeezed_in_parts([space], symbols)
}
