// What the loops that transcribe a piece have done so far.
part of piece

// The first `size` symbols are a space and then the keys that have been found.
spec fn has_written(found: [Symbol?], symbols: [Symbol], size: Int, keyless_count: Int) -> Bool {
  0 <= size <= symbols.size
    and symbols[..size] == [alphabet.space] + gapped(found)
    and keyless_count == found.count(key => key is none)
}

// The first `size` bytes are ASCII, and have been transcribed and counted.
spec fn has_read(bytes: [u8], symbols: [Symbol], size: Int, keyless_count: Int) -> Bool {
  0 <= size <= bytes.size <= symbols.size
    and (every i in 0..size {
      bytes[i] < 0x80 and symbols[i] == (ascii_key(bytes[i]) else alphabet.space)
    })
    and keyless_count == keyless_in(bytes[..size])
}

spec fn keyless_in(ascii: [u8]) -> Int { ascii.count(byte => ascii_key(byte) is none) }

proof fn bits_before_first(mask: u64, stops: u64, k: Int) {
  require stops != 0, 0 <= k < 64
  claim has_bit(mask & (~stops & (stops -% 1)), k)
    == (has_bit(mask, k) and k < masks.first_set_bit(stops))
}

proof fn mask_counts_keyless(bytes: [u8], at: Int, size: Int, mask: u64) {
  require 0 <= at, 0 <= size <= 64, at + size <= bytes.size
  require every k in 0..64 {
    has_bit(mask, k) == (k < size and ascii_key(bytes[at + k]) is none)
  }

  decreases size
  claim keyless_in(bytes[..at + size]) == keyless_in(bytes[..at]) + mask.count_ones()

  if size > 0 {
    prove mask.count_ones() == Int(has_bit(mask, 0)) + (mask >> 1).count_ones()
    mask_counts_keyless(bytes, at + 1, size - 1, mask >> 1)
  }
}
