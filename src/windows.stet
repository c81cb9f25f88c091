// Weighs a block of the writing at a time with vector instructions, to find the few words that may
// have a given penalty per stroke, or *bar*.
part proofs/windows

import masks
import cpu/simd512
import ./alphabet
import ./alphabet { Symbol }
import ./comfort
import ./digest { block_size }
import ./layout { Strokes }
import ./score
import ./words
import ./words { is_in_word, last_run, penalty_in, trimmed }

// Words are weighed in windows of one block. These overlap, so that a window has this many symbols
// before any word's end that it answers for, and one after.
pub const reach = 16
pub const stride = block_size - reach - 1

// A bar is rounded down to one of these, which lets a few more words through.
pub const max_bar = 15
pub type Bar = i8 where 0 <= it <= max_bar

// Whether a run of letters and apostrophes has its last symbol here.
pub spec fn is_end(symbols: [Symbol], at: Int) -> Bool {
  0 <= at < symbols.size - 1 and is_in_word(symbols[at]) and not is_in_word(symbols[at + 1])
}

// Whether a word that ends here has at least this penalty per stroke.
pub spec fn reaches(strokes: Strokes, symbols: [Symbol], at: Int, bar: Int) -> Bool {
  opaque
  if not is_end(symbols, at) { return false }
  word = trimmed(last_run(symbols[..at + 1]))
  word.size > 0 and penalty_in(strokes, word) >= bar * word.size
}

// Each bit is at the end of a run, and every word of this window that reaches the bar has one.
pub spec fn marks_ends(
  strokes: Strokes,
  symbols: [Symbol],
  start: Int,
  bar: Int,
  ends: u64,
) -> Bool {
  (every k in 0..block_size {
    if has_bit(ends, k) { reach <= k < reach + stride and is_end(symbols, start + k) }
  })
    and every at in start + reach..start + reach + stride {
      has_bit(ends, at - start) or not reaches(strokes, symbols, at, bar)
    }
}

// Returns the first window from `from` on in which a word may reach the bar, with a bit for the
// last symbol of each such word.
pub simd fn next_window(
  strokes: ProofOnly<Strokes>,
  places: score.Places,
  symbols: [Symbol],
  from: Size,
  bar: Bar,
) -> (Size, u64)? {
  proved require score.are_places_of(places, strokes)
  claim if result is some((start, ends)) {
    from <= start <= symbols.size - block_size and marks_ends(strokes, symbols, start, bar, ends)
  }

  // No word that's passed over reaches the bar.
  claim every at in from + reach
      ..reach + (if result is some((start, _)) { start } else { symbols.size - block_size }) {
    not reaches(strokes, symbols, at, bar)
  }

  simd512.enable()
  var at = from
  while at + block_size <= symbols.size {
    ends = promising_ends(strokes, places, symbols[at..at + block_size], bar)
    proof a_window_is_enough(strokes, symbols, at, bar, ends)
    if ends != 0 { return (at, ends) }
    at += stride
  }

  none
}

// A letter's margin is its penalty less the bar, so a word reaches the bar if its margins don't add
// up to less than 0. Apostrophes only add to that, in case they're not inside the word.
inline fn promising_ends(
  strokes: ProofOnly<Strokes>,
  places: score.Places,
  window: [Symbol],
  bar: Bar,
) -> u64 {
  require window.size == block_size
  proved require score.are_places_of(places, strokes)
  spec weighing = Weighing { strokes, window, bar }
  claim every k in 0..block_size { weighing.is_fair_mark(k, has_bit(result, k)) }

  in_word = masks.bitmask_x64(k => is_in_word(window[k]))
  var joined = in_word & (in_word <<% 1)
  prove every k in 0..block_size { has_bit(joined, k) == weighing.follows(k) }

  var here = [u8(0); block_size], margins = [i8(0); block_size]
  for k in 0..block_size { here[k] = places[window[k] % block_size] }
  for k in 0..block_size {
    invariant every j in 0..k { margins[j] == weighing.margin(j) }

    proof if k > 0 {
      score.penalty_is_plain(places, strokes, window[k - 1], window[k])
    }

    penalty = score.penalty(here[(k + block_size - 1) % block_size], here[k])
    margins[k] = (if has(joined, k) { penalty } else { 0 })
      - if alphabet.is_letter(window[k]) { bar } else { 0 }
  }

  // Each step doubles how far back in its word a lane has totaled. A total that's too low or too
  // high to fit still has the right sign.
  add_earlier(proof_only(weighing), edit margins, edit joined, 1)
  add_earlier(proof_only(weighing), edit margins, edit joined, 2)
  add_earlier(proof_only(weighing), edit margins, edit joined, 4)
  add_earlier(proof_only(weighing), edit margins, edit joined, 8)

  // A lane that's still joined is in a word that's too long to weigh here.
  promising = masks.bitmask_x64(k => margins[k] >= 0) | joined
  prove every k in reach..block_size { has_bit(promising, k) or weighing.falls_short(k) } by {
    a_short_run_is_weighed_whole(weighing, k, reach)
  }

  only_ends(promising, in_word)
}

// Keeps the bits for the ends of runs that this window answers for.
inline fn only_ends(lanes: u64, in_word: u64) -> u64 {
  claim every k in 0..block_size {
    has_bit(result, k)
      == (has_bit(lanes, k)
        and has_bit(in_word, k)
        and not has_bit(in_word, k + 1)
        and reach <= k < reach + stride)
  }

  lanes & in_word & ~(in_word >> 1) & (((u64(1) << stride) - 1) << reach)
}

// `joined` has a bit for each lane that's in the same word as the one `distance` before it. On
// return it's for twice that distance.
inline fn add_earlier(
  weighing: ProofOnly<Weighing>,
  edit margins: [i8; block_size],
  edit joined: u64,
  distance: masks.Lane64,
) {
  proved require distance is 1 | 2 | 4 | 8 and weighing.has_totaled(margins, joined, distance)
  claim weighing.has_totaled(margins, joined, 2 * distance)

  before = margins
  for k in 0..block_size {
    invariant every j in 0..k {
      stands_for(margins[j], weighing.total(j, 2 * distance), 2 * distance)
    }

    proof twice_as_far(weighing, k, distance, distance)
    earlier = before[(k + block_size - distance) % block_size]
    margins[k] = if has(joined, k) { before[k].saturating_add(earlier) } else { before[k] }
  }

  joined &= joined <<% distance
  prove every k in 0..block_size { has_bit(joined, k) == weighing.is_joined(k, 2 * distance) } by {
    twice_as_far(weighing, k, distance, distance)
  }
}

inline fn has(mask: u64, lane: masks.Lane64) -> Bool { (mask >> lane) & 1 != 0 }
