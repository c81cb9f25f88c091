// Gets at the numbers that a generator will give later, without drawing those in between.
//
// An Rng is xoshiro256**, whose step is linear in the 256 bits of its state. So the state after n
// steps is the exclusive or of some of the next 256 states: those whose terms are in x^n, modulo
// the step's characteristic polynomial.
import random { Rng }
import cpu/simd512

pub const lane_count = 8
type LaneWords = [u64; lane_count]

// Copies of a generator, one in each lane of a vector. A lane has been in doubt if the upper half
// of its `doubts` isn't 0.
pub type Lanes { state: [LaneWords; 4], doubts: LaneWords = [0; lane_count] }

// Each lane starts where `rng` would be after its own number of calls of `next`.
pub fn Lanes.new(rng: Rng, draws: [Size; lane_count]) -> Lanes {
  (a, b, c, d) = rng.stand_in()
  var lanes = Lanes { state: [[a; lane_count], [b; lane_count], [c; lane_count], [d; lane_count]] }
  for place, by_digit in powers {
    if draws.all(count => count >> (8 * place) == 0) { break }
    var terms = [[u64(0); lane_count]; 4]
    for lane, count in draws {
      for word in 0..4 {
        terms[word][lane] = by_digit[(count >> (8 * place)) % 256][word]
      }
    }

    lanes.leap(terms)
  }

  lanes
}

// Does what this many calls of `next` would.
pub fn skip(edit rng: Rng, draws: Size) {
  state = Lanes(rng, [draws; lane_count]).state
  rng = Rng.from_stand_in((state[0][0], state[1][0], state[2][0], state[3][0]))
    else panic("no step leads to a state of zeros")
}

// Returns what `Rng.below(n)` would in each lane, as long as `is_exact` says so afterward.
//
// That's the top of the 128-bit product of n and a draw, and the draw's upper half nearly always
// settles it. It's in doubt if the lower half could carry into it, or if the rest of the product
// is so near 0 that `Rng.below` might turn the draw down. Neither can happen with a power of two.
pub inline fn Lanes.below(edit self, n: u32) -> [Size; lane_count] {
  var scaled = [u64(0); lane_count], numbers = [Size(0); lane_count]
  for k in 0..lane_count {
    scrambled = (@state[1][k] +% (@state[1][k] <<% 2)).rotate_left(7)
    scaled[k] = ((scrambled +% (scrambled <<% 3)) >> 32) * u64(n)
  }

  for k in 0..lane_count { numbers[k] = Size(scaled[k] >> 32) }
  if not n.is_power_of_two() {
    for k in 0..lane_count { @doubts[k] |= (scaled[k] +% u64(n)) ^ (scaled[k] -% 1) }
  }

  step(edit @state)
  numbers
}

pub inline fn Lanes.is_exact(self) -> Bool { @doubts.all(doubt => doubt >> 32 == 0) }

inline fn step(edit state: [LaneWords; 4]) {
  var shifted = [u64(0); lane_count]
  for k in 0..lane_count { shifted[k] = state[1][k] <<% 17 }
  for k in 0..lane_count { state[2][k] ^= state[0][k] }
  for k in 0..lane_count { state[3][k] ^= state[1][k] }
  for k in 0..lane_count { state[1][k] ^= state[2][k] }
  for k in 0..lane_count { state[0][k] ^= state[3][k] }
  for k in 0..lane_count { state[2][k] ^= shifted[k] }
  for k in 0..lane_count { state[3][k] = state[3][k].rotate_left(45) }
}

// `terms` has a Polynomial in each lane.
simd fn Lanes.leap(edit self, terms: [LaneWords; 4]) {
  simd512.enable()
  var state = copy @state, sum = [[u64(0); lane_count]; 4]
  for word in terms {
    var bit = [u64(1); lane_count]
    for _ in 0..64 {
      for i in 0..4 {
        for k in 0..lane_count {
          sum[i][k] = if word[k] & bit[k] != 0 { sum[i][k] ^ state[i][k] } else { sum[i][k] }
        }
      }

      for k in 0..lane_count { bit[k] = bit[k] <<% 1 }
      step(edit state)
    }
  }

  @state = sum
}

// A bit for each term from x^0 to x^255.
type Polynomial = [u64; 4]

// The characteristic polynomial is x^256 plus this.
const characteristic: Polynomial = [
  0x9d11_6f2b_b0f0_f001, 0x0280_002b_cefd_1a5e, 0x04b4_edcf_2625_9f85, 0x0003_c03c_3f3e_cb19,
]

// `powers[place][digit]` is x^(digit * 256^place), for each place that a Size has.
const powers = {
  var all = [[[u64(1), 0, 0, 0]; 256]; 8], unit: Polynomial = [2, 0, 0, 0]
  for edit by_digit in all {
    for digit in 1..256 { by_digit[digit] = product(by_digit[digit - 1], unit) }
    unit = product(by_digit[255], unit)
  }

  all
}

fn product(left: Polynomial, right: Polynomial) -> Polynomial {
  var sum = [u64(0); 4]
  for term in reverse 0..256 {
    overflows = sum[3] >> 63 != 0
    has_term = (right[term / 64] >> (term % 64)) & 1 != 0
    for i in reverse 0..4 {
      sum[i] = (sum[i] <<% 1) | if i > 0 { sum[i - 1] >> 63 } else { 0 }
      if overflows { sum[i] ^= characteristic[i] }
      if has_term { sum[i] ^= left[i] }
    }
  }

  sum
}
