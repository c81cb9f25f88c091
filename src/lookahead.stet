// Skips the generations that would change nothing. Once the members have settled, generation after
// generation has the same parents, so many of them can be scored at once.
import parallel
import random { Rng }
import ./brood { Brood, matings_per_lane, max_brood_size, roll_count }
import ./leaps
import ./leaps { Lanes, lane_count }
import ./newcomers { is_hopeful }
import ./ranking { Ranking }
import ./writing { Writing }

// `settled` is how many children have been tried since the last generation that had a newcomer.
pub data Lookahead { settled: Int = 0 }

pub fn Lookahead.note_generation(edit self, child_count: Size, has_newcomers: Bool) {
  @settled = if has_newcomers { 0 } else { @settled + child_count }
}

// Looking ahead pays once this many children in a row have changed nothing.
pub const min_settled = 512

// A look covers this many children, times the square root of `settled`. Say that each look has a
// fixed cost of c children's scoring, and that a newcomer, which wastes half a look, comes once in
// `settled`. The best length is then the square root of 2c * settled, so 32 puts c at 512. That's
// only an estimate, but it changes no result, and 16 or 64 is about as fast.
const reach_factor = 32

// Skips up to `limit` generations that have no newcomer, along with their random numbers, and
// returns how many it skipped.
pub fn Lookahead.skip_quiet(
  edit self,
  limit: Size,
  ranking: Ranking,
  writing: Writing,
  edit rng: Rng,
) -> Size {
  claim result <= limit

  size = ranking.capacity
  var skipped: Size = 0
  while skipped < limit and @settled >= min_settled {
    ahead = min(limit - skipped, (reach_factor * @settled.isqrt()).ceil_div(size))
    quiet = count_hopeless(ahead * size, ranking, writing, rng) / size
    leaps.skip(edit rng, quiet * size * roll_count)
    @settled += quiet * size
    skipped += quiet
    if quiet < ahead { break }
  }

  skipped
}

// Each part has to leap to its own place in the random numbers, so more of them are slower.
const part_count = 4

// Scores the next `limit` children of these members on several cores, and returns how many come
// before the first that might live on.
fn count_hopeless(limit: Size, ranking: Ranking, writing: Writing, rng: Rng) -> Size {
  lane_size = limit.ceil_div(part_count * lane_count).round_up(matings_per_lane)
  firsts = parallel.filled_by(
    part_count,
    part => first_hopeful(part * lane_count * lane_size, lane_size, ranking, writing, rng)
      else limit,
  )

  min(firsts.min() else limit, limit)
}

// Scores `lane_size` children in each lane, from child number `start` on. Returns the number of the
// first that might live on, or of an earlier one if the draws can't be trusted.
fn first_hopeful(
  start: Size,
  lane_size: Size,
  ranking: Ranking,
  writing: Writing,
  rng: Rng,
) -> Size? {
  var draws = [Size(0); lane_count]
  for lane, edit count in draws { count = (start + lane * lane_size) * roll_count }
  var lanes = Lanes(rng, draws), brood = Brood {}, first: Size? = none
  for born in 0..lane_size by matings_per_lane {
    if not brood.draw_lanes(ranking.members.size, edit lanes) { return start }
    brood.score(ranking.members, writing.passages)
    for i in 0..max_brood_size {
      if is_hopeful(brood, i, ranking, writing) {
        number = start + i % lane_count * lane_size + born + i / lane_count
        first = min(first else number, number)
      }
    }
  }

  first
}
