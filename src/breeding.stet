// A population of layouts. In each generation the more comfortable ones have children, and the best
// of the parents and children together live on.
import parallel
import random { Rng }
import ./brood { Brood, Candidate, matings_per_lane, max_brood_size, roll_count }
import ./layout { Layout }
import ./leaps
import ./leaps { Lanes, lane_count }
import ./newcomers { find_allowed_newcomers, find_newcomers, is_hopeful }
import ./origin { Origin }
import ./ranking { PopulationSize, Ranking }
import ./score { score, true_score }
import ./scout { Scout }
import ./variation
import ./writing { Writing }

pub type Population {
  pub readonly writing: Writing,
  scout: Scout?,  // There's one when breeding from the user's layout.
  ranking: Ranking,
  pub readonly tried_count: Int,  // The layouts that have been scored so far.
  changed_at: Int,                // What `tried_count` was after the members last changed.
}
  // Each member's score is its own.
  claim every member in @ranking.members { member.score == true_score(member.layout, @writing) }
  claim every member in @ranking.members { is_allowed(member.layout, @scout?.origin) }
  // The user's layout is the best until another scores strictly lower.
  claim if @scout?.origin is some(origin) {
    @ranking.members[0].layout == origin.layout
      or @ranking.members[0].score < true_score(origin.layout, @writing)
  }

spec fn is_allowed(layout: Layout, origin: Origin?) -> Bool {
  if origin is some(limits) { limits.allows(layout) } else { true }
}

// Starts from the alphabetical layout and some shuffled ones.
pub fn Population.new(take writing: Writing, size: PopulationSize, edit rng: Rng) -> Population {
  claim identical(result.writing, old writing) and result.origin() is none
  claim result.best().score <= true_score(Layout.alphabetical(), result.writing)
  claim result.size() == size and result.tried_count == size

  var layouts: List<Layout> = [Layout.alphabetical()]
  for _ in 1..size { layouts.push(variation.shuffled(edit rng)) }
  ranking = Ranking(layouts, writing, size)
  Population { writing, scout: none, ranking, tried_count: size, changed_at: size }
}

// Starts from the user's layout alone.
pub fn Population.from_origin(
  take writing: Writing,
  size: PopulationSize,
  origin: Origin,
) -> Population {
  claim identical(result.writing, old writing) and result.origin() == origin
  claim result.size() == size and result.tried_count == 1

  ranking = Ranking([origin.layout], writing, size)
  Population { writing, scout: Scout(origin), ranking, tried_count: 1, changed_at: 1 }
}

// Makes a new generation 0. It has to be given the writing, which is too large to copy.
pub fn Population.afresh(take self, edit rng: Rng) -> Population {
  claim identical(result.writing, old @writing) and result.origin() == (old self).origin()
  claim result.size() == (old self).size() and result.tried_count == result.first_size()

  // With an origin, nothing but the user's layout is left to be a parent.
  claim if result.scout is some(fresh) {
    identical(fresh, Scout(fresh.origin))
      and result.ranking.members.size == 1
      and result.ranking.members[0].layout == fresh.origin.layout
  }

  size = @size()

  // Taking it apart frees the old members before the new ones are made.
  Population { writing, scout, .. } = take self
  match scout?.origin {
    some(origin) => Population.from_origin(writing, size, origin)
    none => Population(writing, size, edit rng)
  }
}

// Nothing that a population has bred makes any difference to its fresh start.
pub fn fresh_start_forgets(take a: Population, take b: Population, rng: Rng) -> ProofOnly<Bool> {
  proved require identical(a.writing, b.writing)
    and a.size() == b.size()
    and a.origin() == b.origin()
  claim result

  var a_rng = rng, b_rng = rng
  (fresh_a, fresh_b) = (a.afresh(edit a_rng), b.afresh(edit b_rng))
  proof_only(identical(fresh_a, fresh_b))
}

// How many layouts generation 0 tries.
pub spec fn Population.first_size(self) -> Int {
  if @origin() is none { @size() } else { 1 }
}

// How many children a generation has, and how many layouts may live on.
pub fn Population.size(self) -> PopulationSize { @ranking.capacity }

pub fn Population.origin(self) -> Origin? { @scout?.origin }

pub fn Population.best(self) -> Candidate {
  claim result.score == true_score(result.layout, @writing)
  claim @ranking.members.has(result)
    and every member in @ranking.members { result.score <= member.score }

  @ranking.members[0]
}

pub fn Population.advance(edit self, edit rng: Rng) {
  // The best layout never gets worse, on the same writing.
  claim true_score(@best().layout, @writing) <= true_score((old self).best().layout, old @writing)
  claim identical(@writing, old @writing) and @origin() == (old self).origin()
  claim @size() == (old self).size() and @tried_count == old @tried_count + @size()

  newcomers = if edit @scout is some(scout) {
    find_allowed_newcomers(@ranking, @writing, @tried_count, edit scout, edit rng)
  } else {
    find_newcomers(@ranking, @writing, edit rng)
  }

  @tried_count += @size()
  if newcomers.is_empty() { return }
  @changed_at = @tried_count
  @ranking.admit_all(newcomers, @writing)
}

// Looking ahead pays once this many children in a row have changed nothing.
const min_settled = 512

// Has the effect of calling `advance` this many times. Once the members have settled, generation
// after generation has the same parents, so many generations can be scored at once. That's
// only done without an origin, since a restrained child takes no fixed count of random numbers.
pub fn Population.advance_by(edit self, generations: Size, edit rng: Rng) {
  // The best layout never gets worse, on the same writing.
  claim true_score(@best().layout, @writing) <= true_score((old self).best().layout, old @writing)
  claim identical(@writing, old @writing) and @origin() == (old self).origin()
  claim @size() == (old self).size() and @tried_count == old @tried_count + generations * @size()

  var left = generations
  while left > 0 {
    invariant @tried_count == old @tried_count + (generations - left) * @size()

    settled = @tried_count - @changed_at
    if settled >= min_settled and @scout is none {
      // The square root balances the cost of each look against the work that a change wastes.
      ahead = min(left, (32 * settled.isqrt()).ceil_div(@size()))
      quiet = @count_hopeless(ahead * @size(), rng) / @size()
      leaps.skip(edit rng, quiet * @size() * roll_count)
      @tried_count += quiet * @size()
      left -= quiet
      if quiet == ahead { continue }
    }

    @advance(edit rng)
    left -= 1
  }
}

// Each part has to leap to its own place in the random numbers, so more of them are slower.
const part_count = 4

// Scores the next `limit` children of these members on several cores, and returns how many come
// before the first that might live on.
fn Population.count_hopeless(self, limit: Size, rng: Rng) -> Size {
  lane_size = limit.ceil_div(part_count * lane_count).round_up(matings_per_lane)
  firsts = parallel.filled_by(
    part_count,
    part => @first_hopeful(rng, part * lane_count * lane_size, lane_size) else limit,
  )

  min(firsts.min() else limit, limit)
}

// Scores `lane_size` children in each lane, from child number `start` on. Returns the number of the
// first that might live on, or of an earlier one if the draws can't be trusted.
fn Population.first_hopeful(self, rng: Rng, start: Size, lane_size: Size) -> Size? {
  var draws = [Size(0); lane_count]
  for lane, edit count in draws { count = (start + lane * lane_size) * roll_count }
  var lanes = Lanes(rng, draws), brood = Brood {}, first: Size? = none
  for born in 0..lane_size by matings_per_lane {
    if not brood.draw_lanes(@ranking.members.size, edit lanes) { return start }
    brood.score(@ranking.members, @writing.passages)
    for i in 0..max_brood_size {
      if is_hopeful(brood, i, @ranking, @writing) {
        number = start + i % lane_count * lane_size + born + i / lane_count
        first = min(first else number, number)
      }
    }
  }

  first
}
