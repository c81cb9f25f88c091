// A population of layouts. In each generation the more comfortable ones have children, and the best
// of the parents and children together live on.
import random { Rng }
import ./brood { Candidate }
import ./layout { Layout }
import ./lookahead { Lookahead }
import ./newcomers { find_allowed_newcomers, find_newcomers }
import ./origin { Origin }
import ./ranking { PopulationSize, Ranking }
import ./score { true_score }
import ./scout { Scout }
import ./variation
import ./writing { Writing }

pub type Population {
  pub readonly writing: Writing,
  scheme: Scheme,
  ranking: Ranking,
  pub readonly tried_count: Int,  // The layouts that have been scored so far.
}
  // Each member's score is its own.
  claim every member in @ranking.members { member.score == true_score(member.layout, @writing) }
  claim every member in @ranking.members { is_allowed(member.layout, @scheme.origin()) }
  // The user's layout is the best until another scores strictly lower.
  claim if @scheme.origin() is some(origin) {
    @ranking.members[0].layout == origin.layout
      or @ranking.members[0].score < true_score(origin.layout, @writing)
  }

// How the children are bred. There's no looking ahead from the user's layout, since a restrained
// child takes no fixed count of random numbers.
type Scheme = unlimited(Lookahead) | from_origin(Scout)

fn Scheme.origin(self) -> Origin? {
  match self {
    :unlimited(_) => none
    :from_origin(scout) => scout.origin
  }
}

spec fn is_allowed(layout: Layout, origin: Origin?) -> Bool {
  if origin is some(limits) { limits.allows(layout) } else { true }
}

// Starts from the alphabetical layout and some shuffled ones.
pub fn Population.new(take writing: Writing, size: PopulationSize, edit rng: Rng) -> Population {
  claim identical(result.writing, old writing) and result.origin() is none
  claim result.best().score <= true_score(Layout.alphabetical(), result.writing)
  claim result.size() == size and result.tried_count == size

  var layouts: List<Layout> = [Layout.alphabetical()]
  for _ in 1..size { layouts.push(variation.shuffled(edit rng)) }
  ranking = Ranking(layouts, writing, size)
  Population { writing, scheme: :unlimited(Lookahead {}), ranking, tried_count: size }
}

// Starts from the user's layout alone.
pub fn Population.from_origin(
  take writing: Writing,
  size: PopulationSize,
  origin: Origin,
) -> Population {
  claim identical(result.writing, old writing) and result.origin() == origin
  claim result.size() == size and result.tried_count == 1

  ranking = Ranking([origin.layout], writing, size)
  Population { writing, scheme: :from_origin(Scout(origin)), ranking, tried_count: 1 }
}

// Makes a new generation 0. It has to be given the writing, which is too large to copy.
pub fn Population.afresh(take self, edit rng: Rng) -> Population {
  claim identical(result.writing, old @writing) and result.origin() == (old self).origin()
  claim result.size() == (old self).size() and result.tried_count == result.first_size()

  // With an origin, nothing but the user's layout is left to be a parent.
  claim if result.scheme is :from_origin(fresh) {
    identical(fresh, Scout(fresh.origin))
      and result.ranking.members.size == 1
      and result.ranking.members[0].layout == fresh.origin.layout
  }

  size = @size()

  // Taking it apart frees the old members before the new ones are made.
  Population { writing, scheme, .. } = take self
  match scheme.origin() {
    some(origin) => Population.from_origin(writing, size, origin)
    none => Population(writing, size, edit rng)
  }
}

// Nothing that a population has bred makes any difference to its fresh start.
pub fn fresh_start_forgets(take a: Population, take b: Population, rng: Rng) -> ProofOnly<Bool> {
  proved require identical(a.writing, b.writing)
    and a.size() == b.size()
    and a.origin() == b.origin()
  claim result

  var a_rng = rng, b_rng = rng
  (fresh_a, fresh_b) = (a.afresh(edit a_rng), b.afresh(edit b_rng))
  proof_only(identical(fresh_a, fresh_b))
}

// How many layouts generation 0 tries.
pub spec fn Population.first_size(self) -> Int {
  if @origin() is none { @size() } else { 1 }
}

// How many children a generation has, and how many layouts may live on.
pub fn Population.size(self) -> PopulationSize { @ranking.capacity }

// The user's layout and limits, if it's bred from those.
pub fn Population.origin(self) -> Origin? { @scheme.origin() }

pub fn Population.best(self) -> Candidate {
  claim result.score == true_score(result.layout, @writing)
  claim @ranking.members.has(result)
    and every member in @ranking.members { result.score <= member.score }

  @ranking.members[0]
}

pub fn Population.advance(edit self, edit rng: Rng) {
  // The best layout never gets worse, on the same writing.
  claim true_score(@best().layout, @writing) <= true_score((old self).best().layout, old @writing)
  claim identical(@writing, old @writing) and @origin() == (old self).origin()
  claim @size() == (old self).size() and @tried_count == old @tried_count + @size()

  match edit @scheme {
    :unlimited(lookahead) => {
      newcomers = find_newcomers(@ranking, @writing, edit rng)
      lookahead.note_generation(@ranking.capacity, has_newcomers: not newcomers.is_empty())
      @ranking.admit_all(newcomers, @writing)
    }
    :from_origin(scout) => {
      newcomers = find_allowed_newcomers(@ranking, @writing, @tried_count, edit scout, edit rng)
      @ranking.admit_all(newcomers, @writing)
    }
  }

  @tried_count += @size()
}

// Has the effect of calling `advance` this many times.
pub fn Population.advance_by(edit self, generations: Size, edit rng: Rng) {
  // The best layout never gets worse, on the same writing.
  claim true_score(@best().layout, @writing) <= true_score((old self).best().layout, old @writing)
  claim identical(@writing, old @writing) and @origin() == (old self).origin()
  claim @size() == (old self).size() and @tried_count == old @tried_count + generations * @size()

  var left = generations
  while left > 0 {
    // A generation that's skipped counts just as one that's bred does.
    invariant @tried_count == old @tried_count + (generations - left) * @size()

    if edit @scheme is :unlimited(lookahead) {
      quiet = lookahead.skip_quiet(left, @ranking, @writing, edit rng)
      @tried_count += quiet * @ranking.capacity
      left -= quiet
      if left == 0 { return }
    }

    @advance(edit rng)
    left -= 1
  }
}
