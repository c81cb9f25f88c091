// A population of layouts. In each generation the more comfortable ones have children, and the best
// of the parents and children together live on.
import random { Rng }
import ./brood
import ./brood { Brood, Candidate }
import ./layout { Layout }
import ./score { score }
import ./variation
import ./writing { Writing }

pub type PopulationSize = Int where it >= 2

pub type Population {
  pub readonly writing: Writing,
  size: PopulationSize,
  members: List<Candidate>,       // The most comfortable come first.
  pub readonly tried_count: Int,  // The layouts that have been scored so far.
} where members.size > 0
  // Each member's score is its own.
  claim every member in @members { member.score == score(member.layout, @writing) }

// Starts from the alphabetical layout and some shuffled ones.
pub fn Population.new(take writing: Writing, size: PopulationSize, edit rng: Rng) -> Population {
  claim identical(result.writing, old writing)
  claim result.best().score <= score(Layout.alphabetical(), result.writing)

  var layouts: List<Layout> = [Layout.alphabetical()]
  for _ in 1..size { layouts.push(variation.shuffled(edit rng)) }
  members = survivors(judge(layouts, writing), size)
  Population { writing, size, members, tried_count: size }
}

pub fn Population.best(self) -> Candidate {
  claim result.score == score(result.layout, @writing)

  @members[0]
}

pub fn Population.advance(edit self, edit rng: Rng) {
  // The best layout never gets worse, on the same writing.
  claim score(@best().layout, @writing) <= score((old self).best().layout, old @writing)
  claim identical(@writing, old @writing)

  newcomers = @find_newcomers(edit rng)
  if not newcomers.is_empty() {
    @members = survivors(@members + judge(newcomers, @writing), @size)
  }

  @tried_count += @size
}

// Scores a generation of children, and returns the few that might live on.
fn Population.find_newcomers(self, edit rng: Rng) -> List<Layout> {
  var newcomers = List<Layout>(), litter = Brood {}
  for born in 0..@size by brood.max_size {
    litter.draw(min(@size - born, brood.max_size), @members.size, edit rng)
    litter.score(@members, @writing.passages)
    for i in 0..litter.size {
      if @has_room_for(litter.scores[i]) { newcomers.push(litter.matings[i].child(@members)) }
    }
  }

  newcomers
}

// Whether a child with this score would survive, if it were the only one.
inline fn Population.has_room_for(self, total: Int) -> Bool {
  if @members.size >= @size and total >= @members[@members.size - 1].score { return false }
  at = @members.partition_point(member => member.score < total)
  at == @members.size or @members[at].score != total
}

fn judge(layouts: [Layout], writing: Writing) -> List<Candidate> {
  layouts.map(layout => Candidate { layout, score: score(layout, writing) })
}

// Keeps only the oldest of those with the same score, so that copies can't crowd out the rest.
fn survivors(take candidates: List<Candidate>, size: PopulationSize) -> List<Candidate> {
  claim every candidate in old candidates { result.size > 0 and result[0].score <= candidate.score }
  claim every survivor in result { (old candidates).has(survivor) }

  candidates.sort_by_int(candidate => candidate.score)
  candidates.dedup_by(candidate => candidate.score)
  candidates.truncate(size)
  candidates
}
