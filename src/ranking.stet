// The layouts that live on, in the order of their scores, and which newcomers may join them.
import ./brood { Candidate }
import ./layout { Layout }
import ./score { score, true_score }
import ./writing { Writing }

pub type PopulationSize = Int where it >= 2

pub type Ranking { pub readonly capacity: PopulationSize, pub readonly members: List<Candidate> }
  where members.size > 0
  claim are_ranked(@members) and @members.size <= @capacity

// The most comfortable come first, and no two have the same score.
spec fn are_ranked(members: [Candidate]) -> Bool {
  every later in 0..members.size {
    every earlier in 0..later { members[earlier].score < members[later].score }
  }
}

pub fn Ranking.new(
  take layouts: List<Layout>,
  writing: Writing,
  capacity: PopulationSize,
) -> Ranking {
  require layouts.size > 0
  claim result.capacity == capacity and result.members.size <= (old layouts).size
  claim every member in result.members { is_one_of(member, old layouts, writing) }
  claim result.members[0].score <= true_score((old layouts)[0], writing)

  candidates = judge(layouts, writing)
  _ = take layouts  // The sort needs room of its own, so these are freed first.
  Ranking { capacity, members: survivors(candidates, capacity) }
}

// Whether it's one of these layouts, with its own score.
pub spec fn is_one_of(member: Candidate, layouts: [Layout], writing: Writing) -> Bool {
  layouts.has(member.layout) and member.score == true_score(member.layout, writing)
}

// Whether a child with this score would survive, if it were the only one.
pub spec fn Ranking.has_room_for(self, total: Int) -> Bool {
  @members.count(member => member.score < total) < @capacity
    and every member in @members { member.score != total }
}

pub inline fn Ranking.would_keep(self, total: Int) -> Bool {
  claim result == @has_room_for(total)

  if @members.size >= @capacity and total >= @members[@members.size - 1].score { return false }
  at = @members.partition_point(member => member.score < total)
  at == @members.size or @members[at].score != total
}

// With more newcomers than this, it's quicker to sort them in.
const max_insertions = 16

// The best of the members and the newcomers together live on.
pub fn Ranking.admit_all(edit self, newcomers: [Layout], writing: Writing) {
  claim @members[0] == (old @members)[0] or @members[0].score < (old @members)[0].score
  claim every member in @members {
    (old @members).has(member) or is_one_of(member, newcomers, writing)
  }

  claim @capacity == old @capacity

  if newcomers.size > max_insertions {
    @members = survivors(@members + judge(newcomers, writing), @capacity)
  } else {
    for layout in newcomers { @admit(layout, writing) }
  }
}

// Does what `survivors` would with one more candidate.
fn Ranking.admit(edit self, layout: Layout, writing: Writing) {
  claim @members[0].score == min((old @members)[0].score, true_score(layout, writing))

  newcomer = Candidate { layout, score: score(layout, writing) }
  at = @members.find_where(member => member.score >= newcomer.score) else @members.size
  if at < @members.size and @members[at].score == newcomer.score { return }
  @members.insert(at, newcomer)
  @members.truncate(@capacity)
}

fn judge(layouts: [Layout], writing: Writing) -> List<Candidate> {
  layouts.map(layout => Candidate { layout, score: score(layout, writing) })
}

// Keeps only the oldest of those with the same score, so that copies can't crowd out the rest.
fn survivors(take candidates: List<Candidate>, size: PopulationSize) -> List<Candidate> {
  claim every candidate in old candidates { result.size > 0 and result[0].score <= candidate.score }
  claim every survivor in result { (old candidates).has(survivor) }
  claim if (old candidates).first() is some(oldest) {
    result[0] == oldest or result[0].score < oldest.score
  }

  claim are_ranked(result) and result.size <= size

  candidates.sort_by_int(candidate => candidate.score)
  candidates.dedup_by(candidate => candidate.score)
  candidates.truncate(size)
  candidates
}
