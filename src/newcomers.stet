// Breeds one generation of children, and finds the *newcomers*: those that might live on.
import random { Rng }
import ./brood { Brood, Candidate, max_brood_size }
import ./comfort
import ./digest
import ./layout { Layout }
import ./ranking { Ranking }
import ./score { score }
import ./scout { Scout }
import ./writing { Writing }

// Without an origin, children are scored a brood at a time, and only the newcomers are made.
pub fn find_newcomers(ranking: Ranking, writing: Writing, edit rng: Rng) -> List<Layout> {
  var newcomers = List<Layout>(), brood = Brood {}
  for born in 0..ranking.capacity by max_brood_size {
    brood.draw(min(ranking.capacity - born, max_brood_size), ranking.members.size, edit rng)
    screen(edit brood, ranking, writing, edit newcomers)
  }

  newcomers
}

fn screen(edit brood: Brood, ranking: Ranking, writing: Writing, edit newcomers: List<Layout>) {
  // Every child that might live on is made.
  claim every i in 0..brood.size {
    strokes = brood.mating(i).strokes(ranking.members)
    if ranking.has_room_for(comfort.plain_count(strokes, writing.typed())) {
      any layout in newcomers { layout.strokes == strokes }
    }
  }

  claim (old newcomers).is_prefix_of(newcomers)
  claim brood.size == old brood.size and brood.rolls == old brood.rolls

  brood.score(ranking.members, writing.passages)
  for i in 0..brood.size {
    if is_hopeful(brood, i, ranking, writing) {
      newcomers.push(brood.mating(i).child(ranking.members))
    }
  }
}

// Every child is screened here, and only made if it passes.
pub inline fn is_hopeful(brood: Brood, i: Size, ranking: Ranking, writing: Writing) -> Bool {
  spec strokes = brood.mating(i).strokes(ranking.members)
  spec true_total = comfort.plain_count(strokes, writing.typed())
  proved require i < brood.size and brood.mating(i) returns _
  proved require brood.scores[i] == digest.charge(strokes, writing.passages)

  // It goes by the plain count for the layout that the child would become.
  claim result == ranking.has_room_for(true_total)

  // So a child that would be the best so far is never passed over.
  claim if true_total < ranking.members[0].score { result }

  ranking.would_keep(brood.scores[i])
}

// One child in this many is the members', and the rest are the scout's. It's a compromise. With no
// scout, tight limits stall the breeding. With only the scout, which keeps starting afresh, a run
// with no limits ends about 1% worse. In trials, 2 and 8 did about as well as 4, but any change
// gives each seed a different run.
const mating_interval = 4

// With an origin, a child has to be restrained before it's scored, so every one is made.
// `tried_count` keeps the members' turns evenly spaced from one generation to the next.
pub fn find_allowed_newcomers(
  ranking: Ranking,
  writing: Writing,
  tried_count: Int,
  edit scout: Scout,
  edit rng: Rng,
) -> List<Layout> {
  claim every layout in result { scout.origin.allows(layout) }
  claim scout.origin == old scout.origin

  var newcomers = List<Layout>(), brood = Brood {}
  for born in 0..ranking.capacity {
    child = if (tried_count + born) % mating_interval == 0 {
      brood.draw(1, ranking.members.size, edit rng)
      var layout = brood.mating(0).child(ranking.members)
      scout.origin.restrain(edit layout, edit rng)
      Candidate { layout, score: score(layout, writing) }
    } else {
      scout.next_child(writing, edit rng)
    }

    if ranking.would_keep(child.score) { newcomers.push(child.layout) }
  }

  newcomers
}
