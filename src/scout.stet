// A single line of descent from the user's layout, which starts afresh now and then.
//
// When few characters may move, the members soon all move the same ones, and a better choice can be
// too far from them for any child to reach. A scout owes nothing to the members, so it can find
// one.
import random { Rng }
import ./alphabet { Symbol }
import ./brood { Candidate }
import ./comfort
import ./layout { Layout }
import ./origin { Origin }
import ./score { score }
import ./writing { Writing }

// By this many children, a line has all but stopped improving.
const line_length = 500

// A child is the one with the least effort of this many mutations. With many more, a move that adds
// effort to save penalties would hardly ever be tried.
const mutation_count = 4

pub type Scout {
  pub readonly origin: Origin,
  free: List<Symbol> = [],    // The symbols that aren't pinned.
  used: List<Symbol> = [],    // Those of them that the writing has.
  parent: Candidate? = none,  // The best of this line so far.
  child_count: Size = 0,
}
  claim if @parent is some(parent) { @origin.allows(parent.layout) }

pub fn Scout.new(origin: Origin) -> Scout {
  var scout = Scout { origin }
  for symbol, is_pinned in origin.pins {
    if not is_pinned { scout.free.push(Symbol(symbol)) }
  }

  scout.used = scout.free.filter(symbol => origin.use_counts[symbol] > 0)
  scout
}

pub fn Scout.next_child(edit self, writing: Writing, edit rng: Rng) -> Candidate {
  claim @origin.allows(result.layout) and @origin == old @origin

  if @child_count % line_length == 0 { @parent = none }
  @child_count += 1
  layout = @mutated(@parent?.layout else @origin.layout, edit rng)
  child = Candidate { layout, score: score(layout, writing) }
  is_worse = @parent is some(parent) and child.score > parent.score
  if not is_worse { @parent = child }
  child
}

fn Scout.mutated(self, parent: Layout, edit rng: Rng) -> Layout {
  claim @origin.allows(result) or result == parent

  var lightest = parent, least_effort = Int.max_value()
  for _ in 0..mutation_count {
    (some(a), some(b)) = (rng.choice(@used), rng.choice(@free)) else break
    var layout = parent
    layout.exchange(layout.strokes[a], layout.strokes[b])
    @origin.restrain(edit layout, edit rng)
    effort = total_effort(layout, @origin.use_counts)
    if effort < least_effort and layout != parent { (lightest, least_effort) = (layout, effort) }
  }

  lightest
}

fn total_effort(layout: Layout, use_counts: [Size]) -> Int {
  var total = 0
  for symbol, count in use_counts { total += count * comfort.effort(layout.strokes[symbol]) }
  total
}
