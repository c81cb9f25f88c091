// The ways to get a new layout. Each is a series of exchanges, so no character can be lost.
part proofs/variation

import random { Rng }
import ./alphabet
import ./alphabet { Symbol }
import ./keyboard {
  Finger, Press, Row, Stroke, finger_of, press_of, row_of, stroke_at, stroke_count,
}
import ./layout { Layout }

pub fn shuffled(edit rng: Rng) -> Layout {
  var layout = Layout.alphabetical()
  for i in 1..stroke_count { layout.exchange(Stroke(i), Stroke(rng.below(i + 1))) }
  layout
}

// What a mutation exchanges two of. `bits` are the bits of a stroke that say which one it's in.
pub table Part | bits: Stroke {
  character    | 0b11_11_1
  key          | 0b11_11_0
  row          | 0b11_00_0
  column       | 0b00_11_0
}

// It's usually two characters, and now and then two keys, two columns or two rows.
const part_odds = {
  var odds = [Part.character; 20]
  odds[..6].copy_from([:column, :row, :key, :key, :key, :key])
  odds
}

// Exchanges the part that has stroke a with the one that has b.
pub data Mutation { part: Part, a: Stroke, b: Stroke }

// How a child differs from its mother. It takes one or two of its father's columns, and mutates.
pub data Variation { fingers: [Finger; 2], mutation: Mutation }

// A variation is decided by a random number below each of these.
pub const roll_count = 5

pub const roll_bounds: [Size; roll_count] = [
  Finger.all.size,
  Finger.all.size,
  stroke_count,
  stroke_count - 1,
  part_odds.size,
]

// `roll(i)` is the number that's below `roll_bounds[i]`.
pub inline fn Variation.of(roll: fn(Size) -> Size) -> Variation {
  fingers = [Finger.all[roll(0)], Finger.all[roll(1)]]
  a = Stroke(roll(2))
  b = Stroke((a + 1 + roll(3)) % stroke_count)
  Variation { fingers, mutation: Mutation { part: part_odds[roll(4)], a, b } }
}

// Where one character ends up in the child, without making the rest of it.
pub spec fn Variation.stroke_of(self, mother: Layout, father: Layout, symbol: Symbol) -> Stroke {
  @mutation.moved(Crossing { mother, father, fingers: @fingers }.stroke_of(symbol))
}

pub spec data Crossing { mother: Layout, father: Layout, fingers: List<Finger> }

pub spec fn Crossing.inherits(self, stroke: Stroke) -> Bool { @fingers.has(finger_of(stroke)) }

// Two columns have this many strokes, so no character is displaced more often.
pub const max_displacements = 16

pub spec fn Crossing.stroke_of(self, symbol: Symbol) -> Stroke {
  if @inherits(@father.strokes[symbol]) { return @father.strokes[symbol] }
  @displaced(@mother.strokes[symbol], max_displacements)
}

// Where a character that starts on this stroke is after so many chances to be displaced.
pub spec fn Crossing.displaced(self, start: Stroke, chances: Int) -> Stroke {
  if chances <= 0 { return start }
  stroke = @displaced(start, chances - 1)
  if @inherits(stroke) { @mother.strokes[@father.symbols[stroke]] } else { stroke }
}

// Where a mutation takes the character that's on this stroke.
pub spec fn Mutation.moved(self, stroke: Stroke) -> Stroke {
  opaque
  bits = @part.bits
  if (stroke & bits) == (@a & bits) { return Stroke((stroke & ~bits) | (@b & bits)) }
  if (stroke & bits) == (@b & bits) { return Stroke((stroke & ~bits) | (@a & bits)) }
  stroke
}

pub fn Variation.child(self, mother: Layout, father: Layout) -> Layout {
  claim every symbol: Symbol { result.strokes[symbol] == @stroke_of(mother, father, symbol) }

  var child = inherit(mother, father, @fingers)
  mutate(edit child, @mutation)
  child
}

// Whatever the father's characters displace goes to the strokes that they had in the mother.
fn inherit(mother: Layout, father: Layout, fingers: [Finger]) -> Layout {
  spec crossing = Crossing { mother, father, fingers }
  claim if fingers.size == 2 {
    every symbol: Symbol { result.strokes[symbol] == crossing.stroke_of(symbol) }
  }

  var child = mother
  spec var displacements = range_list(0, alphabet.size).map(_ => 0)
  for stroke, symbol in father.symbols {
    invariant is_crossed_up_to(crossing, stroke, child, displacements)

    if fingers.has(finger_of(Stroke(stroke))) {
      spec before = child
      child.exchange(Stroke(stroke), child.strokes[symbol])
      proof one_more_stroke(crossing, Stroke(stroke), before, child, displacements)
      spec displacements = handed_on(displacements, symbol, before.symbols[stroke])
    }
  }

  prove every symbol: Symbol {
    if fingers.size == 2 { child.strokes[symbol] == crossing.stroke_of(symbol) }
  } by {
    enough_displacements(crossing, child, displacements, symbol)
  }

  child
}

fn mutate(edit layout: Layout, mutation: Mutation) {
  claim every symbol: Symbol {
    layout.strokes[symbol] == mutation.moved((old layout).strokes[symbol])
  } by {
    moved_by_parts(mutation, (old layout).strokes[symbol], layout.strokes[symbol])
  }

  (a, b) = (mutation.a, mutation.b)
  match mutation.part {
    :column => for done, row in Row.all {
      invariant every symbol: Symbol {
        swaps_columns(a, b, done, (old layout).strokes[symbol], layout.strokes[symbol])
      }

      exchange_keys(edit layout, (row, finger_of(a)), (row, finger_of(b)))
    }
    :row => for done, finger in Finger.all {
      invariant every symbol: Symbol {
        swaps_rows(a, b, done, (old layout).strokes[symbol], layout.strokes[symbol])
      }

      exchange_keys(edit layout, (row_of(a), finger), (row_of(b), finger))
    }
    :key => exchange_keys(edit layout, (row_of(a), finger_of(a)), (row_of(b), finger_of(b)))
    :character => layout.exchange(a, b)
  }
}

fn exchange_keys(edit layout: Layout, a: (Row, Finger), b: (Row, Finger)) {
  claim every symbol: Symbol {
    swaps_keys(a, b, Press.all.size, (old layout).strokes[symbol], layout.strokes[symbol])
  }

  for done, press in Press.all {
    invariant every symbol: Symbol {
      swaps_keys(a, b, done, (old layout).strokes[symbol], layout.strokes[symbol])
    }

    layout.exchange(stroke_at(a.0, a.1, press), stroke_at(b.0, b.1, press))
  }
}
