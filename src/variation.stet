// The ways to get a new layout. Each is a series of exchanges, so no character can be lost.
import random { Rng }
import ./keyboard { Finger, Press, Row, Stroke, finger_of, row_of, stroke_at, stroke_count }
import ./layout { Layout }

pub fn shuffled(edit rng: Rng) -> Layout {
  var layout = Layout.alphabetical()
  for i in 1..stroke_count { layout.exchange(Stroke(i), Stroke(rng.below(i + 1))) }
  layout
}

// What a mutation exchanges two of. `bits` are the bits of a stroke that say which one it's in.
pub table Part | bits: Stroke {
  character    | 0b11_11_1
  key          | 0b11_11_0
  row          | 0b11_00_0
  column       | 0b00_11_0
}

// It's usually two characters, and now and then two keys, two columns or two rows.
const part_odds = {
  var odds = [Part.character; 20]
  odds[..6].copy_from([:column, :row, :key, :key, :key, :key])
  odds
}

// Exchanges the part that has stroke a with the one that has b.
pub data Mutation { part: Part, a: Stroke, b: Stroke }

// How a child differs from its mother. It takes one or two of its father's columns, and mutates.
pub data Variation { fingers: [Finger; 2], mutation: Mutation }

// A variation is decided by a random number below each of these.
pub const roll_count = 5

pub const roll_bounds: [Size; roll_count] = [
  Finger.all.size,
  Finger.all.size,
  stroke_count,
  stroke_count - 1,
  part_odds.size,
]

// `roll(i)` is the number that's below `roll_bounds[i]`.
pub inline fn Variation.of(roll: fn(Size) -> Size) -> Variation {
  fingers = [Finger.all[roll(0)], Finger.all[roll(1)]]
  a = Stroke(roll(2))
  b = Stroke((a + 1 + roll(3)) % stroke_count)
  Variation { fingers, mutation: Mutation { part: part_odds[roll(4)], a, b } }
}

pub fn Variation.child(self, mother: Layout, father: Layout) -> Layout {
  var child = inherit(mother, father, @fingers)
  mutate(edit child, @mutation)
  child
}

// Whatever the father's characters displace moves to the strokes that they had in the mother.
fn inherit(mother: Layout, father: Layout, fingers: [Finger]) -> Layout {
  var child = mother
  for stroke, symbol in father.symbols {
    if fingers.has(finger_of(Stroke(stroke))) {
      child.exchange(Stroke(stroke), child.strokes[symbol])
    }
  }

  child
}

fn mutate(edit layout: Layout, mutation: Mutation) {
  (a, b) = (mutation.a, mutation.b)
  match mutation.part {
    :column => for row in Row.all {
      exchange_keys(edit layout, (row, finger_of(a)), (row, finger_of(b)))
    }
    :row => for finger in Finger.all {
      exchange_keys(edit layout, (row_of(a), finger), (row_of(b), finger))
    }
    :key => exchange_keys(edit layout, (row_of(a), finger_of(a)), (row_of(b), finger_of(b)))
    :character => layout.exchange(a, b)
  }
}

fn exchange_keys(edit layout: Layout, a: (Row, Finger), b: (Row, Finger)) {
  for press in Press.all {
    layout.exchange(stroke_at(a.0, a.1, press), stroke_at(b.0, b.1, press))
  }
}
