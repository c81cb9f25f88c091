// The ways to get a new layout. Each is a series of exchanges, so no character can be lost.
import random { Rng }
import ./keyboard { Finger, Press, Row, Stroke, finger_of, row_of, stroke_at, stroke_count }
import ./layout { Layout }

pub fn shuffled(edit rng: Rng) -> Layout {
  var layout = Layout.alphabetical()
  for i in 1..stroke_count { layout.exchange(Stroke(i), Stroke(rng.below(i + 1))) }
  layout
}

// The child is its mother, with one or two of its father's columns.
pub fn cross(mother: Layout, father: Layout, edit rng: Rng) -> Layout {
  fingers = [any_finger(edit rng), any_finger(edit rng)]
  inherit(mother, father, fingers)
}

// Whatever the father's characters displace moves to the strokes that they had in the mother.
fn inherit(mother: Layout, father: Layout, fingers: [Finger]) -> Layout {
  var child = mother
  for stroke, symbol in father.symbols {
    if fingers.has(finger_of(Stroke(stroke))) {
      child.exchange(Stroke(stroke), child.strokes[symbol])
    }
  }

  child
}

// Exchanges two characters, or now and then two keys, two columns or two rows.
pub fn mutate(edit layout: Layout, edit rng: Rng) {
  a = Stroke(rng.below(stroke_count))
  b = Stroke((a + rng.between(1, stroke_count - 1)) % stroke_count)
  match rng.below(20) {
    0 => for row in Row.all {
      exchange_keys(edit layout, (row, finger_of(a)), (row, finger_of(b)))
    }
    1 => for finger in Finger.all {
      exchange_keys(edit layout, (row_of(a), finger), (row_of(b), finger))
    }
    2..=5 => exchange_keys(edit layout, (row_of(a), finger_of(a)), (row_of(b), finger_of(b)))
    else => layout.exchange(a, b)
  }
}

fn exchange_keys(edit layout: Layout, a: (Row, Finger), b: (Row, Finger)) {
  for press in Press.all {
    layout.exchange(stroke_at(a.0, a.1, press), stroke_at(b.0, b.1, press))
  }
}

fn any_finger(edit rng: Rng) -> Finger { Finger.all[rng.below(Finger.all.size)] }
