// Works out two children at once with vector instructions, one in each half of a vector. It gives
// only their strokes, which is enough to score them.
part proofs/twins

import ./alphabet
import ./alphabet { Symbol }
import ./keyboard { Finger, Stroke, finger_of, stroke_count }
import ./layout { Layout, Strokes }
import ./variation
import ./variation { Crossing, Mutation, Variation }

const width = 2 * stroke_count
type TwinVector = [u8; width]

pub data Twin { mother: read Layout, father: read Layout, change: Variation }

// Whether these are the strokes that `Variation.child` gives it.
pub spec fn Twin.has_strokes(self, strokes: Strokes) -> Bool {
  every symbol: Symbol {
    strokes[symbol] == @change.stroke_of(@mother, @father, symbol)
  }
}

pub inline fn strokes_of(left: Twin, right: Twin) -> (Strokes, Strokes) {
  claim left.has_strokes(result.0) and right.has_strokes(result.1)

  mother = positions(k => left.mother.strokes[k], k => right.mother.strokes[k])
  father = positions(k => left.father.strokes[k], k => right.father.strokes[k])
  father_symbols = positions(k => left.father.symbols[k], k => right.father.symbols[k])
  inherited = halves(k => is_inherited(left.change, k), k => is_inherited(right.change, k))

  // Each half of these vectors has its own twin's parent.
  prove has_positions(mother, 0, left.mother.strokes)
    and has_positions(mother, stroke_count, right.mother.strokes)
  prove has_positions(father, 0, left.father.strokes)
    and has_positions(father, stroke_count, right.father.strokes)

  // A character that's displaced goes to where the mother had the one that took its stroke.
  var destinations = [u8(0); width]
  for k in 0..width {
    vacated = mother[father_symbols[k] % width]
    destinations[k] = if inherited[k] != 0 { vacated } else { u8(k) }
  }

  // Each half now says where one displacement takes a character.
  proof {
    displaced_once(left, 0, mother, father_symbols, inherited, destinations)
    displaced_once(right, stroke_count, mother, father_symbols, inherited, destinations)
  }

  // It may be displaced from there too, up to 16 times in all. Each pass doubles the count.
  for pass in 0..4 {
    // Each lane has where a character that starts there is after this many displacements.
    invariant has_destinations(left, 0, destinations, 1 << pass)
      and has_destinations(right, stroke_count, destinations, 1 << pass)

    so_far = destinations
    for k in 0..width { destinations[k] = so_far[so_far[k] % width] }
    proof {
      displaced_twice_as_often(left, 0, so_far, destinations, 1 << pass)
      displaced_twice_as_often(right, stroke_count, so_far, destinations, 1 << pass)
    }
  }

  (one, other) = (left.change.mutation, right.change.mutation)
  bits = halves(_ => one.part.bits, _ => other.part.bits)
  a = halves(_ => one.a, _ => other.a)
  b = halves(_ => one.b, _ => other.b)
  var both = [u8(0); width]
  for k in 0..width {
    invariant every j in 0..k {
      both[j]
        == mutated(crossed(mother[j], father[j], inherited, destinations), bits[j], a[j], b[j])
    }

    both[k] = mutated(crossed(mother[k], father[k], inherited, destinations), bits[k], a[k], b[k])
  }

  prove every symbol: Symbol {
    both[symbol] % stroke_count == left.change.stroke_of(left.mother, left.father, symbol)
  } by {
    one_lane(left, 0, inherited, destinations, symbol)
  }

  prove every symbol: Symbol {
    both[stroke_count + symbol] % stroke_count
      == right.change.stroke_of(right.mother, right.father, symbol)
  } by {
    one_lane(right, stroke_count, inherited, destinations, symbol)
  }

  (strokes_at(both, 0), strokes_at(both, stroke_count))
}

// A character's position in the child, given its position in each parent.
inline fn crossed(mother: u8, father: u8, inherited: TwinVector, destinations: TwinVector) -> u8 {
  destination = destinations[mother % width]
  if inherited[father % width] != 0 { father } else { destination }
}

inline fn mutated(position: u8, bits: u8, a: u8, b: u8) -> u8 {
  is_exchanged = (((position ^ a) & bits) == 0) | (((position ^ b) & bits) == 0)
  if is_exchanged { position ^ ((a ^ b) & bits) } else { position }
}

type Lane = Int where 0 <= it < stroke_count

inline fn halves(left: fn(Lane) -> u8, right: fn(Lane) -> u8) -> TwinVector {
  claim every k in 0..stroke_count {
    result[k] == left(k) and result[stroke_count + k] == right(k)
  }

  var low = [u8(0); stroke_count], high = [u8(0); stroke_count], vector = [u8(0); width]
  for k in 0..stroke_count { low[k] = left(k) }
  for k in 0..stroke_count { high[k] = right(k) }
  for k in 0..width {
    vector[k] = if k < stroke_count { low[k % stroke_count] } else { high[k % stroke_count] }
  }

  vector
}

// Makes each twin's strokes or symbols into positions in its own half of a vector.
inline fn positions(left: fn(Lane) -> u8, right: fn(Lane) -> u8) -> TwinVector {
  claim every k in 0..stroke_count {
    result[k] == left(k) and result[stroke_count + k] == right(k) | stroke_count
  }

  var vector = halves(left, right)
  for k in 0..width { vector[k] |= u8(k & stroke_count) }
  vector
}

inline fn strokes_at(vector: TwinVector, start: Size) -> Strokes {
  require start <= stroke_count
  claim every k in 0..alphabet.size { result[k] == vector[start + k] % stroke_count }

  var strokes = [Stroke(0); alphabet.size]
  for k in 0..alphabet.size { strokes[k] = Stroke(vector[start + k] % stroke_count) }
  strokes
}

inline fn is_inherited(change: Variation, stroke: Lane) -> u8 {
  claim (result != 0) == change.fingers.has(finger_of(Stroke(stroke)))

  columns[Int(change.fingers[0])][Int(change.fingers[1])][stroke]
}

// For any two fingers, this has 1 at their strokes and 0 at the rest.
const columns = mark_columns()

fn mark_columns() -> [[[u8; stroke_count]; 4]; 4] {
  var marks = [[[u8(0); stroke_count]; 4]; 4]
  for stroke in 0..stroke_count {
    finger = Int(finger_of(Stroke(stroke)))
    for other in 0..Finger.all.size {
      marks[finger][other][stroke] = 1
      marks[other][finger][stroke] = 1
    }
  }

  marks
}
