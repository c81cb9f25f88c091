// Works out two children at once with vector instructions, one in each half of a row. It gives
// only their strokes, which is enough to score them.
import ./alphabet
import ./keyboard { Finger, Stroke, finger_of, stroke_count }
import ./layout { Layout, Strokes }
import ./variation { Variation }

const width = 2 * stroke_count
type Row = [u8; width]

pub data Twin { mother: read Layout, father: read Layout, change: Variation }

// Returns `twin.change.child(twin.mother, twin.father).strokes` for each twin.
pub inline fn strokes_of(left: Twin, right: Twin) -> (Strokes, Strokes) {
  mother = positions(k => left.mother.strokes[k], k => right.mother.strokes[k])
  father = positions(k => left.father.strokes[k], k => right.father.strokes[k])
  father_symbols = positions(k => left.father.symbols[k], k => right.father.symbols[k])
  inherited = halves(k => is_inherited(left.change, k), k => is_inherited(right.change, k))

  // A character that's displaced moves to where the mother had the one that took its stroke.
  var moves = [u8(0); width]
  for k in 0..width {
    vacated = mother[father_symbols[k] % width]
    moves[k] = if inherited[k] != 0 { vacated } else { u8(k) }
  }

  // It may be displaced from there too, up to 16 times in all. Each pass doubles the moves.
  for _ in 0..4 {
    so_far = moves
    for k in 0..width { moves[k] = so_far[so_far[k] % width] }
  }

  (one, other) = (left.change.mutation, right.change.mutation)
  bits = halves(_ => one.part.bits, _ => other.part.bits)
  a = halves(_ => one.a, _ => other.a)
  b = halves(_ => one.b, _ => other.b)
  var both = [u8(0); width]
  for k in 0..width {
    moved = moves[mother[k] % width]
    stroke = if inherited[father[k] % width] != 0 { father[k] } else { moved }
    is_exchanged = (((stroke ^ a[k]) & bits[k]) == 0) | (((stroke ^ b[k]) & bits[k]) == 0)
    both[k] = if is_exchanged { stroke ^ ((a[k] ^ b[k]) & bits[k]) } else { stroke }
  }

  (strokes_at(both, 0), strokes_at(both, stroke_count))
}

type Lane = Int where 0 <= it < stroke_count

inline fn halves(left: fn(Lane) -> u8, right: fn(Lane) -> u8) -> Row {
  var low = [u8(0); stroke_count], high = [u8(0); stroke_count], row = [u8(0); width]
  for k in 0..stroke_count { low[k] = left(k) }
  for k in 0..stroke_count { high[k] = right(k) }
  for k in 0..width {
    row[k] = if k < stroke_count { low[k % stroke_count] } else { high[k % stroke_count] }
  }

  row
}

// Makes each twin's strokes or symbols into positions in its own half of a row.
inline fn positions(left: fn(Lane) -> u8, right: fn(Lane) -> u8) -> Row {
  var row = halves(left, right)
  for k in 0..width { row[k] |= u8(k & stroke_count) }
  row
}

inline fn strokes_at(row: Row, start: Size) -> Strokes {
  require start <= stroke_count

  var strokes = [Stroke(0); alphabet.size]
  for k in 0..alphabet.size { strokes[k] = Stroke(row[start + k] % stroke_count) }
  strokes
}

inline fn is_inherited(change: Variation, stroke: Lane) -> u8 {
  columns[Int(change.fingers[0])][Int(change.fingers[1])][stroke]
}

// For any two fingers, this has 1 at their strokes and 0 at the rest.
const columns = mark_columns()

fn mark_columns() -> [[[u8; stroke_count]; 4]; 4] {
  var marks = [[[u8(0); stroke_count]; 4]; 4]
  for stroke in 0..stroke_count {
    finger = Int(finger_of(Stroke(stroke)))
    for other in 0..Finger.all.size {
      marks[finger][other][stroke] = 1
      marks[other][finger][stroke] = 1
    }
  }

  marks
}
