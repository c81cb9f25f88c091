// The keyboard: four rows of four keys, worked by one hand with a finger for each column. Each key
// types one character when it's tapped, and another when it's held.

pub type Finger = index | middle | ring | little
pub type Row = top | home | lower | bottom
pub type Press = tap | hold

pub const stroke_count = 32

// One way to press one key. Strokes are numbered by row, then by finger, then by press.
pub type Stroke = u8 where it < stroke_count

pub fn stroke_at(row: Row, finger: Finger, press: Press) -> Stroke {
  claim row_of(result) == row and finger_of(result) == finger and press_of(result) == press

  Stroke(8 * Int(row) + 2 * Int(finger) + Int(press))
}

pub fn row_of(stroke: Stroke) -> Row { Row.all[stroke / 8] }
pub fn finger_of(stroke: Stroke) -> Finger { Finger.all[stroke / 2 % 4] }
pub fn press_of(stroke: Stroke) -> Press { Press.all[stroke % 2] }

// No two strokes are the same press of the same key.
claim every stroke: Stroke {
  stroke_at(row_of(stroke), finger_of(stroke), press_of(stroke)) == stroke
}

expect stroke_at(:top, :index, :tap) == 0
expect stroke_at(:home, :ring, :hold) == 13
