// Why a series of exchanges leaves each character where `Variation.stroke_of` says.
part of variation

pub proof fn displacements_add_up(crossing: Crossing, start: Stroke, first: Int, more: Int) {
  require first >= 0, more >= 0
  claim crossing.displaced(crossing.displaced(start, first), more)
    == crossing.displaced(start, first + more)

  if more > 0 { displacements_add_up(crossing, start, first, more - 1) }
}

proof fn a_free_stroke_is_kept(crossing: Crossing, stroke: Stroke, chances: Int) {
  require not crossing.inherits(stroke)
  claim crossing.displaced(stroke, chances) == stroke
}

spec fn inherited_count(fingers: [Finger], end: Int) -> Int {
  if not (0 < end <= stroke_count) { return 0 }
  inherited_count(fingers, end - 1) + Int(fingers.has(finger_of(Stroke(end - 1))))
}

// The inherited strokes before `end` have the father's characters. Each other character has had
// its number of `displacements`, and each of those strokes accounts for at most one in all.
spec fn is_crossed_up_to(
  crossing: Crossing,
  end: Int,
  child: Layout,
  displacements: [Int],
) -> Bool {
  displacements.size == alphabet.size
    and displacements.sum() <= inherited_count(crossing.fingers, end)
    and (every count in displacements { count >= 0 })
    and every symbol in 0..alphabet.size {
      home = crossing.father.strokes[symbol]
      child.strokes[symbol]
        == if home < end and crossing.inherits(home) {
          home
        } else {
          crossing.displaced(crossing.mother.strokes[symbol], displacements[symbol])
        }
    }
}

// A character is displaced once, and then as often as the one which took its stroke had been.
spec fn handed_on(displacements: [Int], from: Symbol, to: Symbol) -> List<Int> {
  require displacements.size == alphabet.size

  displacements.with_item_at(to, displacements[to] + 1 + displacements[from]).with_item_at(from, 0)
}

proof fn one_more_stroke(
  crossing: Crossing,
  stroke: Stroke,
  before: Layout,
  after: Layout,
  displacements: [Int],
) {
  spec arriving = crossing.father.symbols[stroke]
  spec leaving = before.symbols[stroke]

  require crossing.inherits(stroke), is_crossed_up_to(crossing, stroke, before, displacements)
  require after.strokes[arriving] == stroke, after.strokes[leaving] == before.strokes[arriving]
  require every other in 0..alphabet.size {
    other == arriving or other == leaving or after.strokes[other] == before.strokes[other]
  }

  claim is_crossed_up_to(crossing, stroke + 1, after, handed_on(displacements, arriving, leaving))

  start = crossing.mother.strokes[leaving]
  displacements_add_up(crossing, start, displacements[leaving] + 1, displacements[arriving])
}

proof fn two_columns(fingers: [Finger], end: Int) {
  require fingers.size == 2, 0 <= end <= stroke_count
  claim inherited_count(fingers, end) <= in_column(fingers[0], end) + in_column(fingers[1], end)

  if end > 0 { two_columns(fingers, end - 1) }
}

// How many of the strokes before `end` are this finger's.
spec fn in_column(finger: Finger, end: Int) -> Int {
  end / 8 * 2 + min(max(end % 8 - 2 * Int(finger), 0), 2)
}

proof fn enough_displacements(
  crossing: Crossing,
  child: Layout,
  displacements: [Int],
  symbol: Symbol,
) {
  require crossing.fingers.size == 2, is_crossed_up_to(crossing, stroke_count, child, displacements)
  claim child.strokes[symbol] == crossing.stroke_of(symbol)

  if not crossing.inherits(crossing.father.strokes[symbol]) {
    two_columns(crossing.fingers, stroke_count)
    stroke = child.strokes[symbol]
    prove if crossing.inherits(stroke) { child.strokes[crossing.father.symbols[stroke]] == stroke }
    displacements_add_up(
      crossing,
      crossing.mother.strokes[symbol],
      displacements[symbol],
      max_displacements - displacements[symbol],
    )
    a_free_stroke_is_kept(crossing, stroke, max_displacements - displacements[symbol])
  }
}

spec fn swapped<T: Exact + Equal>(value: T, a: T, b: T) -> T {
  if value == a { b } else if value == b { a } else { value }
}

spec fn key_of(stroke: Stroke) -> (Row, Finger) { (row_of(stroke), finger_of(stroke)) }

// These three say whether a character goes from one stroke to another, after `done` of the
// exchanges.
spec fn swaps_keys(
  a: (Row, Finger),
  b: (Row, Finger),
  done: Int,
  from: Stroke,
  to: Stroke,
) -> Bool {
  if Int(press_of(from)) >= done { return to == from }
  press_of(to) == press_of(from) and key_of(to) == swapped(key_of(from), a, b)
}

spec fn swaps_columns(a: Stroke, b: Stroke, done: Int, from: Stroke, to: Stroke) -> Bool {
  finger = if Int(row_of(from)) < done {
    swapped(finger_of(from), finger_of(a), finger_of(b))
  } else {
    finger_of(from)
  }

  press_of(to) == press_of(from) and row_of(to) == row_of(from) and finger_of(to) == finger
}

spec fn swaps_rows(a: Stroke, b: Stroke, done: Int, from: Stroke, to: Stroke) -> Bool {
  row = if Int(finger_of(from)) < done {
    swapped(row_of(from), row_of(a), row_of(b))
  } else {
    row_of(from)
  }

  press_of(to) == press_of(from) and finger_of(to) == finger_of(from) and row_of(to) == row
}

proof fn parts_are_bits(stroke: Stroke) {
  claim Int(row_of(stroke)) == stroke >> 3
    and Int(finger_of(stroke)) == (stroke >> 1) & 3
    and Int(press_of(stroke)) == stroke & 1
}

proof fn moved_by_parts(mutation: Mutation, from: Stroke, to: Stroke) {
  spec a = mutation.a
  spec b = mutation.b
  spec is_moved = match mutation.part {
    :column => swaps_columns(a, b, Row.all.size, from, to)
    :row => swaps_rows(a, b, Finger.all.size, from, to)
    :key => swaps_keys(key_of(a), key_of(b), Press.all.size, from, to)
    :character => to == swapped(from, a, b)
  }

  claim if is_moved { to == mutation.moved(from) }

  parts_are_bits(a)
  parts_are_bits(b)
}
