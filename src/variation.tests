test "a child has its father's columns, and its mother's strokes where they're still free" (
  seed: u32,
  fingers: List<Finger>,
) {
  var rng = random.new(seed)
  (mother, father) = (shuffled(edit rng), shuffled(edit rng))
  child = inherit(mother, father, fingers)
  for stroke, symbol in mother.symbols {
    if fingers.has(finger_of(Stroke(stroke))) {
      expect child.symbols[stroke] == father.symbols[stroke]
    } else if not fingers.has(finger_of(father.strokes[symbol])) {
      expect child.symbols[stroke] == symbol
    }
  }
}

test "a layout crossed with itself is unchanged" (seed: u32, fingers: [Finger; 2]) {
  var rng = random.new(seed)
  parent = shuffled(edit rng)
  expect inherit(parent, parent, fingers) == parent
}

test "a mutation moves two characters, two keys or two lines of keys, and seldom nothing" {
  var rng = random.new(1), by_moved = Map<Int, Int>()
  for _ in 0..1000 {
    var layout = Layout.alphabetical()
    mutate(edit layout, Variation.of(i => rng.below(roll_bounds[i])).mutation)
    var moved = 0
    for stroke, symbol in layout.symbols { moved += Int(symbol != stroke) }
    by_moved.increment(moved)
  }

  expect by_moved.keys().sorted() == [0, 2, 4, 16]
  expect by_moved[0] < 50
}
