// What each vector holds for one twin, in the half that begins at `start`.
part of twins

type Half = Int where it == 0 or it == stroke_count

spec fn Twin.crossing(self) -> Crossing {
  Crossing { mother: @mother, father: @father, fingers: @change.fingers }
}

spec fn has_positions(vector: TwinVector, start: Half, values: Strokes) -> Bool {
  every k in 0..stroke_count { vector[start + k] == start + values[k] }
}

spec fn has_inherited(twin: Twin, start: Half, vector: TwinVector) -> Bool {
  every k in 0..stroke_count {
    (vector[start + k] != 0) == twin.crossing().inherits(Stroke(k))
  }
}

spec fn has_destinations(twin: Twin, start: Half, vector: TwinVector, count: Int) -> Bool {
  every k in 0..stroke_count {
    vector[start + k] == start + twin.crossing().displaced(Stroke(k), count)
  }
}

proof fn displaced_once(
  twin: Twin,
  start: Half,
  mother: TwinVector,
  father_symbols: TwinVector,
  inherited: TwinVector,
  destinations: TwinVector,
) {
  require has_positions(mother, start, twin.mother.strokes)
  require every k in 0..stroke_count {
    father_symbols[start + k] == start + twin.father.symbols[k]
  },
    has_inherited(twin, start, inherited)
  require every k in 0..width {
    destinations[k] == if inherited[k] != 0 { mother[father_symbols[k] % width] } else { k }
  }

  claim has_destinations(twin, start, destinations, 1)
}

proof fn displaced_twice_as_often(
  twin: Twin,
  start: Half,
  before: TwinVector,
  after: TwinVector,
  count: Int,
) {
  require count >= 0, has_destinations(twin, start, before, count)
  require every k in 0..width { after[k] == before[before[k] % width] }
  claim has_destinations(twin, start, after, 2 * count)

  prove every k in 0..stroke_count {
    after[start + k] == start + twin.crossing().displaced(Stroke(k), 2 * count)
  } by {
    variation.displacements_add_up(twin.crossing(), Stroke(k), count, count)
  }
}

proof fn mutated_is_moved(mutation: Mutation, start: Half, stroke: Stroke) {
  claim mutated(u8(start + stroke), mutation.part.bits, mutation.a, mutation.b) % stroke_count
    == mutation.moved(stroke)
}

proof fn one_lane(
  twin: Twin,
  start: Half,
  inherited: TwinVector,
  destinations: TwinVector,
  symbol: Symbol,
) {
  require has_inherited(twin, start, inherited),
    has_destinations(twin, start, destinations, variation.max_displacements)

  spec mother = u8(start + twin.mother.strokes[symbol])
  spec father = u8(start + twin.father.strokes[symbol])
  spec position = crossed(mother, father, inherited, destinations)
  spec mutation = twin.change.mutation
  claim mutated(position, mutation.part.bits, mutation.a, mutation.b) % stroke_count
    == twin.change.stroke_of(twin.mother, twin.father, symbol)

  mutated_is_moved(mutation, start, twin.crossing().stroke_of(symbol))
}
