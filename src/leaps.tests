fn stepped(take rng: Rng, draws: Size) -> Rng {
  for _ in 0..draws { _ = rng.next() }
  rng
}

test "each lane gives the numbers that the generator would" (seed: u64, starts: [u16; lane_count]) {
  rng = random.new(seed)
  var draws = [Size(0); lane_count]
  for lane, start in starts { draws[lane] = start }
  var lanes = Lanes(rng, draws), plain = draws.map(count => stepped(rng, count))
  for n in [1, 4, 20, 31, 32, 1000] {
    numbers = lanes.below(u32(n))
    if not lanes.is_exact() { return }
    for lane, number in numbers { expect number == plain[lane].below(n) }
  }
}

test "a lane is nearly always exact, and says when it isn't" {
  // With a large bound, the lower half of a draw often carries.
  var rng = random.new(1), doubtful = 0
  for _ in 0..1000 {
    var lanes = Lanes(rng, [0; lane_count])
    (number, plain) = (lanes.below(400_000_000)[0], rng.below(400_000_000))
    if lanes.is_exact() { expect number == plain } else { doubtful += 1 }
  }

  expect 50 < doubtful < 150
}

test "a draw that the generator turns down is doubted" {
  // This state's first draw is 0.
  var lanes =
    Lanes(Rng.from_stand_in((1, 0, 2, 3)) else panic("it isn't all zeros"), [0; lane_count])
  _ = lanes.below(31)
  expect not lanes.is_exact()
}

test "a skip is that many draws" {
  draws = each(0, 1, 255, 256, 257, 65_535, 65_536, 200_000)
  var rng = random.new(1)
  skip(edit rng, draws)
  expect rng.stand_in() == stepped(random.new(1), draws).stand_in()
}

test "a long skip is the same in two parts" (seed: u64, first: u64, second: u64) {
  (a, b) = (Size(first >> 9), Size(second >> 9))
  var whole = random.new(seed), parts = random.new(seed)
  skip(edit whole, a + b)
  skip(edit parts, a)
  skip(edit parts, b)
  expect whole.stand_in() == parts.stand_in()
}
