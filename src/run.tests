import ./comfort
import ./origin { Origin }
import ./variation
import ./writing { Writing }

const pangram = "The quick brown fox jumps over the lazy dog."

type FewLayouts = Size where 2 <= it <= 5
type FewGenerations = Size where it <= 4
type Steps = List<FewGenerations> where it.size <= 4

fn generation_0(text: Str, size: FewLayouts, origin: Origin?, edit rng: Rng) -> Population {
  match origin {
    some(limits) => Population.from_origin(Writing(text), size, limits)
    none => Population(Writing(text), size, edit rng)
  }
}

fn some_origin(text: Str, edit rng: Rng) -> Origin {
  layout = variation.shuffled(edit rng)
  var origin = Origin { layout, use_counts: Writing(text).counts, max_moves: 4 }
  origin.pins[rng.below(origin.pins.size)] = true
  origin
}

// The plain run goes a generation at a time, and makes each fresh start from nothing. With "a",
// different layouts often tie.
test "a run agrees with a plain one, wherever it pauses" (
  seed: u32,
  size: FewLayouts,
  steps: Steps,
  has_origin: Bool,
) {
  text = each("a", pangram)
  interval: RestartInterval? = each(none, 1, 2, 3, Int.max_value())
  var rng = random.new(seed)
  origin = if has_origin { some_origin(text, edit rng) } else { none }
  first_size = if has_origin { 1 } else { size }
  var plain = generation_0(text, size, origin, edit rng), plain_rng = copy rng
  var run = Run(plain, interval)
  var bests: List<Candidate> = [plain.best()], age = 0, restart_count = 0, tried_count = first_size
  for step in steps {
    run.advance_by(step, edit rng)
    for _ in 0..step {
      if age == interval {
        plain = generation_0(text, size, origin, edit plain_rng)
        bests.push(plain.best())
        (age, restart_count, tried_count) = (0, restart_count + 1, tried_count + first_size)
      }

      plain.advance(edit plain_rng)
      bests.push(plain.best())
      (age, tried_count) = (age + 1, tried_count + size)
    }

    expect run.population.best() == plain.best()
    expect run.best == bests.min_by(best => best.score)
    expect run.best.score == comfort.plain_score(run.best.layout, plain.writing.symbols())
    expect (run.restart_count, run.tried_count()) == (restart_count, tried_count)
  }

  expect rng.next() == plain_rng.next()
}

test "the best layout outlasts its population, and has no children after it" {
  var rng = random.new(1)
  origin = each(none, some(some_origin(pangram, edit rng)))
  var run = Run(generation_0(pangram, 4, origin, edit rng), 40)
  run.advance_by(40, edit rng)
  best = run.best
  expect best == run.population.best() and run.restart_count == 0

  run.advance_by(1, edit rng)
  expect run.best == best and run.restart_count == 1
  expect run.population.best().score > best.score
}
