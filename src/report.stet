// What's printed before and after the breeding: what was read, and the winner.
import ./clumsy
import ./drawing
import ./layout { Layout }
import ./run { Run }
import ./score { score }
import ./writing { Writing }

const clumsy_words = 10

pub fn print_source(writing: Writing, is_sample: Bool, seed: u64) {
  verb = if is_sample { "Made up" } else { "Read" }
  Console.print("{verb} {writing.letter_count().with_noun("letter")}. The seed is {seed}.")
  if writing.keyless_count > 0 {
    Console.print("Took {writing.keyless_count.with_noun("character")} with no key for spaces.")
  }
}

pub fn print_winner(run: Run) {
  // The keyboard that's drawn is the winner, and the words are worked out for that same layout.
  claim before drawing.draw(drawn) { drawn == run.best.layout }
  claim before clumsy.clumsiest(judged, writing, _) {
    judged == run.best.layout and identical(writing, run.population.writing)
  }

  Console.print("")
  if run.restart_interval is not none {
    Console.print("Started afresh {run.restart_count.with_noun("time")}.")
  }

  population = run.population
  winner = run.best
  tried = run.tried_count().with_noun("layout")
  best = winner.score.with_commas()
  (start, start_name) = match population.origin() {
    some(origin) => (origin.layout, "for your layout")
    none => (Layout.alphabetical(), "in alphabetical order")
  }

  baseline = score(start, population.writing).with_commas()
  Console.print("The best of {tried} scores {best}, against {baseline} {start_name}.\n")
  Console.print(drawing.draw(winner.layout))
  if population.origin() is some(origin) {
    Console.print("\n{drawing.list_moves(origin, winner.layout)}")
  }

  words = clumsy.clumsiest(winner.layout, population.writing, clumsy_words)
  Console.print("\n{clumsy.describe(words).trim_end()}")
}
