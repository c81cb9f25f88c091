// The course of a run, from its options to its winner, and the exit code for each way it can fail.
import cli
import io
import random { Rng }
import system
import ./alphabet
import ./breeding { Population }
import ./layout { Layout }
import ./layout_file
import ./options { Options, read_options }
import ./origin { MoveCount, Origin, Pins }
import ./progress
import ./reading
import ./report { print_source, print_winner }
import ./run { Run }
import ./sample
import ./saving
import ./saving { Destination }
import ./score { true_score }
import ./writing { Writing }

// Returns the exit code, unless the run is refused before any breeding.
fn carry_out_run() -> u8 {
  (options, pins) = read_options()
  (destination, own_layout) = read_layout_files(options)
  seed = options.seed else u64(Random.below(1_000_000))
  var rng = random.new(seed)
  writing = obtain_writing(options.file, edit rng)
  print_source(writing, options.file is none, seed)

  population = if own_layout is some(layout) {
    max_moves = options.moves else alphabet.size
    origin = Origin { layout, use_counts: writing.counts, pins, max_moves }
    Population.from_origin(writing, options.population, origin)
  } else {
    Population(writing, options.population, edit rng)
  }

  var run = Run(population, options.restart)
  breed(edit run, options.generations, edit rng)

  // It's saved first, since printing ends the run if nobody is reading any more.
  exit_code = if destination is some(file) { save_winner(file, run) } else { 0 }
  print_winner(run)
  exit_code
}

// The --save file is read first. It may be the --from file too, and in the other order an edit
// between the two reads would be lost. But if both have a fault, it's --from's that is reported.
fn read_layout_files(options: Options) -> (Destination?, Layout?) {
  from = options.from?.path()
  destination = options.save.map(file => Destination(file.path())) catch e {
    _ = read_layout(from)
    fail e
  }

  (destination, read_layout(from))
}

fn read_layout(path: Path?) -> Layout? { layout_file.parse(io.read(try path)) }

fn obtain_writing(file: cli.FileOrDash?, edit rng: Rng) -> Writing {
  if file is some(named) {
    reading.read_writing(named.path())
  } else {
    Writing(sample.make_up(edit rng))
  }
}

const progress_lines = 10

fn breed(edit run: Run, generations: Size, edit rng: Rng) {
  // Nothing is lost between one row of the table and the next.
  claim before progress.Columns.row(_, _, shown) {
    every progress.Columns.row(_, _, earlier) returned _ { shown <= earlier }
  }

  claim last progress.Columns.row(_, _, shown) returned _ and shown == run.best.score
  claim run.best.score <= (old run).best.score
  claim identical(run.population.writing, old run.population.writing)
  claim run.population.origin() == (old run).population.origin()
  claim run.generation == generations and run.restart_interval == old run.restart_interval
  claim run.population.size() == (old run).population.size()

  columns = progress.Columns(generations, run.best.score)
  Console.print("\n{columns.heading()}")
  loop {
    Console.print(columns.row(run.generation, run.best.score))
    _ = Stdout.flush()
    if run.generation == generations { return }
    step = min(generations.ceil_div(progress_lines), generations - run.generation)
    run.advance_by(step, edit rng)
  }
}

// Returns the exit code.
fn save_winner(destination: Destination, run: Run) -> u8 {
  destination.save(run.best.layout) catch e { return complain(2, e.message()) }
  0
}

fn main() -> u8 {
  // The winner was bred on the writing that was read, and is as good as any score that was shown.
  claim before print_winner(bred) {
    last obtain_writing(_, _) returned obtained and identical(bred.population.writing, obtained)
  }

  claim before print_winner(bred) {
    last progress.Columns.row(_, _, shown) returned _ and shown == bred.best.score
  }

  // It obeys the limits that were given, and it's the user's own layout unless it scores lower.
  claim before print_winner(bred) {
    last read_options() returned (given, pinned)
      and last read_layout(_) returned own
      and if own is some(start) {
        is_improvement(bred.best.layout, start, bred.population.writing, pinned, given.moves)
      }
  }

  // It had the generations and fresh starts that were asked for, which settle both its counts.
  claim before print_winner(bred) {
    last read_options() returned (given, _)
      and bred.generation == given.generations
      and bred.restart_interval == given.restart
      and bred.population.size() == given.population
  }

  // What's saved spells the winner, so it reads back as the keyboard that's drawn.
  claim before print_winner(bred) {
    every io.save(_, saved, _) returned _ { layout_file.spells(saved, bred.best.layout) }
  }

  // A file is only written once it's been found fit to replace, and to be missing or to hold what
  // it did every time that the run looked.
  claim before io.save(path, _, _) {
    last saving.read_replaceable(path) returned current
      and every saving.read_replaceable(_) returned earlier {
        current is none or current?.contents == earlier?.contents
      }
  }

  // The first look comes before any other file is read.
  claim before read_layout(_) {
    last read_options() returned (given, _)
      and (given.save is none or saving.read_replaceable called)
  }

  claim never uses files except [files.read, io.save]

  carry_out_run() catch e {
    match e {
      cli.Error(error) => cli.report(error)
      layout_file.Mistake(mistake) =>
        complain(1, "the --from file isn't a layout: {system.unquoted_line(mistake.message())}")
      reading.Unusable(problem) => complain(1, problem.message)
      saving.Failure(failure) => complain(2, failure.message())
      io.Error(error) => complain(2, "{error}")
    }
  }
}

// Returns the exit code that it's given.
fn complain(exit_code: u8, message: LogLine) -> u8 { io.report(exit_code, "keybreed: {message}") }

spec fn is_improvement(
  winner: Layout,
  start: Layout,
  writing: Writing,
  pins: Pins,
  moves: MoveCount?,
) -> Bool {
  max_moves = moves else alphabet.size
  Origin { layout: start, use_counts: writing.counts, pins, max_moves }.allows(winner)
    and (winner == start or true_score(winner, writing) < true_score(start, writing))
}
