// The command line: reads the writing, and prints what's made of it.
import cli
import io
import random
import system
import ./drawing
import ./layout { Layout }
import ./sample
import ./score { score }
import ./writing { Writing }

// Breeds a layout for a sixteen-key keyboard that suits your writing.
data Options {
  file: cli.FileOrDash?,  // your writing, or - for standard input; without it, a sample is made up
  seed: u64?,             // repeat the run that printed this seed
}

Options is cli.Cli { file as "FILE", seed as "-s --seed N" }

table Unusable | message: Str {
  not_utf8     | "the writing isn't UTF-8 text"
  no_letters   | "the writing has no letters from a to z"
}

fn read_writing(file: cli.FileOrDash) -> Writing {
  bytes = io.reader_or_stdin(file.path()).read_all()
  writing = Writing(bytes.utf8() else fail Unusable.not_utf8)
  if writing.letter_count() == 0 { fail Unusable.no_letters }
  writing
}

fn main() -> u8 {
  options = cli.read<Options>("keybreed") catch e { return cli.report(e) }
  seed = options.seed else u64(Random.below(1_000_000))
  var rng = random.new(seed)
  writing = (if options.file is some(file) {
    read_writing(file)
  } else {
    Writing(sample.make_up(edit rng))
  }) catch e {
    return match e {
      Unusable(problem) => io.report(1, "keybreed: {system.unquoted_line(problem.message)}")
      io.Error(error) => io.report(2, "keybreed: {error}")
    }
  }

  verb = if options.file is none { "Made up" } else { "Read" }
  Console.print("{verb} {writing.letter_count().with_commas()} letters. The seed is {seed}.")
  Console.print(drawing.draw(Layout.alphabetical()))
  Console.print("It scores {score(Layout.alphabetical(), writing)}.")
  0
}
