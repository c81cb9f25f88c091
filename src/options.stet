// Reads the command line, and checks that its options make sense together.
import cli
import io
import system
import ./alphabet
import ./layout_file
import ./origin { MoveCount, Pins }
import ./ranking { PopulationSize }
import ./run { RestartInterval }

// Breeds a layout for a sixteen-key keyboard that suits your writing.
pub data Options {
  file: cli.FileOrDash?,  // your writing, or - for standard input; without it, a sample is made up
  generations: Size = 250,  // how many generations to breed
  population: PopulationSize = 32,  // how many layouts to try in each
  restart: RestartInterval?,  // start the breeding afresh after every N generations
  seed: u64?,  // repeat the run that printed this seed
  save: cli.File?,  // write the winner to this layout file
  from: cli.File?,  // breed from the layout in this file
  pin: List<cli.AnyText>,  // keep these characters where --from has them, with _ for the space
  moves: MoveCount?,  // let at most this many characters move from where --from has them
}

Options is cli.Cli {
  file as "FILE",
  generations as "-g --generations N",
  population as "-p --population N",
  restart as "--restart N",
  seed as "-s --seed N",
  save as "--save FILE",
  from as "--from FILE",
  pin as "--pin CHARS",
  moves as "--moves N"
}

pub fn read_options() -> (Options, Pins) {
  options = cli.read<Options>("keybreed")

  // `--pin $PINS chat.txt` comes to this when the variable is empty.
  if options.file is none and options.pin.first_where(pin => names_a_file(pin)) is some(name) {
    fail invalid("--pin: {name.text()} is a file, and no writing is named")
  }

  if options.from is none {
    if not options.pin.is_empty() { fail invalid("--pin needs --from") }
    if options.moves is not none { fail invalid("--moves needs --from") }
  }

  pins = parse_pins(options.pin.flat_map(pin => pin.text().char_list())) catch e {
    fail invalid("--pin: {system.unquoted_line(e.message())}")
  }

  (options, pins)
}

fn invalid(message: LogLine) -> cli.Error { cli.invalid("keybreed", message) }

// A folder doesn't count, and nor does a name that can't be looked up, such as one that's too long.
fn names_a_file(pin: cli.AnyText) -> Bool {
  stat = io.stat(system.any_path(pin.text())) catch _ { return false }
  stat is some(found) and found.kind is not :folder
}

fn parse_pins(characters: [Char]) -> Pins {
  var pins = [false; alphabet.size]
  for character in characters {
    symbol = layout_file.symbol_of(character) else fail layout_file.Problem.no_key(character)
    pins[symbol] = true
  }

  pins
}
