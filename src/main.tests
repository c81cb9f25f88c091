// These tests run the real main on a simulated machine.
import server/scenarios { CommandResult, run_command, write_file }

const pangram = "The quick brown fox jumps over the lazy dog.\n"

fn with_tool(scene: fn()) {
  scenarios.run(main, autostart: false, files: [("in", pangram)], scene)
}

test "a seed repeats a run, from a file or standard input" with scenarios {
  with_tool(() => {
    first = run_command("in -g 5")
    expect first.stdout.starts_with("Read 35 letters. The seed is ")
    seed = (first.stdout.lines()[0].words().last() else panic("no seed")).trim_suffix(".")
    expect run_command("- -g 5 --seed {seed}", input: pangram) == first
    expect run_command("in -g 5 -s 1").stdout.lines()[1..]
      != run_command("in -g 5 -s 2").stdout.lines()[1..]
  })
}

test "the first and last generations are shown, and some between" with scenarios {
  with_tool(() => {
    (generations, shown) = each((0, "0"), (2, "0 1 2"), (23, "0 3 6 9 12 15 18 21 23"))
    lines = run_command("in -p 2 -g {generations}").stdout.lines()
    progress = lines
      .map(line => line.words().list())
      .filter(words => words.size == 2 and words[0].to_int() is not none)
    expect progress.map(words => words[0]).join(" ") == shown
    expect lines.any(line => line.starts_with("The best of {2 + 2 * generations} layouts"))
  })
}

test "characters with no key are reported" with scenarios {
  with_tool(() => {
    expect run_command("- -g 0 -s 7", input: "A 42!").stdout
      .starts_with("Read 1 letter. The seed is 7.\nTook 3 characters with no key for spaces.\n")
  })
}

test "a number that's out of range is refused" with scenarios {
  with_tool(() => {
    result = run_command(each("in -p 1", "in -g -1", "in -s -1", "in -g many"))
    expect result.exit_code == 2 and result.stdout == ""
  })
}

test "writing that can't be used is refused" with scenarios {
  with_tool(() => {
    no_letters = "keybreed: the writing has no letters from a to z\n"
    expect run_command("-", input: "") == CommandResult { exit_code: 1, stderr: no_letters }
    expect run_command("-", input: "1, 2, 3?") == CommandResult { exit_code: 1, stderr: no_letters }

    write_file("latin1", [u8('a'), 0xe9])
    expect run_command("latin1")
      == CommandResult { exit_code: 1, stderr: "keybreed: the writing isn't UTF-8 text\n" }
    expect run_command("x")
      == CommandResult { exit_code: 2, stderr: "keybreed: \"x\": no such file or folder\n" }
  })
}

test "writing of several batches is read to its end" with scenarios {
  with_tool(() => {
    long = each("ab ", "ab").repeat(2 * batch_bytes + 1)
    expect run_command("- -g 0 -p 2", input: long).stdout.starts_with("Read 131,074 letters.")

    write_file("spoiled", concat([long, [u8(0xe9)]]))
    expect run_command("spoiled")
      == CommandResult { exit_code: 1, stderr: "keybreed: the writing isn't UTF-8 text\n" }
  })
}

// Standard input that breaks after this many bytes.
shared type BrokenInput { left: Size }

BrokenInput is Stdin {
  fn read(edit self, max_bytes: Int) -> Stdin.read {
    if @left == 0 { return :failed(:denied) }
    size = min(max_bytes, @left)
    @left -= size
    :ok(List.filled_by(size, at => "ab "[at % 3]))
  }

  fn read_into(edit self, edit into: [u8]) -> Stdin.read_into {
    :ok(bytes) = @read(into.size) else return :failed(:denied)
    into[..bytes.size].copy_from(bytes)
    :ok(bytes.size)
  }

  fn open_file(self) -> Stdin.open_file { :stream }
  fn stat_file(self) -> Stdin.stat_file { :stream }
}

test "a read that fails partway isn't taken for the end of the writing" {
  with Stdin = BrokenInput { left: each(0, 10, batch_bytes, 3 * batch_bytes + 10) } {
    expect read_draft(io.stdin()) fails io.Error { reason: :denied, .. }
  }
}

test "with no file, a sample is made up" with scenarios {
  with_tool(() => {
    expect run_command("-g 0 -p 2").stdout.starts_with("Made up 100,")
  })
}
