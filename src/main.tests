// These tests run the real main on a simulated machine.
import server/scenarios { CommandResult, run_command, write_file }

const pangram = "The quick brown fox jumps over the lazy dog.\n"

fn with_tool(scene: fn()) {
  scenarios.run(main, autostart: false, files: [("in", pangram)], scene)
}

test "the writing comes from a file or standard input" with scenarios {
  with_tool(() => {
    total = score(Layout.alphabetical(), Writing(pangram))
    keys = drawing.draw(Layout.alphabetical())
    expect run_command("in -s 1")
      == CommandResult { stdout: "Read 35 letters. The seed is 1.\n{keys}\nIt scores {total}.\n" }
    expect run_command("- -s 1", input: pangram) == run_command("in -s 1")
  })
}

test "writing that can't be used is refused" with scenarios {
  with_tool(() => {
    no_letters = "keybreed: the writing has no letters from a to z\n"
    expect run_command("-", input: "") == CommandResult { exit_code: 1, stderr: no_letters }
    expect run_command("-", input: "1, 2, 3?") == CommandResult { exit_code: 1, stderr: no_letters }

    write_file("latin1", [u8('a'), 0xe9])
    expect run_command("latin1")
      == CommandResult { exit_code: 1, stderr: "keybreed: the writing isn't UTF-8 text\n" }
    expect run_command("x")
      == CommandResult { exit_code: 2, stderr: "keybreed: \"x\": no such file or folder\n" }
  })
}

test "with no file, a sample is made up" with scenarios {
  with_tool(() => { expect run_command("").stdout.starts_with("Made up 100,") })
}
