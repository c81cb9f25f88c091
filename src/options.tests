// Whole runs with options that are wrong, or that may be a slip.
import server/scenarios { CommandResult, read_file, run_command, write_file }
import ./machine { chat, mine, with_tool }

// What a --pin value may be, and whether it's the name of a file.
const pin_values: List<(Text, Bool)> = [
  ("eta_", false),
  ("", false),
  (".", false),
  ("keys", false),
  ("e".repeat(300), false),
  ("pangram.txt", true),
  ("-e,t", true),
  ("chat 2.txt", true),
  ("keys/empty", true),
]

// Values that are refused.

test "a number that's out of range is refused" with scenarios {
  with_tool(() => {
    result = run_command(
      each("pangram.txt -p 1", "pangram.txt -g -1", "pangram.txt -s -1", "pangram.txt -g many")
    )
    expect result.exit_code == 2 and result.stdout == ""
  })
}

test "--restart is in the help, and has to be at least 1" with scenarios {
  with_tool(() => {
    expect run_command("--help").stdout.contains("--restart N")
    result = run_command("chat.txt --restart {each("0", "-1", "1.5", "often", "''", "")}")
    expect result.exit_code == 2 and result.stdout == "" and result.stderr.contains("--restart")
  })
}

test "wrong limits are refused" with scenarios {
  with_tool(() => {
    (options, message) = each(
      ("--pin e", "--pin needs --from"),
      ("--pin ''", "--pin needs --from"),
      ("--moves 0", "--moves needs --from"),
      ("--from mine.keys --pin e7", `--pin: "7" has no key`),
      ("--from mine.keys --pin 'e t'", "--pin: the space is spelled _"),
      ("--from mine.keys --moves -1", "--moves"),
    )

    result = run_command("pangram.txt {options} --save new")
    expect result.exit_code == 2 and result.stdout == "" and result.stderr.contains(message)
    expect read_file("new") is none
  })
}

// A --pin that's the name of a file.

test "--pin doesn't swallow the name of my writing" with scenarios {
  with_tool(() => {
    result = run_command("--from mine.keys --pin chat.txt --save mine.keys -s 1")
    expect read_file("mine.keys") == mine
    expect result.exit_code == 2 and result.stdout == ""
    expect result.stderr.contains("--pin") and result.stderr.contains("chat.txt")
  })
}

test "the sample is never bred on when a --pin names a file" with scenarios {
  with_tool(() => {
    for name in ["-e,t", "chat 2.txt"] { write_file(name, chat) }
    write_file("keys/empty", "")
    (value, is_file) = each(pin_values)
    pins: Text = each("--pin '{value}'", "--pin='{value}' --pin a", "--pin a --pin '{value}'")
    result = run_command("--from mine.keys {pins} -g 0 --save new")
    if is_file {
      expect result.exit_code == 2 and result.stdout == "" and read_file("new") is none
      expect result.stderr.contains("--pin") and result.stderr.contains(value)
      expect run_command(pins) == result
    } else {
      expect result.exit_code == 0 and result.stdout.starts_with("Made up ")
    }
  })
}

test "when writing is named, a --pin is only ever its characters" with scenarios {
  with_tool(() => {
    command = "{each("chat.txt", "-")} --from mine.keys -g 5 -s 2"
    result = run_command("{command} --pin chat.txt", input: chat)
    expect result.exit_code == 0 and result == run_command("{command} --pin .achtx", input: chat)
  })
}

test "the writing's own name may be pinned" with scenarios {
  with_tool(() => {
    command = "chat.txt --from mine.keys -g 0 -s 2"
    expect run_command("{command} --pin chat.txt")
      == CommandResult { exit_code: 0, stdout: run_command(command).stdout }
  })
}
