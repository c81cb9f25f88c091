// What the tests of whole runs share: a simulated machine that runs the real main.
import server/scenarios { CommandResult, HostProcess, start_command, write_file }
import ./main

pub const pangram = "The quick brown fox jumps over the lazy dog.\n"
pub const chat = """
  Back soon, Bob. My bus is six minutes away, at the stop.
  Can you bring the box of books? I'm in room 12.
  """
pub const mine = "uq lp dj .'\nas _n tw om\nef hc ry i,\ng? v- kz bx\n"

// Runs a scene on a machine whose disk has the three files above.
pub fn with_tool(scene: fn()) {
  scenarios.run(
    main.main,
    autostart: false,
    files: [("pangram.txt", pangram), ("chat.txt", chat), ("mine.keys", mine)],
    scene,
  )
}

// Starts a run, and lets it get as far as waiting for its writing.
pub fn start_waiting(options: Str) -> HostProcess {
  waiting = start_command("- {options}")
  scenarios.wait(1s)
  waiting
}

// Gives a waiting run the chat as its writing, and waits for it to end.
pub fn finish(waiting: HostProcess) -> CommandResult {
  waiting.type_text(chat)
  waiting.close_input()
  exit_code = waiting.wait_for_exit(1m) else panic("it's still running")
  CommandResult { exit_code, stdout: waiting.stdout(), stderr: waiting.stderr() }
}

// None removes the file.
pub fn set_file(name: Str, contents: Text?) {
  if contents is some(text) { write_file(name, text) } else { scenarios.remove_file(name) }
}
