// Whole runs on writing that's long or can't be used, and then the reader alone on a broken input.
import server/scenarios { CommandResult, read_file, run_command, start_command, write_file }
import ./machine { chat, with_tool }

const not_text = CommandResult { exit_code: 1, stderr: "keybreed: the writing isn't UTF-8 text\n" }

// Standard input that breaks after this many bytes.
shared type BrokenInput { left: Size }

BrokenInput is Stdin {
  fn read(edit self, max_bytes: Int) -> Stdin.read {
    if @left == 0 { return :failed(:denied) }
    size = min(max_bytes, @left)
    @left -= size
    :ok(List.filled_by(size, at => "ab "[at % 3]))
  }

  fn read_into(edit self, edit into: [u8]) -> Stdin.read_into {
    :ok(bytes) = @read(into.size) else return :failed(:denied)
    into[..bytes.size].copy_from(bytes)
    :ok(bytes.size)
  }

  fn open_file(self) -> Stdin.open_file { :stream }
  fn stat_file(self) -> Stdin.stat_file { :stream }
}

test "writing that can't be used is refused" with scenarios {
  with_tool(() => {
    no_letters = "keybreed: the writing has no letters from a to z\n"
    expect run_command("-", input: "") == CommandResult { exit_code: 1, stderr: no_letters }
    expect run_command("-", input: "1, 2, 3?") == CommandResult { exit_code: 1, stderr: no_letters }

    write_file("latin1", [u8('a'), 0xe9])
    expect run_command("latin1") == not_text
    expect run_command("x")
      == CommandResult { exit_code: 2, stderr: "keybreed: \"x\": no such file or folder\n" }
  })
}

test "writing of several batches is read to its end" with scenarios {
  with_tool(() => {
    long = each("ab ", "ab").repeat(2 * batch_bytes + 1)
    expect run_command("- -g 0 -p 2", input: long).stdout.starts_with("Read 131,074 letters.")

    write_file("spoiled", concat([long, [u8(0xe9)]]))
    expect run_command("spoiled") == not_text
  })
}

test "UTF-16 is refused, and so is one zero byte at the end" with scenarios {
  with_tool(() => {
    write_file("utf16", chat.bytes.flat_map(byte => [byte, 0]))
    expect run_command("utf16 --from mine.keys -g 0") == not_text
    expect run_command("- -s 1", input: "Six big boxes\n\u{0}") == not_text
  })
}

test "a zero byte is refused wherever it is, and other control characters aren't" with scenarios {
  with_tool(() => {
    var bytes = copy each("ab ", "abc").repeat(batch_bytes).bytes
    at = each(0, batch_bytes - 1, batch_bytes, bytes.size - 1)
    bytes[at] = 0
    expect run_command("- --save new", input: bytes) == not_text and read_file("new") is none
    bytes[at] = each(0x01, 0x1b, 0x7f)
    expect run_command("- -g 0 -p 2", input: bytes).stdout.contains("Took 1 character with no key")
  })
}

test "zero bytes with no white space are refused without waiting for their end" with scenarios {
  with_tool(() => {
    endless = start_command("-")
    endless.type_bytes(List.filled(2 * batch_bytes, 0))
    expect endless.wait_for_exit(1m) == 1 and endless.stderr() == not_text.stderr
  })
}

test "a read that fails partway isn't taken for the end of the writing" {
  with Stdin = BrokenInput { left: each(0, 10, batch_bytes, 3 * batch_bytes + 10) } {
    expect read_draft(io.stdin()) fails io.Error { reason: :denied, .. }
  }
}
