// Standard input that breaks after this many bytes.
shared type BrokenInput { left: Size }

BrokenInput is Stdin {
  fn read(edit self, max_bytes: Int) -> Stdin.read {
    if @left == 0 { return :failed(:denied) }
    size = min(max_bytes, @left)
    @left -= size
    :ok(List.filled_by(size, at => "ab "[at % 3]))
  }

  fn read_into(edit self, edit into: [u8]) -> Stdin.read_into {
    :ok(bytes) = @read(into.size) else return :failed(:denied)
    into[..bytes.size].copy_from(bytes)
    :ok(bytes.size)
  }

  fn open_file(self) -> Stdin.open_file { :stream }
  fn stat_file(self) -> Stdin.stat_file { :stream }
}

test "a read that fails partway isn't taken for the end of the writing" {
  with Stdin = BrokenInput { left: each(0, 10, batch_bytes, 3 * batch_bytes + 10) } {
    expect read_draft(io.stdin()) fails io.Error { reason: :denied, .. }
  }
}
