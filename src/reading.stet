// Reads the writing from a file or standard input, in batches that the cores share.
import cores
import io
import ./piece
import ./writing { Draft, Writing }

// Writing is text if it's UTF-8 and has no zero byte.
pub table Unusable | message: LogLine {
  not_text         | "the writing isn't UTF-8 text"
  no_letters       | "the writing has no letters from a to z"
}

// A core takes about this much of the input at a time.
pub const batch_bytes = 32 * 1024

// Returns the next part of the input that ends in white space, or all that's left.
fn next_batch(edit input: io.Reader) -> List<u8>? {
  // The next batch starts where this one ends.
  claim if succeeds {
    input.position() == (old input).position() + (result?.size else 0)
  }

  // A word is never cut in two, and the writing stops only where the input does.
  claim if succeeds {
    (result is some(batch) and batch.last() is some(byte) and byte.is_space())
      or (last io.Reader.fill(_, asked) returned got
        and (result?.size else 0) == got
        and got < asked)
  }

  // A read that fails is never taken for the end.
  claim if succeeds { io.Reader.fill never failed }

  var wanted = batch_bytes
  loop {
    invariant wanted > 0

    available = input.fill(wanted)
    if available == 0 { return none }
    size = if available < wanted { available } else { piece.first_size(input.buffered(), wanted) }
    if size is some(whole) {
      bytes = copy input.buffered()[..whole]
      input.skip(whole)
      return bytes
    }

    // Zeros may go on without any white space, as they do in /dev/zero.
    refuse_zero_bytes(input.buffered())
    wanted *= 2
  }
}

// UTF-8 allows them, but they're the only sign of UTF-16 that has just ASCII characters.
fn refuse_zero_bytes(bytes: [u8]) {
  if bytes.has(0) { fail Unusable.not_text }
}

fn read_batch(bytes: [u8]) -> Draft {
  claim succeeds == (is_utf8(bytes) and not bytes.has(0))

  refuse_zero_bytes(bytes)
  Draft.read(bytes) else fail Unusable.not_text
}

fn read_draft(take input: io.Reader) -> Draft {
  // One batch isn't worth starting the other cores for.
  if input.fill(batch_bytes) < batch_bytes { return read_batch(input.buffered()) }
  (draft, _) = cores.fold_stream(
    input,
    next_batch,
    :in_order,
    Draft(),
    bytes => read_batch(bytes),
    (edit so_far, take later) => so_far.append(later),
  )

  draft
}

// Reads standard input if there's no path.
pub fn read_writing(path: Path?) -> Writing {
  // No part of the writing is taken in if it has a zero byte.
  claim before Draft.read(bytes, _) { not bytes.has(0) }

  writing = read_draft(io.reader_or_stdin(path)).finish()
  if writing.letter_count() == 0 { fail Unusable.no_letters }
  writing
}
