// Saves a layout, and never over a file that holds anything else or has changed during the run.
import io
import system
import unix { FileInfo }
import ./layout { Layout }
import ./layout_file

// The first three leave the file as it was.
pub type Failure =
  | not_a_layout(name: Text)
  | changed(name: Text)
  | file_error(io.Error)
  | saved_with_error(name: Text)
  | maybe_replaced(name: Text, error: io.Error)

pub fn Failure.message(self) -> LogLine {
  match self {
    :not_a_layout(name) => "can't save: {shown(name)} isn't a layout"
    :changed(name) => "can't save: {shown(name)} changed during the run"
    :file_error(error) => "can't save: {error}"
    :saved_with_error(name) => "{shown(name)} was saved, but the disk reported an error"
    :maybe_replaced(name, error) => "{shown(name)} may have been replaced: {error}"
  }
}

// Quotes a name unless it's a plain word. A LogLine does that too, but not at its very start.
fn shown(name: Str) -> LogLine {
  spaced: LogLine = " {name}"
  system.unquoted_line(spaced[1..])
}

// A file as it was found. The stat tells it from a replacement that has the same bytes.
pub data Version { stat: io.Stat, contents: List<u8> }

// Where the winner goes, and what the file held when the run began.
pub type Destination { path: Path, original: List<u8>? }

pub fn Destination.new(path: Path) -> Destination {
  found = read_replaceable(path)
  if found is none { check_folder(path) }
  Destination { path, original: found?.contents }
}

// Fails if a missing file can't be made because its folder is missing too, or is a file.
fn check_folder(path: Path) {
  if path.display().ends_with("/") { fail Failure.file_error(io.error(path, :not_folder)) }

  // Unlike io.stat of the folder, this needs no more in package.stet than the file's own path.
  if FileInfo.open_parent(path, :read) is :failed(reason) and reason is :missing | :not_folder {
    fail Failure.file_error(io.error(path, reason))
  }
}

pub fn Destination.save(self, layout: Layout) {
  name = @path.display()
  before = read_replaceable(@path)
  if before is some(found) and found.contents != @original { fail Failure.changed(name) }
  text = layout_file.format(layout)
  io.save(@path, text) catch e {
    // A save can fail after it has replaced the file, and its error doesn't say whether it did.
    after = read_replaceable(@path) catch _ { fail Failure.maybe_replaced(name, e) }
    if after == before { fail Failure.file_error(e) }
    if after is some(saved) and saved.contents == text.bytes { fail Failure.saved_with_error(name) }
    fail Failure.maybe_replaced(name, e)
  }
}

// Returns none if the file is missing, and otherwise fails unless it's empty or a layout.
fn read_replaceable(path: Path) -> Version? {
  stat = try (io.stat(path) catch e { fail Failure.file_error(e) })

  // Reading a pipe or a device might never end.
  if stat.kind is not :file { fail Failure.not_a_layout(path.display()) }
  contents = io.read(path) catch e { fail Failure.file_error(e) }
  if not contents.is_empty() {
    _ = layout_file.parse(contents) catch _ { fail Failure.not_a_layout(path.display()) }
  }

  Version { stat, contents }
}
