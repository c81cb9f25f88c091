// Saves a layout, and never over a file that holds anything else or has changed during the run.
import io
import ./layout { Layout }
import ./layout_file

pub type Failure = not_a_layout(name: Text) | changed(name: Text) | file_error(io.Error)

// Where the winner goes, and what the file held when the run began.
pub type Destination { pub readonly path: Path, pub readonly original: List<u8>? }

pub fn Destination.new(path: Path) -> Destination {
  Destination { path, original: read_replaceable(path) }
}

pub fn Destination.save(self, layout: Layout) {
  if read_replaceable(@path) is some(current) and current != @original {
    fail Failure.changed(@path.display())
  }

  io.save(@path, layout_file.format(layout)) catch e { fail Failure.file_error(e) }
}

// Returns none if the file is missing, and otherwise fails unless it's empty or a layout.
fn read_replaceable(path: Path) -> List<u8>? {
  stat = try (io.stat(path) catch e { fail Failure.file_error(e) })

  // Reading a pipe or a device might never end.
  if stat.kind is not :file { fail Failure.not_a_layout(path.display()) }
  contents = io.read(path) catch e { fail Failure.file_error(e) }
  if not contents.is_empty() {
    _ = layout_file.parse(contents) catch _ { fail Failure.not_a_layout(path.display()) }
  }

  contents
}
