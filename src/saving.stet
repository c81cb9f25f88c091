// Saves a layout, and never over a file that holds anything else.
import io
import ./layout { Layout }
import ./layout_file

pub type Failure = not_a_layout(name: Text) | file_error(io.Error)

// Fails unless the file is missing, empty or a layout.
pub fn check_replaceable(path: Path) {
  stat = (io.stat(path) catch e { fail Failure.file_error(e) }) else return

  // Reading a pipe or a device might never end.
  if stat.kind is not :file { fail Failure.not_a_layout(path.display()) }
  contents = io.read(path) catch e { fail Failure.file_error(e) }
  if contents.is_empty() { return }
  _ = layout_file.parse(contents) catch _ { fail Failure.not_a_layout(path.display()) }
}

pub fn save(path: Path, layout: Layout) {
  check_replaceable(path)
  io.save(path, layout_file.format(layout)) catch e { fail Failure.file_error(e) }
}
