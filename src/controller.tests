// Plays turbine T1's controller, on whichever disk the test has.
import io

pub fn path(name: Str) -> Path {
  folder: Path = "farm/T1"
  folder.inside(name) else panic("a test's names are valid")
}

pub fn append(name: Str, contents: [u8]) {
  io.make_folders("farm/T1")
  file = io.open_to_write(path(name))
  file.add(contents)
  file.sync()
}

pub fn rename(from: Str, to: Str) { io.rename(path(from), path(to)) }

pub fn delete(name: Str) { io.remove(path(name)) }

pub fn truncate(name: Str) {
  file = io.open_to_write(path(name))
  file.resize(0)
  file.sync()
}
