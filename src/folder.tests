import system { FakeDisk }
import tasks
import ./controller { append, delete, rename, truncate }

with Fs, Disk, FileInfo, FileControl = FakeDisk.new()

fn folder_with(contents: Str) -> Folder {
  append("wt.log", contents)
  var folder = Folder.new("farm/T1")
  folder.look()
  folder
}

test "logs are listed oldest first, and other files are left out" {
  for name in ["wt.log.2", "wt.log.1", "wt.pid"] { append(name, "x\n") }
  expect folder_with("").files.map(file => file.name) == ["wt.log.2", "wt.log.1", "wt.log"]
}

test "a deleted file can still be read, until it's closed" {
  var folder = folder_with("a\n")
  append("wt.log", "b\n")
  delete("wt.log")
  folder.look()
  expect folder.files[0].is_deleted and folder.files[0].read(0, 4) == "a\nb\n"
  folder.files[0].close()
  folder.look()
  expect folder.files.is_empty()
}

test "an append leaves the view standing, and a rotation doesn't" {
  var folder = folder_with("a\n")
  append("wt.log", "b\n")
  folder.confirm()
  match each(0..3) {
    0 => rename("wt.log", "wt.log.1")
    1 => append("wt.log.1", "a\n")
    else => truncate("wt.log")
  }

  expect folder.confirm() fails io.Error { reason: :changed, .. }
}

test "a truncation is noticed even if the file has grown back" {
  var folder = folder_with("a\n")
  before = folder.files[0].fingerprint(2)
  truncate("wt.log")
  append("wt.log", each("b\n", "b\nc\n"))
  folder.look()
  expect not folder.files[0].starts_with(before)
}

test "a deleted live file goes before the logs that were written after it" {
  var folder = folder_with("a\n")
  delete("wt.log")
  _ = tasks.sleep(1s)
  append("wt.log.1.gz", "b\n")
  folder.look()
  expect folder.files.map(file => file.name) == ["wt.log", "wt.log.1.gz"]
}
