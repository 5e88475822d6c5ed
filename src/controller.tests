// Plays turbine T1's controller, on whichever disk the test has.
import file_details
import gzip
import io
import system
import tasks
import unix

// Files that are made this far apart get different times from the fake disk.
const clock_tick = 10ms

// The fake disk keeps no times of birth, so this reports the ones that `append` notes.
pub data Births { are_kept: Bool = true }

pub Births is FileInfo {
  fn id_of(self, file: system.OpenFile) -> FileInfo.id_of {
    :ok(born) = FileInfo.get_attribute(file, "user.born") else return :unsupported
    :ok(unix.FileIdentity { mount: 1, created: if @are_kept { born.to_int() } else { none } })
  }

  forward stat, stat_of, open_parent, read_folder, read_names, read_link_in, disk_space
  forward get_attribute, read_attributes, check_access, has_writer_in, real_path_of
  forward take_cause, forget_causes, are_new_files_private
}

// By inode, how many more reads of each bad file will work.
pub data BadDisk { reads_left: Map<Int, Int> }

pub BadDisk is Disk {
  fn read_at(edit self, f: system.OpenFile, at: Int, edit into: [u8]) -> Disk.read_at {
    if Disk.stat_file(f) is :ok(stat) and edit @reads_left.get(stat.inode) is some(left) {
      if left == 0 { return :failed(:other) }
      left -= 1
    }

    Disk.read_at(f, at, edit into)
  }

  forward open, open_like, open_to_change, open_above, save_target, draft, draft_in_turn, draft_like
  forward create_to_replace, publish, copy_range, read_at_yielding, write_at, sync, sync_yielding

  forward resize,
    reserve,
    truncate_and_reopen,
    size,
    stat_file,
    lock,
    is_locked,
    sync_parent,
    unlink

  forward keep_open, free_space, close, real_path
}

pub fn path(name: Str) -> Path {
  folder: Path = "farm/T1"
  folder.inside(name) else panic("a test's names are valid")
}

pub fn append(name: Str, contents: [u8]) {
  io.make_folders("farm/T1")
  is_new = not io.exists(path(name))
  if is_new { _ = tasks.sleep(clock_tick) }
  file = io.open_to_write(path(name))
  if is_new {
    expect FileControl.set_attribute(file.handle, "user.born", "{file.stat().modified}") is :done
  }

  file.add(contents)
  file.sync()
}

pub fn rename(from: Str, to: Str) { io.rename(path(from), path(to)) }

pub fn delete(name: Str) { io.remove(path(name)) }

pub fn link(from: Str, to: Str) { file_details.make_hard_link(path(from), path(to)) }

pub fn symlink(target: Str, name: Str) {
  file_details.make_symlink_below(io.Folder.open_to_edit("farm/T1"), name, target)
}

pub fn truncate(name: Str) {
  file = io.open_to_write(path(name))
  file.resize(0)
  file.sync()
}

// As with cp, a file that's already there is overwritten in place.
pub fn duplicate(from: Str, to: Str) {
  if io.exists(path(to)) { truncate(to) }
  append(to, io.read(path(from)))
}

pub fn copy_time(from: Str, to: Str) {
  modified = io.open(path(from)).stat().modified
  file_details.set_times(path(to), modified, modified)
}

// As `gzip -k` does, this gives the new file the time of the plain one.
pub fn compress_and_keep(name: Str) {
  append("{name}.gz", gzip.compress(io.read(path(name))))
  copy_time(name, "{name}.gz")
}

pub fn compress(name: Str) {
  compress_and_keep(name)
  delete(name)
}

// Shows each record in a word: a line's text, a fragment's with … after it, or a gap's reason.
pub fn summarize(archive: [u8]) -> Text {
  words = archive.utf8_lossy().lines().map(record => match record.split('\t').list() {
    [_, _, "line", text] => "{text}"
    [_, _, "fragment", text] => "{text}…"
    [_, _, "gap", text] => "<{text.cut(':').0}>"
    else => panic("malformed record: {record}")
  })

  words.join(" ")
}
