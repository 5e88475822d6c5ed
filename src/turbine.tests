import file_details
import gzip
import io
import system { FakeDisk, FakeLog }
import tasks
import ./controller {
  BadDisk, Births, append, compress, compress_and_keep, delete, duplicate, link, path, rename,
  summarize, truncate,
}

with Fs, Disk, FileInfo, FileControl = FakeDisk.new(), Log = FakeLog.new()

// In these tests, B is the banner.
type Follower { turbine: Turbine, archive: Archive }

fn new_turbine() -> Turbine {
  Turbine.new("T1", "farm/T1", Tuning { linger: 5s, banner_size: 8 })
}

// Returns a follower that has read a log with these contents.
fn following(contents: Str) -> Follower {
  append("wt.log", contents)
  var follower = Follower { turbine: new_turbine(), archive: Archive.open("out") }
  _ = follower.pass()
  follower
}

fn Follower.restart(edit self) {
  @archive.commit()
  @turbine = new_turbine()
}

fn Follower.pass(edit self) -> Text { @passes(1, 0s) }

// Goes on until every wait is over.
fn Follower.settle(edit self) -> Text { @passes(4, 5s) }

fn Follower.passes(edit self, count: Int, pause: Duration) -> Text {
  var added = List<u8>()
  for _ in 0..count {
    progress = @turbine.advance(@archive)
    added.extend(progress.batch)
    @archive.add("T1", progress.batch, progress.history)
    _ = tasks.sleep(pause)
  }

  summarize(added)
}

test "a line waits for its newline, however long that takes" with FileInfo = Births {} {
  var follower = following("B\nha")
  expect follower.settle() == ""
  append("wt.log", "lf\n")
  expect follower.pass() == "half"
}

test "a line that's longer than a read lands whole, however it arrives" with FileInfo = Births {} {
  piece = "x".repeat(300_000)
  var follower = following("B\n{piece}")
  append("wt.log", piece)
  expect follower.pass() == ""
  if each(false, true) { follower.restart() }
  append("wt.log", "{piece}\na\n")
  expect follower.pass() == "{piece.repeat(3)} a"
}

test "a restart finds the logs that were renamed meanwhile, even one that's only a banner"
    with FileInfo = Births {} {
  var follower = following("B\n")
  follower.restart()
  for (rest, name) in [("a\n", "wt.log.3"), ("B\n", "wt.log.2"), ("B\nb\n", "wt.log.1")] {
    append("wt.log", rest)
    rename("wt.log", name)
  }

  append("wt.log", "B\nc\n")
  expect follower.settle() == "a B B b B c"
}

test "a line that never ends is a fragment, and lands whole if it ends after all"
    with FileInfo = Births {} {
  var follower = following("B\nha")
  rename("wt.log", "wt.log.1")
  append("wt.log", "B\n")
  expect follower.settle() == "ha… B"
  append("wt.log.1", "lf\n")
  expect follower.settle() == "half"
}

test "a deleted log is read to its end, and only leaves a gap if the follower was down"
    with FileInfo = Births {} {
  var follower = following("B\n")
  was_down = each(false, true)
  if was_down { follower.restart() }
  append("wt.log", "a\n")
  delete("wt.log")
  append("wt.log", "B\nb\n")
  expect follower.settle() == if was_down { "<lost> B b" } else { "a B b" }
}

test "with no times of birth, a reused inode is told by its contents, or the doubt is admitted"
    with FileInfo = Births { are_kept: false } {
  (before, expected) = each(("B\na\n", "<lost> B b"), ("B\n", "<lookalike> b"))
  var follower = following(before)
  follower.restart()
  delete("wt.log")
  append("wt.log", "B\nb\n")
  expect follower.settle() == expected
}

test "bytes that were seen, and cut off before they were archived, leave a gap"
    with FileInfo = Births {} {
  var follower = following("B\nha")
  truncate("wt.log")
  append("wt.log", "B\nb\nc\n")
  expect follower.settle() == "<lost> b c"
}

test "a truncated log leaves a gap, even if it has grown back" with FileInfo = Births {} {
  var follower = following("B\na\n")
  if each(false, true) { follower.restart() }
  truncate("wt.log")
  append("wt.log", each("B\nb\nc\n", "\0\0\0\0B\nb\nc\n"))
  expect follower.settle() == "<lost> B b c"
}

test "a log that's moved away and back isn't read again" with FileInfo = Births {} {
  var follower = following("B\na\n")
  follower.restart()
  rename("wt.log", "away")
  expect follower.settle() == "<lost>"
  rename("away", "wt.log")
  append("wt.log", "b\n")
  expect follower.settle() == "b"
}

test "a new log waits while the renamed one's writer finishes, but not for ever"
    with FileInfo = Births {} {
  var follower = following("B\n")
  writer = io.open_to_write("farm/T1/wt.log")
  rename("wt.log", "wt.log.1")
  append("wt.log", "B\nc\n")
  for line in ["a", "b"] {
    expect follower.passes(1, 4s) == ""
    writer.add("{line}\n")
    expect follower.pass() == line
  }

  expect follower.settle() == "B c"
  writer.add("late\n")
  expect follower.pass() == "late"
}

test "a new dated log waits while the old one's writer finishes" with FileInfo = Births {} {
  append("wt-01.log", "B\n")
  var follower = Follower { turbine: new_turbine(), archive: Archive.open("out") }
  writer = io.open_to_write("farm/T1/wt-01.log")
  append("wt-02.log", "B\nb\n")
  expect follower.pass() == "B"
  writer.add("a\n")
  expect follower.settle() == "a B b"
}

type Handover = renamed | renamed_to_dated | deleted | dated
type Delay = Int where 0 <= it <= 4

test "a late writer's lines come before the next log's, however that one took over" (
  handover: Handover,
  is_next_made_early: Bool,
  delays: (Delay, Delay),
) with FileInfo = Births {} {
  (first, next) = if handover is :dated { ("wt-01.log", "wt-02.log") } else { ("wt.log", "wt.log") }
  append(first, "B\n")
  var follower = Follower { turbine: new_turbine(), archive: Archive.open("out") }
  writer = io.open_to_write(path(first))
  var added = follower.settle()
  match handover {
    :renamed => rename(first, "wt.log.1")
    :renamed_to_dated => rename(first, "wt-01.log")
    :deleted => delete(first)
    :dated => {}
  }

  append(next, "")
  if is_next_made_early { added.add(follower.settle()) }
  writer.add("a\n")
  append(next, "B\nd\n")
  for (line, delay) in [("b", delays.0), ("c", delays.1)] {
    added.add(" " + follower.passes(1, Duration.from_seconds(delay)))
    writer.add("{line}\n")
  }

  expect "{added} {follower.settle()}".words().list().join(" ") == "B a b c B d"
}

test "a live log that never goes quiet doesn't hold up one with a later number for ever"
    with FileInfo = Births {} {
  append("can1.log", "")
  append("can2.log", "b\n")
  var follower = Follower { turbine: new_turbine(), archive: Archive.open("out") }, added = ""
  writer = io.open_to_write(path("can1.log"))
  for _ in 0..12 {
    writer.add("a\n")
    added.add(follower.passes(1, 1s))
  }

  expect added.count("b") == 1
  append("can2.log", "c\n")
  writer.add("a\n")
  expect follower.pass() == "a c"
}

test "a file with two names doesn't hold up the next log for ever" with FileInfo = Births {} {
  var follower = following("B\na\n")
  _writer = io.open_to_write("farm/T1/wt.log")
  rename("wt.log", "wt.log.1")
  link("wt.log.1", "wt.log.kept")
  append("wt.log", "B\nb\n")
  expect follower.settle() == "B b"
}

test "a finished log with two names isn't read again" with FileInfo = Births {} {
  io.make_folders("farm/T1/kept")
  append("wt-01.log", "B\na\n")
  link("wt-01.log", "kept/wt-01.log")
  append("wt-02.log", "B\nb\n")
  var follower = Follower { turbine: new_turbine(), archive: Archive.open("out") }
  expect follower.settle() == "B a B b"
}

fn copy_and_truncate(to: Str) {
  duplicate("wt.log", to)
  truncate("wt.log")
}

test "a log is finished from its copy, though the live file has the same inode and banner"
    with FileInfo = Births {} {
  // A banner alone can't show that the oldest copy is of the log that was being read.
  (start, doubt) = each(("B\n", "<lookalike> "), ("B\nz\n", ""), ("B\nolder line\n", ""))
  var follower = following(start)
  if each(false, true) { follower.restart() }
  append("wt.log", "a\n")
  copy_and_truncate("wt.log.2")
  append("wt.log", "B\nb\n")
  copy_and_truncate("wt.log.1")
  append("wt.log", "B\nc\n")
  expect follower.pass() == "{doubt}a <copied> B b <copied> B c"
  expect follower.settle() == ""
}

test "a copy that's still being made isn't read" with FileInfo = Births {} {
  var follower = following("B\na\n")
  append("wt.log.1", "B\n")
  append("wt.log", "b\n")
  expect follower.pass() == "b"
  append("wt.log", "c\n")
  append("wt.log.1", "a\nb\nc\n")
  truncate("wt.log")
  expect follower.settle() == "c <copied>"
}

test "a backup is never read, even once its original has gone" with FileInfo = Births {} {
  var follower = following("B\nlong line\n")
  duplicate("wt.log", each("wt.log.bak", "backup.log"))
  append("wt.log", "a\n")
  expect follower.settle() == "a"
  delete("wt.log")
  append("wt.log", "B\n")
  expect follower.settle() == "B"
  follower.restart()
  expect follower.settle() == ""
}

test "a copy that may be a log with only a banner is admitted as a gap" with FileInfo = Births {} {
  var follower = following("B\n")
  copy_and_truncate("wt.log.1")
  append("wt.log", "B\na\n")
  expect follower.settle() == "a <lookalike>"
}

test "a copy that's written over the last one isn't taken for more of it"
    with FileInfo = Births {} {
  var follower = following("B\n")
  copy_and_truncate("wt.log.1")
  expect follower.pass() == "<copied>"
  append("wt.log", "B\na\n")
  expect follower.pass() == "B a"
  append("wt.log", "b\n")
  copy_and_truncate("wt.log.1")
  expect follower.settle() == "b <copied>"
}

test "a live log that's replaced by a longer version of itself goes on" with FileInfo = Births {} {
  var follower = following("B\nlong line\n")
  if each(false, true) { follower.restart() }
  append(".upload", "B\nlong line\na\n")
  rename(".upload", "wt.log")
  expect follower.settle() == "<copied> a"
}

test "a copy that lacks the last lines that were read doesn't repeat the rest"
    with FileInfo = Births {} {
  var follower = following("B\na\r\nb\nc\n")
  if each(false, true) { follower.restart() }
  append("wt.log.1", each("B\na\r\n", "B\na\r\nb"))
  truncate("wt.log")
  append("wt.log", "B\nd\n")
  expect follower.settle() == "<copied> B d"
}

test "such a copy isn't read again if it only turns up after the truncation"
    with FileInfo = Births {} {
  var follower = following("B\nlong line\na\n")
  truncate("wt.log")
  append("wt.log", "B\nb\n")
  expect follower.pass() == "<lost> B b"
  append("wt.log.1.gz", gzip.compress("B\nlong line\n"))
  expect follower.settle() == ""
}

test "such a copy isn't read again after its folder has been away" with FileInfo = Births {} {
  var follower = following("B\nlong line\na\n")
  append("wt.log.1", "B\nlong line\n")
  truncate("wt.log")
  append("wt.log", "B\nb\n")
  expect follower.settle() == "<copied> B b"
  io.rename("farm/T1", "away")
  expect follower.pass() == ""
  io.rename("away", "farm/T1")
  expect follower.settle() == ""
}

test "a short log with the same banner isn't taken for such a copy" with FileInfo = Births {} {
  var follower = following("B\na\nb\nc\n")
  truncate("wt.log")
  append("wt.log", "B\nd\n")
  copy_and_truncate("wt.log.1")
  expect follower.settle() == "<lost> B d <copied>"
}

test "a log that loses only its end isn't archived again" with FileInfo = Births {} {
  var follower = following("B\nlong line\na\nb\n")
  truncate("wt.log")
  append("wt.log", "B\nlong line\nc\n")
  expect follower.settle() == "<lost> c"
}

test "a log that loses its end isn't read again if it's compressed before the next look"
    with FileInfo = Births {} {
  var follower = following("B\nlong line\na\nb\n")
  follower.restart()
  truncate("wt.log")
  append("wt.log", "B\nlong line\nc\n")
  rename("wt.log", "wt.log.1")
  append("wt.log", "B\nd\n")
  compress("wt.log.1")
  expect follower.settle() == "<lost> c <copied> B d"
}

type LineCount = Int where 0 <= it <= 3
type Interlude = look | linger | restart | look_while_away
type Interludes = List<Interlude> where it.size <= 4

fn Follower.go_through(edit self, interludes: [Interlude]) -> Text {
  var added = ""
  for interlude in interludes {
    match interlude {
      :look => added.add(" {@pass()}")
      :linger => added.add(" {@settle()}")
      :restart => @restart()
      :look_while_away => {
        io.rename("farm/T1", "away")
        added.add(" {@pass()}")
        io.rename("away", "farm/T1")
      }
    }
  }

  added
}

fn numbered(word: Str, count: LineCount) -> Text {
  List.filled_by(count, at => "{word}{at}\n").join("")
}

test "lines that a file shares with a log land once, whenever and however the file turns up" (
  start: (Bool, LineCount),
  only_in_log: LineCount,
  only_in_file: LineCount,
  is_gzipped: Bool,
  is_truncated: Bool,
  interludes: (Interludes, Interludes),
) with FileInfo = Births {} {
  // A short file that goes its own way is another log, which only starts alike.
  is_past_banner = start.0 or (only_in_log > 0 and only_in_file > 0)
  common =
    "B\n" + (if is_past_banner { "past_the_banner\n" } else { "s\n" }) + numbered("c", start.1)
  var follower = following(common + numbered("l", only_in_log))
  follower.restart()
  if is_truncated { truncate("wt.log") } else { delete("wt.log") }
  append("wt.log", "B\nnext\n")
  var added = follower.go_through(interludes.0)

  contents = common + numbered("f", only_in_file)
  if is_gzipped {
    append("wt.log.1.gz", gzip.compress(contents))
  } else {
    append("wt.log.1", contents)
  }

  added += follower.go_through(interludes.1) + " " + follower.settle()
  landed = added.words().filter(word => not word.starts_with("<"))
  expect landed.sorted() == ("B next " + numbered("f", only_in_file)).words().list().sorted()
}

test "a log isn't read again when it's compressed" with FileInfo = Births {} {
  var follower = following("B\na\nha")
  rename("wt.log", "wt.log.1")
  append("wt.log", "B\n")
  before = if each(false, true) { follower.pass() } else { "" }
  compress("wt.log.1")
  expect before + follower.settle() == "ha… B"
  follower.restart()
  expect follower.settle() == ""
}

test "a log isn't read again from a compressed file that sits beside it" with FileInfo = Births {} {
  var follower = following("B\na1\n")
  rename("wt.log", "wt.log.1")
  append("wt.log", "B\nb1\n")
  before = if each(false, true) { follower.pass() } else { "" }
  if each(false, true) { follower.restart() }
  compress_and_keep("wt.log.1")
  expect before + follower.settle() == "B b1"
  delete(each("wt.log.1", "wt.log.1.gz"))
  follower.restart()
  expect follower.settle() == ""
}

test "a compressed file that's left behind by its plain one isn't read again"
    with FileInfo = Births {} {
  var follower = following("B\na\n")
  follower.restart()
  rename("wt.log", "wt.log.1")
  append("wt.log", "B\nb\n")
  compress_and_keep("wt.log.1")
  rename("wt.log.1", "wt.log.2")
  rename("wt.log", "wt.log.1")
  append("wt.log", "B\nc\n")
  expect follower.settle() == "B b B c <lookalike>"
}

test "a restart finds what it missed in compressed files" with FileInfo = Births {} {
  var follower = following("B\na\n")
  follower.restart()
  for (rest, name) in [("b\n", "wt.log.2"), ("B\nc\n", "wt.log.1")] {
    append("wt.log", rest)
    rename("wt.log", name)
    compress(name)
  }

  append("wt.log", "B\nd\n")
  expect follower.settle() == "b <copied> B c <copied> B d"
}

test "newer lines wait for a file that's still being compressed" with FileInfo = Births {} {
  var follower = following("B\na\n")
  packed = gzip.compress("B\na\nb\n")
  append("wt.log.1.gz", packed[..12])
  truncate("wt.log")
  append("wt.log", "B\nc\n")
  expect follower.passes(2, 1s) == ""
  append("wt.log.1.gz", packed[12..])
  expect follower.pass() == "b <copied> B c"
}

test "a file that can't be unpacked is admitted as a gap, once" with FileInfo = Births {} {
  var follower = following("B\n")
  packed = gzip.compress("B\nz\n")
  append("wt.log.1.z", if each(false, true) { packed[..12] } else { "BZh91AY&SY".bytes })
  append("wt.log", "a\n")
  expect follower.settle() == "<unreadable> a"
  follower.restart()
  expect follower.settle() == ""
}

test "no other compressed format is passed off as lines" with FileInfo = Births {} {
  var follower = following("B\n")
  magic: List<u8> = each(
    [0xfd, '7', 'z', 'X', 'Z', 0],
    ['P', 'K', 3, 4],
    [0x28, 0xb5, 0x2f, 0xfd],
    [0x04, 0x22, 0x4d, 0x18],
  )
  append("wt.log.1.z", concat([magic, "\npacked\n"]))
  expect follower.settle() == "<unreadable>"
}

test "a tar of a log isn't passed off as more lines" with FileInfo = Births {} {
  var follower = following("B\na\nb\n")
  rename("wt.log", "wt.log.1")
  append("wt.log", "B\n")
  expect follower.settle() == "B"
  header = "wt.log.1".pad_end(257, '\0') + "ustar  ".pad_end(255, '\0')
  append("wt.log.1.tar.gz", gzip.compress(header + "B\na\nb\n".pad_end(1536, '\0')))
  delete("wt.log.1")
  expect follower.settle() == "<unreadable>"
}

test "a hole in the rotated files' numbers is admitted as a gap" with FileInfo = Births {} {
  var follower = following("B\na\n")
  follower.restart()
  rename("wt.log", "wt.log.3")
  append("wt.log", "B\nb\n")
  (name, expected) = each(("wt.log.1", "<missed> B b B c"), ("wt.log.2", "B b <missed> B c"))
  rename("wt.log", name)
  append("wt.log", "B\nc\n")
  expect follower.settle() == expected
}

test "logs land in order when their names come round again" with FileInfo = Births {} {
  append("wt-1.log", "B\na\n")
  var follower = Follower { turbine: new_turbine(), archive: Archive.open("out") }
  expect follower.pass() == "B a"
  follower.restart()
  append("wt-2.log", "B\nb\n")
  _ = tasks.sleep(1s)
  truncate("wt-1.log")
  append("wt-1.log", "B\nc\n")
  expect follower.settle() == "<lost> B b B c"
}

type RingSize = Int where 2 <= it <= 11
type Naming = ascending | descending | dated

// Each log gets the next of `size` live names, whose last file is truncated or deleted first.
test "logs land in the order of their writing, however their live names are reused" (
  size: RingSize,
  naming: Naming,
  is_truncated: Bool,
  looks: [Bool; 14],
  births: Births,
) with FileInfo = births {
  var follower = Follower { turbine: new_turbine(), archive: Archive.open("out") }, added = ""
  for day, has_look in looks {
    name = match naming {
      :ascending => "wt-{day % size}.log"
      :descending => "wt-{size - day % size}.log"
      :dated => "wt-{20270101 + day}.log"
    }

    _ = tasks.sleep(1s)
    if io.exists(path(name)) {
      if is_truncated { truncate(name) } else { delete(name) }
    }

    append(name, "B\n{day}\n")

    // No follower can tell that a file it has never seen was used before.
    if has_look or day < size {
      follower.restart()
      added.add(" {follower.settle()}")
    }
  }

  follower.restart()
  days = "{added} {follower.settle()}".words().filter_map(word => word.to_int())
  expect days.is_sorted() and Set.of(days).size == days.size
  expect List.filled_by(size, back => looks.size - 1 - back).all(day => days.has(day))
}

test "a deleted file that can no longer be read leaves a gap, and holds nothing up"
    with FileInfo = Births {} {
  var follower = following("B\na\n")
  delete("wt.log")
  Disk.read_at.answer_next(:failed(:other))
  expect follower.pass() == "<lost>"
}

test "a stray file costs the live log nothing, even if it's named like a rotation"
    with FileInfo = Births {} {
  stray = each("service.log", "wt-service.log", "service.log.1", "notes/visit.log", "wt.log.txt")
  io.make_folders("farm/T1/notes")
  if each(false, true) { append(stray, "visit\n") }
  var follower = following("B\na\n")
  append(stray, "more\n")
  expect follower.settle().count("more") == 1
  append("wt.log", "ha")
  expect follower.settle() == ""
  append("wt.log", "lf\n")
  copy_and_truncate("wt.log.1")
  append("wt.log", "B\nb\n")
  expect follower.settle() == "half <copied> B b"
  follower.restart()
  truncate("wt.log")
  expect follower.settle() == "<lost>"
}

test "a live log isn't taken for a copy of a later file that has all of it"
    with FileInfo = Births {} {
  append("wt.log", "B\nlong line\n")
  duplicate("wt.log", "service.log")
  var follower = following("")
  if each(false, true) { append("service.log", "visit\n") }
  _ = follower.settle()
  append("wt.log", "a\n")
  delete("wt.log")
  expect follower.pass() == "a"
}

test "another log's late writer doesn't hold the live log up" with FileInfo = Births {} {
  append("service.log", "visit\n")
  var follower = following("B\n")
  _writer = io.open_to_write("farm/T1/service.log")
  rename("service.log", "service.log.1")
  append("service.log", "held\n")
  append("wt.log", "a\n")
  expect follower.pass() == "a"
}

test "a stray log that goes unreported doesn't cover for a missed one" with FileInfo = Births {} {
  append("service.log", "visit\n")
  var follower = following("B\na\n")
  rename("service.log", "away")
  for contents in ["B\nb\n", "B\nc\n"] {
    delete("wt.log")
    follower.turbine.folder.removals.report(:removed("wt.log"))
    append("wt.log", contents)
  }

  expect follower.settle() == "<missed> B c"
}

test "when the kernel's reports overflow, any removal may stand for several"
    with FileInfo = Births {} {
  var follower = following("B\na\n")
  is_deleted = each(false, true)
  if is_deleted { delete("wt.log") } else { rename("wt.log", "wt.log.1") }
  append("wt.log", "B\nb\n")
  follower.turbine.folder.removals.lose_reports()
  expect follower.settle() == if is_deleted { "<missed> B b" } else { "B b" }
}

test "a late line in a finished log doesn't cover for a missed one"
    with FileInfo = Births { are_kept: each(false, true) } {
  append("wt.log.1", "B\nz\n")
  var follower = following("B\na\n")
  append("wt.log.1", "late\n")
  expect follower.pass().contains("late")
  for contents in ["B\nb\n", "B\nc\n"] {
    delete("wt.log")
    follower.turbine.folder.removals.report(:removed("wt.log"))
    append("wt.log", contents)
  }

  expect follower.settle() == "<missed> B c"
}

test "a log that's missed after a deleted one has its gap after that one's lines"
    with FileInfo = Births {} {
  var follower = following("B\n")
  for contents in ["a\n", "B\nb\n"] {
    append("wt.log", contents)
    delete("wt.log")
    follower.turbine.folder.removals.report(:removed("wt.log"))
  }

  expect follower.settle() == "a <missed>"
}

test "a log stays in its series, whatever it's renamed to" with FileInfo = Births {} {
  var follower = following("B\nha")
  name = each("previous.log", "wt.old.log", "20270101.log.old")
  rename("wt.log", name)
  expect follower.settle() == ""
  follower.restart()
  append("wt.log", "B\nb\n")
  expect follower.settle() == "ha… B b"
  follower.restart()
  delete(name)
  expect follower.settle() == ""
}

test "a log is finished from a copy that's named after no log" with FileInfo = Births {} {
  append("service.log", "visit\n")
  var follower = following("B\na\n")
  append("wt.log", "b\n")
  copy_and_truncate(each("wt.old.log", "previous.log.1"))
  expect follower.settle() == "b <copied>"
}

test "a log that's rewritten to the same size just as it's finished is looked at again"
    with FileInfo = Births {} {
  var follower = following("B\nhalf")
  var log = copy follower.archive.place["T1"].logs[0]
  var pass = Pass { tag: "T1", linger: 5s }
  truncate("wt.log")
  append("wt.log", "B\na\nb\n")
  expect pass.finish(edit log, edit follower.turbine.folder.files[0]) fails io.Error {
    reason: :changed,
    ..,
  }
}

// How a log's name goes while its writer still has it open.
type Deletion = deleted | gzipped | renamed_over | moved_out | dated_and_deleted

table Lull  | time: Duration {
  brief     | 2s
  long      | 10s
  very_long | 40m
}

type Event = write | write_half | lull(Lull) | rotate_next | restart

// Writes to a log that's been deleted, and keeps track of which of its lines have to land.
type LateWriter {
  file: io.File,
  lines: Int = 0,
  is_in_line: Bool = false,
  quiet_for: Duration = 0s,
  is_past_limit: Bool = false,
  owed: List<Text> = [],
}

fn LateWriter.write(edit self, ends_line: Bool) {
  if @is_in_line and not ends_line { return }
  if not replace(edit @is_in_line, not ends_line) { @file.add("late") }
  @quiet_for = 0s
  if not ends_line { return }
  @lines += 1
  @file.add("{@lines}\n")
  if not @is_past_limit { @owed.push("late{@lines}") }
}

fn Follower.records(edit self) -> List<Text> {
  @archive.commit()
  io.read_text("out/archive.tsv").lines().map(record => "{record}")
}

fn Follower.late_lines(edit self) -> List<Text> {
  late = @records().filter(record => record.contains("\tline\t") and record.contains("late"))
  expect late.all(record => record.starts_with("T1\t1:"))
  late.map(record => summarize(record))
}

test "a deleted log's late lines land once, as they come, and with no gap, until it's let go" (
  deletion: Deletion,
  is_rename_seen: Bool,
  events: List<Event>,
  births: Births,
) with FileInfo = births {
  is_dated = deletion is :dated_and_deleted
  first = if is_dated { "wt-1.log" } else { "wt.log" }
  append(first, "B\na\n")
  var follower = Follower { turbine: new_turbine(), archive: Archive.open("out") }
  var writer = LateWriter { file: io.open_to_write(path(first)) }, logs = 2
  _ = follower.settle()
  if deletion is :gzipped { rename(first, "wt.log-1") }
  if is_rename_seen { _ = follower.pass() }
  match deletion {
    :deleted | :dated_and_deleted => delete(first)
    :gzipped => compress("wt.log-1")
    :moved_out => io.rename(path(first), "shipped")
    :renamed_over => {
      append(".new", "")
      rename(".new", first)
    }
  }

  append(if is_dated { "wt-2.log" } else { "wt.log" }, "B\nb2\n")
  _ = follower.pass()
  for event in events {
    match event {
      :write | :write_half => writer.write(event is :write)
      :lull(lull) => {
        _ = tasks.sleep(lull.time)
        writer.quiet_for += lull.time
      }
      :rotate_next => {
        if not is_dated { rename("wt.log", "wt.log-{logs}") }
        logs += 1
        append(if is_dated { "wt-{logs}.log" } else { "wt.log" }, "B\nb{logs}\n")
      }

      // Until the next log has landed, a restart leaves a gap for a deleted one.
      :restart if follower.records().any(record => record.ends_with("b2")) => {
        follower.restart()
        writer.is_past_limit = true
      }
      :restart => {}
    }

    _ = follower.pass()
    if writer.quiet_for >= 1h or logs > 2 { writer.is_past_limit = true }
    expect follower.late_lines().first_items(writer.owed.size) == writer.owed
  }

  // Nothing is held after an hour that a new follower wouldn't hold.
  _ = follower.passes(4, 30m)
  open_files = Fs.open_count()
  follower.restart()
  expect follower.settle() == "" and Fs.open_count() == open_files

  landed = follower.late_lines()
  expect landed == List.filled_by(landed.size, at => "late{at + 1}")
  expect follower.records().count(record => record.contains("\tline\tb")) == logs - 1
  expect not follower.records().any(record => record.contains("\tgap\t"))
}

// Returns a follower that has finished a deleted log with these contents, and that log's writer.
fn following_deleted(contents: Str) -> (Follower, io.File) {
  var follower = following(contents)
  writer = io.open_to_write(path("wt.log"))
  delete("wt.log")
  append("wt.log", "B\nb\n")
  expect follower.settle().ends_with("B b")
  (follower, writer)
}

test "a deleted log is let go after an hour's quiet, or when the next is rotated in any way"
    with FileInfo = Births {} {
  var (follower, writer) = following_deleted("B\na\n")
  writer.add("late\nha")
  expect follower.passes(2, 29m) == "late"
  match each(0..5) {
    0 => _ = tasks.sleep(2m)
    1 => rename("wt.log", "wt.log.1")
    2 => delete("wt.log")
    3 => truncate("wt.log")
    else => copy_and_truncate("wt.log.1")
  }

  expect follower.pass().starts_with("ha…")
  writer.add("lf\n")
  expect not follower.settle().contains("lf")
}

test "a deleted log's fragment lands once, and lands whole too if it's ended late"
    with FileInfo = Births {} {
  var (follower, writer) = following_deleted("B\nha")
  is_ended = each(false, true)
  if is_ended { writer.add("lf\n") }
  expect follower.passes(4, 1h) == if is_ended { "half" } else { "" }
}

test "late lines don't hold the next log up, even if they never stop" with FileInfo = Births {} {
  var (follower, writer) = following_deleted("B\na\n")
  for _ in 0..3 {
    writer.add("late\n")
    append("wt.log", "next\n")
    expect follower.passes(1, 1s) == "late next"
  }
}

test "a deleted log that's never quiet is let go a linger after the next is rotated"
    with FileInfo = Births {} {
  var follower = following("B\n")
  writer = io.open_to_write(path("wt.log"))
  delete("wt.log")
  append("wt.log", "B\nb\n")
  expect follower.pass() == ""
  rename("wt.log", "wt.log.1")
  for expected in ["a", "a", "a B b", "a", ""] {
    writer.add("a\n")
    expect follower.passes(1, 3s) == expected
  }
}

test "a deleted log with no successor is let go after an hour's quiet, with no gap"
    with FileInfo = Births {} {
  var follower = following("B\nha")
  delete("wt.log")
  expect follower.passes(2, 59m) == ""
  open_files = Fs.open_count()
  expect follower.passes(2, 1s) == "ha…" and Fs.open_count() == open_files - 1
  follower.restart()
  expect follower.settle() == ""
}

test "late lines aren't read again if their file comes back" with FileInfo = Births {} {
  var follower = following("B\na\n")
  writer = io.open_to_write(path("wt.log"))
  rename("wt.log", "away")
  append("wt.log", "B\nb\n")
  expect follower.settle() == "B b"
  writer.add("late\n")
  expect follower.pass() == "late"
  if each(false, true) { follower.restart() }
  rename("away", "wt.log.1")
  writer.add("later\n")
  expect follower.settle() == "later"
}

test "a deleted log's last lines land even if many rotations pass before the next look"
    with FileInfo = Births {} {
  var (follower, writer) = following_deleted("B\na\n")
  writer.add("late\n")
  for day in 10..30 {
    rename("wt.log", "wt.log-{day}")
    append("wt.log", "B\n{day}\n")
  }

  expect follower.pass().starts_with("late B 10")
}

test "a log that's gzipped while it waits for its number still gets its late lines"
    with FileInfo = Births {} {
  var follower = following("B\na\n")
  rename("wt.log", "wt.log.3")
  append("wt.log", "B\nb\n")
  writer = io.open_to_write(path("wt.log"))
  expect follower.pass() == ""
  rename("wt.log", "wt.log.2")
  compress("wt.log.2")
  rename("wt.log.2.gz", "wt.log.1.gz")
  rename("wt.log.3", "wt.log.2")
  append("wt.log", "B\nc\n")
  expect follower.settle() == "B b <copied> B c"
  writer.add("late\n")
  expect follower.settle() == "late"
}

test "a half-written .gz that's named after no log holds up one that may have been rotated to it"
    with FileInfo = Births {} {
  (start, is_restarted) = each(("B\na\n", false), ("B\na\n", true), ("B\n", true))
  var follower = following(start)
  if is_restarted { follower.restart() }
  append("wt.log", "b\n")
  packed = gzip.compress(io.read(path("wt.log")))
  append("old.log.1.gz", packed[..12])
  is_deleted = each(false, true)
  if is_deleted { delete("wt.log") } else { truncate("wt.log") }
  append("wt.log", "B\nc\n")
  expect follower.passes(2, 1s) == ""
  append("old.log.1.gz", packed[12..])
  doubt = if start == "B\n" { "<lookalike> " } else { "" }
  expect follower.settle()
    == if is_deleted and not is_restarted { "b B c" } else { "{doubt}b <copied> B c" }
}

test "a copy of a waiting log doesn't land under another name" with FileInfo = Births {} {
  var follower = following("B\nlong line\n")
  packed = gzip.compress("B\nz\n")
  append("wt.log.1.gz", packed[..12])
  append("wt.log", "a\n")
  duplicate("wt.log", each("backup.log", "backup.log.1"))
  expect follower.passes(2, 1s) == ""
  append("wt.log.1.gz", packed[12..])
  expect follower.settle() == "a B z <copied>"
}

test "a log that's missed while its series waits has its gap afterwards" with FileInfo = Births {} {
  var follower = following("B\na\n")
  append("wt.log.9.gz", gzip.compress("B\nz\n")[..12])
  are_reports_lost = each(false, true)
  for contents in ["B\nb\n", "B\nc\n"] {
    delete("wt.log")
    if not are_reports_lost { follower.turbine.folder.removals.report(:removed("wt.log")) }
    append("wt.log", contents)
  }

  if are_reports_lost { follower.turbine.folder.removals.lose_reports() }
  expect follower.passes(4, 1s) == ""
  expect follower.settle() == "<unreadable> <missed> B c"
}

// What happens to a file while the follower may not read it, and how that ends.
type Meanwhile = grow | rename | look | restart
type Outcome = allowed | deleted | moved_out | renamed_over | made_again | truncated

// With `is_behind_another`, the file can be read, but waits for an older one that can't.
test "a file that couldn't be read has one gap if its lines have gone, and none if it stays" (
  was_read_before: Bool,
  is_behind_another: Bool,
  meanwhile: List<Meanwhile>,
  outcome: Outcome,
  is_restarted: Bool,
) with FileInfo = Births {} {
  var name = "service.log", written = "old visit"
  if is_behind_another { append("service.log-0", "") }
  if was_read_before { append(name, "old\n") }
  var follower = following("B\n")
  follower.restart()
  append(name, if was_read_before { "visit\n" } else { "old\nvisit\n" })
  file_details.chmod(path(if is_behind_another { "service.log-0" } else { name }), 0)
  expect follower.pass() == ""

  mode = if is_behind_another { 0o644 } else { 0 }
  for at, event in meanwhile {
    match event {
      :grow => {
        file_details.chmod(path(name), 0o644)
        append(name, "more\n")
        file_details.chmod(path(name), mode)
        written.add(" more")
      }
      :rename => {
        rename(name, "service.log-{at + 1}")
        name = "service.log-{at + 1}"
        append("service.log", "")
      }
      :look => expect follower.pass() == ""
      :restart => follower.restart()
    }
  }

  if is_restarted { follower.restart() }
  if is_behind_another { file_details.chmod(path("service.log-0"), 0o644) }
  file_details.chmod(path(name), 0o644)
  match outcome {
    :allowed => {}
    :deleted => delete(name)
    :moved_out => io.rename(path(name), "shipped")
    :truncated => truncate(name)
    :renamed_over => {
      append(".new", "")
      rename(".new", name)
    }
    :made_again => {
      delete(name)
      append(name, "x".repeat(written.size + 1))
    }
  }

  var added = follower.settle()
  follower.restart()
  added += follower.settle()
  expected = if was_read_before { written.trim_prefix("old ") } else { written[..] }
  if outcome is :allowed { expect added == expected }
  expect added.starts_with(expected) or added.count("<lost>") == 1
}

test "a forbidden log that's renamed isn't taken for another's rotation" with FileInfo = Births {} {
  var follower = following("B\n")
  append("service.log", "visit\n")
  file_details.chmod(path("service.log"), 0)
  expect follower.pass() == ""
  rename("service.log", "service.log.1")
  for line in ["a", "b"] {
    follower.restart()
    append("wt.log", "{line}\n")
    expect follower.pass() == line
  }

  file_details.chmod(path("service.log.1"), 0o644)
  expect follower.settle() == "visit"
}

test "a log that's missed among forbidden ones isn't put down to another series"
    with FileInfo = Births {} {
  var follower = following("B\n")
  for _ in 0..2 {
    append("service.log", "visit\n")
    file_details.chmod(path("service.log"), 0)
    _ = follower.pass()
    delete("service.log")
    follower.turbine.folder.removals.report(:removed("service.log"))
  }

  expect follower.settle() == "<missed> <lost>"
  expect follower.records()
    .all(record => record.starts_with("T1\t0:") == record.contains("\tgap\t"))
}

test "a finished log's deleted file that fails is let go, with a gap if it was seen to have more"
    with FileInfo = Births {} {
  var (follower, writer) = following_deleted("B\na\n")
  writer.add("late\n")
  append("wt.log", "c\n")
  (reads, expected) = each((0, "c"), (3, "<lost> c"))
  var disk = BadDisk { reads_left: Map.of_pairs([(writer.stat().inode, reads)]) }
  with Disk = edit disk { expect follower.settle() == expected }
  expect follower.turbine.late_files.is_empty()
}
