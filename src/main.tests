// These tests run the real main on a simulated machine.
import codec
import file_details
import gzip
import io
import sim
import tasks
import server/scenarios {
  CommandResult, becomes_true, main_host, power_loss, read_file, remove_file, run_command,
  start_command, wait, write_file,
}
import ./controller {
  append, compress, compress_and_keep, delete, duplicate, link, path, rename, summarize, symlink,
  truncate,
}

with scenarios

fn on_farm(scene: fn()) { scenarios.run(main, autostart: false, scene) }

fn gather() -> CommandResult { run_command("farm out --once --banner-bytes 2") }

fn archived() -> Text { summarize(read_file("out/archive.tsv") else "") }

test "lines are tagged by turbine, and a second run adds only what's new" {
  on_farm(() => {
    write_file("farm/T1/wt.log", "B\na\n")
    write_file("farm/T2/events.log", "B\n")
    expect gather() == CommandResult {}
    append("wt.log", "b\n")
    expect gather() == CommandResult {}
    expect read_file("out/archive.tsv")
      == "T1\t1:0\tline\tB\nT1\t1:2\tline\ta\nT2\t1:0\tline\tB\nT1\t1:4\tline\tb\n"
  })
}

test "each line lands once and in order, whatever kills the follower or fails its disk" {
  on_farm(() => {
    append("wt.log", "B\na\n")
    expect gather().exit_code == 0
    append("wt.log", "b\nhal")
    rename("wt.log", "wt.log.1")
    append("wt.log", "B\nc\n")
    _ = simulate(() => gather())
    expect gather().exit_code == 0
    power_loss()
    expect archived() == "B a b hal… B c"
  })
}

test "each gap lands once and in its place, whatever kills the follower or fails its disk" {
  on_farm(() => {
    append("wt.log", "B\na\n")
    expect gather().exit_code == 0
    truncate("wt.log")
    append("wt.log", "B\nb\n")
    rename("wt.log", "wt.log.1")
    compress("wt.log.1")
    append("wt.log", "B\nc\n")
    _ = simulate(() => gather())
    expect gather().exit_code == 0
    power_loss()
    expect archived() == "B a <lost> B b <copied> B c"
  })
}

test "followers that start together don't repeat a line" {
  on_farm(() => {
    append("wt.log", "B\na\n")
    results = simulate(only: [], () => tasks.map_index(3, _ => gather()))
    expect results.all(run => run.exit_code == 0 or run.stderr.contains("another follower"))
    expect archived() == "B a"
  })
}

test "a turbine that can't be read is reported, and doesn't stop the others" {
  on_farm(() => {
    write_file("farm/T0/wt.log", "z\n")
    append("wt.log", "a\n")
    file_details.chmod("farm/T0/wt.log", 0)
    result = gather()
    expect result.exit_code == 1 and result.stderr.contains("can't read turbine T0")
    expect archived() == "a"
  })
}

// Something that a follower waits for, and that may never end.
type Endless = copying | compressing

test "a single run ends whatever it's kept waiting for, and the next one has the rest" {
  on_farm(() => {
    endless = each(Endless.all)
    written = "a\n".repeat(100)
    (name, contents): (Str, List<u8>) = match endless {
      :copying => ("wt.log.bak", copy written.bytes)
      :compressing => ("wt.log.1.gz", gzip.compress(List.filled_by(200, at => "{at}\n").join("")))
    }

    write_file("farm/T2/wt.log", "z\n")
    append("wt.log", written)
    append(name, contents[..10])
    follower = start_command("farm out --once --banner-bytes 2")
    for at in 10..110 {
      wait(1s)
      append(name, contents[at..at + 1])
    }

    expect follower.wait_for_exit(0s) == 1 and follower.stderr().contains("gave up on turbine T1")
    expect archived().contains("z")
    append(name, contents[110..])
    expect gather() == CommandResult {}
    expect archived().words().filter(word => word == "a").size == 100
  })
}

test "a turbine's name can't end a field or a record" {
  on_farm(() => {
    write_file("farm/T\t1\n/wt.log", "a\n")
    expect gather() == CommandResult {}
    expect read_file("out/archive.tsv") == `T\t1\n` + "\t1:0\tline\ta\n"
  })
}

test "the farm is left as it was" {
  on_farm(() => {
    append("wt.log.1", "B\na\nhal")
    compress_and_keep("wt.log.1")
    append("wt.log", "B\nb\n")
    before = snapshot_farm()
    expect gather() == CommandResult {}
    expect archived() == "B a hal… <copied> B b" and snapshot_farm() == before
  })
}

fn snapshot_farm() -> List<(Text, io.Stat)> {
  io.walk("farm", _ => true).map(entry => (entry.name, entry.stat))
}

test "a missing farm, or an archive inside it, is refused" {
  on_farm(() => {
    expect gather().exit_code == 1 and read_file("out/archive.tsv") is none
    append("wt.log", "a\n")
    expect run_command("farm farm/out").exit_code == 2
  })
}

test "a running follower picks up new lines and new turbines, and saves them when it's stopped" {
  on_farm(() => {
    append("wt.log", "a\n")
    follower = start_command("farm out")
    expect becomes_true(1s, () => archived() == "a")
    expect gather().stderr.contains("another follower")
    write_file("farm/T2/wt.log", "b\n")
    expect becomes_true(2s, () => archived() == "a b")

    // Only the watch can be this quick.
    append("wt.log", "c\n")
    wait(60ms)
    follower.signal(:term)
    expect follower.wait_for_exit(1s) == 0 and follower.stderr() == ""
    expect archived() == "a b c"
  })
}

test "a follower that can't watch polls" {
  on_farm(() => {
    append("wt.log", "a\n")
    main_host().edit_disk(disk => { disk.max_watches = 0 })
    follower = start_command("farm out")
    wait(1s)
    append("wt.log", "b\n")
    expect becomes_true(2s, () => archived() == "a b")
    expect follower.stderr().contains("only polling")
  })
}

test "a log that comes and goes while the follower is held up is admitted as a gap" {
  on_farm(() => {
    append("wt.log", "a\n")
    _ = start_command("farm out --linger 1s")
    wait(1s)
    delete("wt.log")
    append("wt.log", "b\n")
    expect becomes_true(3s, () => archived() == "a b")

    main_host().pause(1s)
    for line in ["c\n", "d\n"] {
      delete("wt.log")
      append("wt.log", line)
    }

    wait(5s)
    expect archived() == "a b <missed> d"
  })
}

test "so is one that's renamed over, or moved out of the folder" {
  on_farm(() => {
    append("wt.log", "a\n")
    _ = start_command("farm out --linger 1s")
    wait(5s)
    main_host().pause(1s)
    is_moved_out = each(false, true)
    for line in ["b", "c"] {
      if is_moved_out { io.rename(path("wt.log"), "shipped") }
      append(".new", "{line}\n")
      rename(".new", "wt.log")
    }

    wait(5s)
    expect archived() == "a <missed> c"
  })
}

test "no log is said to be missed when a link to the current one is moved on" {
  on_farm(() => {
    is_hard = each(false, true)
    for day in 1..=2 {
      append("wt-0{day}.log", "day{day}\n")
      delete("wt.log")
      if is_hard { link("wt-0{day}.log", "wt.log") } else { symlink("wt-0{day}.log", "wt.log") }
      if day == 1 { _ = start_command("farm out --linger 1s") }
      wait(4s)
    }

    expect archived() == "day1 day2"
  })
}

test "no log is said to be missed when a folder that's named like one is removed" {
  on_farm(() => {
    append("wt.log", "a\n")
    io.make_folders(path("old.logs"))
    _ = start_command("farm out")
    wait(1s)
    delete("old.logs")
    wait(1s)
    expect archived() == "a"
  })
}

test "a link to a turbine's folder isn't a second turbine" {
  on_farm(() => {
    append("wt.log", "a\n")
    file_details.make_symlink("T1", "farm/alias")
    expect gather().stderr.contains("ignoring alias") and archived() == "a"
  })
}

test "nor is a link that's left in place of a turbine's folder" {
  on_farm(() => {
    append("wt.log", "a\n")
    expect gather().exit_code == 0
    io.rename("farm/T1", "farm/T2")
    file_details.make_symlink("T2", "farm/T1")
    write_file("farm/T2/wt.log.1", "z\n")
    expect gather().stderr.contains("ignoring T1") and archived().count("z") == 1
  })
}

type StandIn = nothing | file | link_inside | link_outside | broken_link

test "a turbine whose folder has gone is ended alike, whatever has its name now" {
  on_farm(() => {
    append("wt.log", "a\n")
    expect gather().exit_code == 0
    io.rename("farm/T1", "farm/.old")
    write_file("elsewhere/wt.log", "b\n")
    match each(StandIn.all) {
      :nothing => {}
      :file => write_file("farm/T1", "b\n")
      :link_inside => file_details.make_symlink(".old", "farm/T1")
      :link_outside => file_details.make_symlink("../elsewhere", "farm/T1")
      :broken_link => file_details.make_symlink("nowhere", "farm/T1")
    }

    expect gather().exit_code == 0 and archived() == "a <lost>"
  })
}

test "a rotation can come between any two of the follower's file operations" {
  on_farm(() => {
    append("wt.log", "B\na\n")
    expect gather().exit_code == 0
    append("wt.log", "b\n")
    (operation, is_copied) = (each(1..=100), each(false, true))
    (_, rotation) = sim.pause_at_file_operation(
      operation,
      1m,
      () => gather(),
      _ => {
        {
          if is_copied {
            duplicate("wt.log", "wt.log.1")
            truncate("wt.log")
          } else {
            rename("wt.log", "wt.log.1")
          }

          append("wt.log", "B\nc\nd\ne\n")
        } catch e {
          panic("the rotation failed: {e}")
        }
      },
    )
    if operation == 100 { expect rotation is none }  // So no operation was left out.
    if rotation is none { return }
    expect gather().exit_code == 0
    expect archived() == if is_copied { "B a b <copied> B c d e" } else { "B a b B c d e" }
  })
}

// Rewrites a file in place, and returns what the next run adds to the archive.
fn gather_after(name: Str, contents: Str) -> Text {
  before = archived().size
  append(name, "")
  truncate(name)
  append(name, contents)
  expect gather() == CommandResult {}
  "{archived()[before..].trim()}"
}

test "a stray log doesn't end the turbine's own, or hide its loss" {
  on_farm(() => {
    expect gather_after("wt.log", "B\nw1\n") == "B w1"
    expect gather_after("service.log", "visit\n") == "visit"
    expect gather_after("wt.log", "B\nw1\nrpm=") == ""
    expect gather_after("wt.log", "B\nw1\nrpm=1") == ""
    expect gather_after("wt.log", "B\nw1\nrpm=14\n") == "rpm=14"
    expect gather_after("wt.log", "B\nw4\n") == "<lost> B w4"
  })
}

test "a log beside a stray one is read to its end when it's deleted" {
  on_farm(() => {
    append("wt.log", "w1\n")
    _ = start_command("farm out --banner-bytes {each(2, 65536)}")
    wait(1s)
    append("service.log", "visit\n")
    wait(7s)
    append("wt.log", "w2\n")
    wait(7s)
    main_host().pause(1s)
    append("wt.log", "w3\n")
    delete("wt.log")
    append("wt.log", "w4\n")
    wait(8s)
    expect archived() == "w1 visit w2 w3 w4"
  })
}

test "a new dated name ends the log before it, which can then be cleared away" {
  on_farm(() => {
    expect gather_after("wt-20270101.log", "B\na1\nhal") == "B a1"
    expect gather_after("wt-20270102.log", "B\na2\n") == "hal… B a2"
    delete("wt-20270101.log")
    expect gather_after("wt-20270102.log", "B\na2\na3\n") == "a3"
  })
}

// The place that version 1 saved once service.log had wrongly ended wt.log, and its archive.
const old_place = """
  v2AmUOtGZD2DdzH4xSr6GERAYkJUMYR/ELNohHfn7gJgogwJLt8wIDJ2ay9ys4gvlvub662Zy6zO
  qf0ARnd0LmxvZwABgoer/Pof5nvDFbER16YJ4IIkH7W1CYKHq/z6H+Z7wxWxEdemCeAAgoer/PoA
  AIKHq/z6HxxWrtIfPxq2BYJ5BgUHH1cin+5fHPgYGkFAmABLc2VydmljZS5sb2cAAuDggiQftbUG
  goer/PofEMgiVRnEXAUG4Bgdgoer/PoAAIKHq/z6HxDIIlUZxFwFBoJ5BgUHH1Sg9fFfHPgYGlFA
  mGA=
  """

const old_archive =
  "T1\t1:0\tline\tB\nT1\t1:2\tline\tw1\nT1\t1:5\tfragment\trpm=\nT1\t2:0\tline\tvisit\n"

test "an archive from before there were series carries on, with no repeat and no silent loss" {
  on_farm(() => {
    write_file("out/place", codec.from_base64(old_place.replace("\n", "")) else panic("not base64"))
    write_file("out/archive.tsv", old_archive)
    append("service.log", "visit\n")
    was_rotated = each(false, true)
    if was_rotated { append("wt.log.1", "B\nw1\nrpm=") }

    // These files have other inodes than the saved ones, so they count as copies.
    first = if was_rotated { "<copied>" } else { "<lost>" }
    expect gather_after("wt.log", "B\nw2\n") == "{first} <copied> B w2"
  })
}

test "copying, truncating and compressing between two looks gives only the copied gap" {
  on_farm(() => {
    append("wt.log", "B\na\n")
    _ = start_command("farm out")
    wait(8s)
    for line in ["b", "c"] {
      main_host().pause(1s)
      if line == "c" { rename("wt.log.1.gz", "wt.log.2.gz") }
      duplicate("wt.log", "wt.log.1")
      truncate("wt.log")
      compress("wt.log.1")
      append("wt.log", "B\n{line}\n")
      wait(8s)
    }

    expect archived() == "B a <copied> B b <copied> B c"
  })
}

// What a follower that's otherwise held up gets to do at some point in a rotation.
table Chance | time: Duration {
  nothing    | 0s
  look       | 600ms
  settle     | 2s
}

fn allow(chance: Chance) {
  if chance is :nothing { return }
  main_host().pause(0s)
  wait(chance.time)
  main_host().pause(1h)
}

type Compression = at_once | delayed | skipped
data Rotation { is_copied: Bool, compression: Compression, chances: [Chance; 5] }
type Rotations = List<Rotation> where it.size <= 4

// Rotates as logrotate does, for the `count`th time.
fn rotate(rotation: Rotation, count: Int) {
  append("wt.log", "end{count}\n")
  allow(rotation.chances[0])
  for n in reverse 1..count {
    for suffix in ["", ".gz"] {
      if io.exists(path("wt.log.{n}{suffix}")) {
        rename("wt.log.{n}{suffix}", "wt.log.{n + 1}{suffix}")
      }
    }
  }

  if rotation.is_copied { duplicate("wt.log", "wt.log.1") } else { rename("wt.log", "wt.log.1") }
  allow(rotation.chances[1])
  truncate("wt.log")
  append("wt.log", "B\nstart{count + 1}\n")
  allow(rotation.chances[2])

  name = if rotation.compression is :delayed { "wt.log.2" } else { "wt.log.1" }
  if rotation.compression is not :skipped and io.exists(path(name)) {
    append("{name}.gz", gzip.compress(io.read(path(name))))
    allow(rotation.chances[3])
    delete(name)
  }

  allow(rotation.chances[4])
}

// How a whole log goes before it's seen.
type Loss = deleted | compressed_and_deleted | compressed_and_moved_away

fn lose_a_log(loss: Loss) {
  delete("wt.log")
  append("wt.log", "B\nunseen\n")
  if loss is not :deleted { compress("wt.log") }
  match loss {
    :deleted => delete("wt.log")
    :compressed_and_deleted => delete("wt.log.gz")
    :compressed_and_moved_away => rename("wt.log.gz", "away")
  }

  append("wt.log", "B\nlast\n")
}

fn expect_missed_only_if_lost(rotations: [Rotation], loss: Loss?) {
  on_farm(() => {
    append("wt.log", "B\nstart1\n")
    _ = start_command("farm out --linger 1s")
    wait(1s)
    main_host().pause(1h)
    for at, rotation in rotations { rotate(rotation, at + 1) }
    if loss is some(way) { lose_a_log(way) }
    main_host().pause(0s)
    wait(5s)

    summary = archived()
    expect summary.contains("<missed>") == (loss is not none)
    if loss is not none { return }
    written = List.filled_by(rotations.size, at => " end{at + 1} B start{at + 2}")
    expect summary.words().filter(word => not word.starts_with("<")).join(" ")
      == "B start1" + written.join("")

    // A copy that sits beside its original for the whole linger is taken for a backup.
    if rotations.any(rotation => rotation.chances[1..4].has(:settle)) { return }

    // A copy is in doubt if none of its log had been read, since that was waiting for a renamed
    // one.
    is_mixed = rotations.any(rotation => rotation.is_copied != rotations[0].is_copied)
    doubts = if is_mixed { summary.count("<lookalike>") } else { 0 }
    expect summary.count("<") == summary.count("<copied>") + doubts
  })
}

test "a log is said to be missed just when one was, however the others are compressed" (
  rotations: Rotations,
  loss: Loss?,
) {
  expect_missed_only_if_lost(rotations, loss)
}

test "two compressed rotations and a loss can all come between two looks" {
  rotation = Rotation {
    is_copied: each(false, true),
    compression: each(Compression.all),
    chances: [:nothing; 5],
  }

  expect_missed_only_if_lost(
    [rotation, rotation],
    if each(false, true) { each(Loss.all) } else { none },
  )
}

test "one look at any point of a compressed rotation raises no alarm, and hides none" {
  var rotation = Rotation {
    is_copied: each(false, true),
    compression: :at_once,
    chances: [:nothing; 5],
  }

  rotation.chances[each(0..5)] = :look
  expect_missed_only_if_lost([rotation], if each(false, true) { Loss.deleted } else { none })
}

test "a compression can end between any two of a new follower's first file operations" {
  on_farm(() => {
    append("wt.log", "B\na\n")
    expect gather().exit_code == 0
    rename("wt.log", "wt.log.1")
    append("wt.log", "B\nb\n")
    compress_and_keep("wt.log.1")
    _ = sim.pause_at_file_operation(
      each(1..=100),
      1m,
      () => {
        _ = start_command("farm out --linger 1s")
        wait(4s)
      },
      _ => delete("wt.log.1") catch e { panic("gzip failed: {e}") },
    )
    expect archived().replace(" <copied>", "") == "B a B b"
  })
}

test "a log that's lost as soon as the follower has started isn't excused by older .gz files" {
  on_farm(() => {
    append("wt.log.1", "B\na\n")
    compress("wt.log.1")
    append("wt.log", "B\nb\n")
    _ = start_command("farm out --linger 1s")
    wait(100ms)
    main_host().pause(1h)
    lose_a_log(each(Loss.all))
    main_host().pause(0s)
    wait(5s)
    expect archived() == "B a <copied> B b <missed> B last"
  })
}

// How a controller gets rid of its live log, and puts the next one in its place.
type Exit = deleted | overwritten | moved_out | hidden
type Entrance = created | renamed | moved_in

data Turnover { is_renamed_first: Bool, is_gzipped_first: Bool, exit: Exit, entrance: Entrance }

fn Turnover.play(self, line: Str) {
  var name = "wt.log"
  if @is_renamed_first {
    rename(name, "wt.log.old")
    name = "wt.log.old"
  }

  if @is_gzipped_first {
    compress(name)
    name = "{name}.gz"
  }

  match @exit {
    :deleted => delete(name)
    :moved_out => io.rename(path(name), "shipped")
    :hidden => rename(name, ".trash")
    :overwritten => {
      append(".empty", "")
      rename(".empty", name)
    }
  }

  match @entrance {
    :created => append("wt.log", "{line}\n")
    :renamed => {
      append("wt.log.new", "{line}\n")
      rename("wt.log.new", "wt.log")
    }
    :moved_in => {
      write_file("incoming", "{line}\n")
      io.rename("incoming", path("wt.log"))
    }
  }
}

test "a log that comes and goes unseen has a gap, however it and the one before it came and went" (
  first: Turnover,
  second: Turnover,
  is_just_started: Bool,
) {
  on_farm(() => {
    append("wt.log.1", "z\n")
    compress("wt.log.1")
    append("wt.log", "a\n")
    _ = start_command("farm out --linger 1s")
    wait(if is_just_started { 100ms } else { 5s })
    main_host().pause(1h)
    first.play("unseen")
    second.play("last")
    main_host().pause(0s)
    wait(5s)
    expect archived() == "z <copied> a <missed> last"
  })
}

test "a writer's lock file raises no alarm" {
  on_farm(() => {
    append("wt.log", "B\n")
    _ = start_command("farm out")
    for line in ["w1", "w2", "w3"] {
      wait(3s)
      main_host().pause(100ms)
      append("wt.log.lock", "")
      append("wt.log", "{line}\n")
      delete("wt.log.lock")
    }

    wait(8s)
    expect archived() == "B w1 w2 w3"
  })
}

test "lock and pid files add no record, though a log may be named after a lock" {
  on_farm(() => {
    append("wt.log.pid", "4711\n")
    expect gather_after("wt.log", "B\nw1\n") == "B w1"
    write_file("farm/T1/wt.log.pid", "4712\n")
    expect gather_after("wt.log", "B\nw1\nw2\n") == "w2"
    append("wt.log.lock", "")
    append("wt.log.lck", "held\n")
    expect gather_after("wt.log", "B\nw1\nw2\nw3\n") == "w3"
    expect gather_after("door.lock.log", "open\n") == "open"
  })
}

test "nor does a lock file in a subfolder" {
  on_farm(() => {
    write_file("farm/T1/old/wt.log.1.lock", "9\n")
    expect gather_after("wt.log", "B\na1\n") == "B a1"
  })
}

// The place that version 2 saved once it had taken wt.log.pid for a log that was still unfinished.
const place_with_pid = """
  7nS/MVJInraDdzH4xSr6EUBiQlQxhQAAfxCzaIR35+4CAWChDwku3zAgMnZrL3KziPyKL5b7m3Od
  jqHrrZnLrM6p/QBKd3QubG9nLnBpZAAB4ODggiQftbUFgoer/PofdoIqplvPRy8F4EJ3dAAAgoer
  /PoAAIKHq/z6H3aCKqZbz0cvBYJ5BgUHH2V8DdLgNPgYGhpAmGA=
  """

test "an archive that has a pid file's lines carries on, with no gap for that file" {
  on_farm(() => {
    saved = codec.from_base64(place_with_pid.replace("\n", "")) else panic("not base64")
    write_file("out/place", saved)
    write_file("out/archive.tsv", "T1\t1:0\tline\t4711\n")
    if each(false, true) { append("wt.log.pid", "4711\n") }
    append("wt.log", "a\n")
    expect gather() == CommandResult {}
    expect read_file("out/archive.tsv") == "T1\t1:0\tline\t4711\nT1\t2:0\tline\ta\n"
  })
}

test "a slow writer's line lands after its log has been gzipped or deleted" {
  on_farm(() => {
    append("wt.log", "B\na1\n")
    writer = io.open_to_write(path("wt.log"))
    follower = start_command("farm out")
    wait(1s)
    is_gzipped = each(false, true)
    if is_gzipped { rename("wt.log", "wt.log.1") } else { delete("wt.log") }
    append("wt.log", "B\nb1\n")
    if is_gzipped { compress("wt.log.1") }
    wait(10s)
    writer.add("a2\n")
    wait(1s)
    expect archived() == "B a1 B b1 a2"

    follower.signal(:kill)
    wait(1s)
    expect run_command("farm out --once") == CommandResult {}
    expect archived() == "B a1 B b1 a2"
    expect (read_file("out/archive.tsv") else "").ends_with("T1\t1:5\tline\ta2\n")
  })
}

test "a log doesn't wait for another's .gz to be written" {
  on_farm(() => {
    append("wt.log", "B\nw1\n")
    if each(true, false) { append("alarm.log", "") }
    _ = start_command("farm out")
    wait(1s)
    packed = gzip.compress("alarm\n")
    for second in 0..20 {
      append("alarm.log.1.gz", packed[second..second + 1])
      wait(1s)
      if second == 2 { append("wt.log", "w2\n") }
      if second == 9 { truncate("wt.log") }
    }

    append("alarm.log.1.gz", packed[20..])
    wait(8s)
    expect archived().words().filter(word => not word.starts_with("<")).join(" ") == "B w1 w2 alarm"
  })
}

test "a log doesn't wait for another that may not be read" {
  on_farm(() => {
    append("wt.log", "B\nw1\n")
    follower = start_command("farm out")
    wait(1s)
    main_host().pause(1s)
    append("service.log", "visit\n")
    file_details.chmod(path("service.log"), 0)
    wait(2s)
    append("wt.log", "w2\n")
    wait(7s)
    truncate("wt.log")
    wait(1s)
    expect archived() == "B w1 w2 <lost>"
    file_details.chmod(path("service.log"), 0o644)
    wait(2s)
    expect archived() == "B w1 w2 <lost> visit"
    expect follower.stderr().count("can't read turbine T1") == 1
  })
}

test "a single run gathers the other logs, reports each file that it can't read, and fails" {
  on_farm(() => {
    forbidden: List<Text> = ["alarm.log.1", "service.log"]
    for name in forbidden + ["alarm.log", "wt.log"] { append(name, "{name}\n") }
    for name in forbidden { file_details.chmod(path(name), 0) }
    result = gather()
    expect result.exit_code == 1 and archived() == "wt.log"
    expect forbidden.all(name => result.stderr.count(name) == 1)
    expect result.stderr.lines().size == 2

    for name in forbidden { file_details.chmod(path(name), 0o644) }
    expect gather() == CommandResult {}
    expect archived() == "wt.log alarm.log.1 <copied> service.log alarm.log"
  })
}

test "a subfolder that can't be listed stops its turbine" {
  on_farm(() => {
    write_file("farm/T1/old/wt.log.1", "a\n")
    append("wt.log", "b\n")
    file_details.chmod(path("old"), 0)
    expect gather().exit_code == 1 and archived() == ""
    file_details.chmod(path("old"), 0o755)
    expect gather().exit_code == 0 and archived() == "a <copied> b"
  })
}

test "a file that goes before it could be read leaves a gap, even between two runs" {
  on_farm(() => {
    append("wt.log", "w1\n")
    append("service.log", "visit\n")
    file_details.chmod(path("service.log"), 0)
    if each(false, true) {
      _ = start_command("farm out")
      wait(5s)
      delete("service.log")
      wait(5s)
    } else {
      expect gather().exit_code == 1
      delete("service.log")
      for _ in 0..2 { expect gather() == CommandResult {} }
    }

    expect archived() == "w1 <lost>"
    expect (read_file("out/archive.tsv") else "").ends_with("(service.log)\n")
  })
}
