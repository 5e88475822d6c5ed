// What the follower remembers from one run to the next.
import bytes { Bytes }
import crc
import ./names
import ./records { Gap }

// Tells files apart, whatever they're named. An inode is often reused at once, so this has the time
// of birth too, in nanoseconds, if the disk keeps one. It leaves the device out, since a remount
// can renumber that.
pub data FileId { inode: Int, born: Int? }

// Stands for all of the first `size` bytes of a file, so a shared banner can't fool it.
pub data Fingerprint { size: Size = 0, checksum: u64 = 0 }

pub fn Fingerprint.of(bytes: [u8]) -> Fingerprint {
  Fingerprint { size: bytes.size, checksum: crc.crc64(0, bytes) }
}

pub fn Fingerprint.add(edit self, bytes: [u8]) {
  @size += bytes.size
  @checksum = crc.crc64(@checksum, bytes)
}

// Stands for the last bytes of a file that ended at `end`. If they change, the file was truncated,
// even if it has since grown back.
pub data Tail { end: Size = 0, bytes: Fingerprint = Fingerprint {} }

// What a turbine wrote between two rotations.
pub data Generation {
  number: Int,
  file: FileId,
  // The file's latest name.
  name: Text,
  // The part that's in the archive.
  archived: Fingerprint = Fingerprint {},
  // None of its records comes before this position in the archive.
  records_from: Size,
  // The start of the archived part, if this log has no records for it, as with a hole.
  skipped: Fingerprint = Fingerprint {},
  // How the file ended when it was last seen, which may be well past what's archived.
  seen: Tail = Tail {},
  // A gap to admit when this log next has its turn.
  pending_gap: Gap? = none,
  // Whether the file is a rotator's copy, and not the one that the turbine wrote to.
  is_copy: Bool = false,
  // All that it held when it was finished. After that, its file can go without leaving a gap.
  whole: Fingerprint? = none,
  // Whether its file had no name when it was last seen.
  was_deleted: Bool = false,
  // If its file has gone, the turbine's `last_number` at that time.
  gone_since: Int? = none,
  // The series that it was written in, whatever its file is renamed to. It's none for a file that
  // has a rotated name, though no log had been rotated.
  series: Text? = none,
  // Its size when it was last taken to be finished, if it has been reopened since. Any fragment
  // that ends there is in the archive.
  reopened_at: Size? = none,
  // Whether a `missed` gap is to be admitted once its lines have been read.
  precedes_missed_log: Bool = false,
}

// Only its own series can succeed a log that has one.
pub fn Generation.follows(self, earlier: Generation) -> Bool {
  @number > earlier.number and (earlier.series is none or @series == earlier.series)
}

pub fn Generation.reopen(edit self) {
  if @whole.take() is some(whole) { @reopened_at = whole.size }
}

pub fn Generation.doubt(edit self, gap: Gap) { @pending_gap = @pending_gap else gap }

// A file that only repeats what's been archived from another. `series` is that of its name.
pub data Spare { file: FileId, contents: Fingerprint, series: Text? = none }

// A file that has been seen, but not read.
pub data Unread {
  inode: Int,
  name: Text,
  // Its size as it's stored.
  size: Int,
  // A time that's no earlier than its birth, in nanoseconds.
  existed_by: Int?,
  // The series of the live name that it has had, if any.
  series: Text? = none,
}

// One turbine's logs, oldest first.
pub data History {
  logs: List<Generation> = [],
  spares: List<Spare> = [],
  // The unreadable files for which a gap has been admitted.
  unreadable: List<FileId> = [],
  last_number: Int = 0,
  // The files that are owed a gap if they go before they can be read.
  unread: List<Unread> = [],
}

pub History is Bytes {
  version = 3

  fn upgrade(take old: HistoryV2) -> History {
    logs = old.logs.filter(log => not names.is_lock(log.name))
    History { logs, spares: old.spares, unreadable: old.unreadable, last_number: old.last_number }
  }
}

// This version took lock files for logs, which would now seem to be lost.
data HistoryV2 {
  logs: List<Generation> = [],
  spares: List<Spare> = [],
  unreadable: List<FileId> = [],
  last_number: Int = 0,
}

// This version had no series, so any newer log finished a live one.
data HistoryV1 {
  logs: List<Generation> = [],
  spares: List<Spare> = [],
  unreadable: List<FileId> = [],
  last_number: Int = 0,
}

pub HistoryV1 is Bytes

pub HistoryV2 is Bytes {
  version = 2

  fn upgrade(take old: HistoryV1) -> HistoryV2 {
    named = old.logs.map(log => Generation { ..log, series: names.series(log.name) })
    all_names = Set.of(named.map(log => copy log.name))
    var logs = copy named
    for edit log in logs {
      is_live = names.is_live(log.name, all_names) and not log.is_copy
      is_there = log.gone_since is none and not log.was_deleted
      if is_live and is_there and not named.any(newer => newer.follows(log)) { log.reopen() }
    }

    HistoryV2 { logs, spares: old.spares, unreadable: old.unreadable, last_number: old.last_number }
  }
}

// Returns the position of the log that each file last held. A file that's truncated holds many logs
// in turn. So does a reused inode, and not in their order.
pub fn History.last_held(self) -> Map<FileId, Size> {
  var held = Map<FileId, Size>()
  for index, log in @logs {
    is_taken = held.get(log.file) is some(other) and @logs[other].gone_since is none
    if log.gone_since is none or not is_taken { held[log.file] = index }
  }

  held
}

pub fn History.latest_in(self, series: Text?) -> read Generation? {
  @logs.last_where(log => log.series == series)
}

// The missed log could belong before any of its series' later ones. If there are none, the latest
// has the gap, which comes after its lines if it has been deleted. One with an unknown name could
// belong to any series.
pub fn History.miss_log_after(edit self, number: Int, series: Text) {
  latest = @latest_in(series)?.number
  for edit log in @logs {
    if latest is not none and log.series != series { continue }
    is_latest = log.number == (latest else @last_number)
    if is_latest and log.was_deleted { log.precedes_missed_log = true }
    if log.number > number or (is_latest and not log.was_deleted) { log.doubt(:missed) }
  }
}

// Each turbine's history, by the name of its folder.
pub type Place = Map<Text, History>
