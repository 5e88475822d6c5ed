// What the follower remembers from one run to the next.
import crc
import ./records { Gap }

// Tells files apart, whatever they're named. An inode is often reused at once, so this has the time
// of birth too, in nanoseconds, if the disk keeps one. It leaves the device out, since a remount
// can renumber that.
pub data FileId { inode: Int, born: Int? }

// Stands for all of the first `size` bytes of a file, so a shared banner can't fool it.
pub data Fingerprint { size: Size = 0, checksum: u64 = 0 }

pub fn Fingerprint.of(bytes: [u8]) -> Fingerprint {
  Fingerprint { size: bytes.size, checksum: crc.crc64(0, bytes) }
}

pub fn Fingerprint.add(edit self, bytes: [u8]) {
  @size += bytes.size
  @checksum = crc.crc64(@checksum, bytes)
}

// Stands for the last bytes of a file that ended at `end`. If they change, the file was truncated,
// even if it has since grown back.
pub data Tail { end: Size = 0, bytes: Fingerprint = Fingerprint {} }

// What a turbine wrote between two rotations.
pub data Generation {
  number: Int,
  file: FileId,
  // The file's latest name.
  name: Text,
  // The part that's in the archive.
  archived: Fingerprint = Fingerprint {},
  // None of its records comes before this position in the archive.
  records_from: Size,
  // The start of the archived part, if this log has no records for it, as with a hole.
  skipped: Fingerprint = Fingerprint {},
  // How the file ended when it was last seen, which may be well past what's archived.
  seen: Tail = Tail {},
  // A gap to admit when this log next has its turn.
  pending_gap: Gap? = none,
  // Whether the file is a rotator's copy, and not the one that the turbine wrote to.
  is_copy: Bool = false,
  // All that it held when it was finished. After that, its file can go without leaving a gap.
  whole: Fingerprint? = none,
  // Whether its file had no name when it was last seen.
  was_deleted: Bool = false,
  // If its file has gone, the turbine's `last_number` at that time.
  gone_since: Int? = none,
}

pub fn Generation.doubt(edit self, gap: Gap) { @pending_gap = @pending_gap else gap }

// A file that only repeats what's been archived from another.
pub data Spare { file: FileId, contents: Fingerprint }

// One turbine's logs, oldest first.
pub data History {
  logs: List<Generation> = [],
  spares: List<Spare> = [],
  // The unreadable files for which a gap has been admitted.
  unreadable: List<FileId> = [],
  last_number: Int = 0,
}

// The missed log could belong before any of the later ones. If there are none, the latest has the
// gap.
pub fn History.miss_log_after(edit self, number: Int) {
  for edit log in @logs {
    if log.number > number or log.number == @last_number { log.doubt(:missed) }
  }
}

// Each turbine's history, by the name of its folder.
pub type Place = Map<Text, History>
