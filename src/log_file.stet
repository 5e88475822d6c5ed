// One file in a turbine's folder, as it was when the follower last looked.
import file_details
import io
import system { FileTime }
import ./compression { Format, Unpacker }
import ./names
import ./place { FileId, Fingerprint, Tail, Unread }

// How much is read at a time.
const chunk_size = 256 << 10

const tail_size = 16 << 10
const max_remembered = 64

pub type LogFile {
  pub readonly name: Text,
  // The series that its name is in.
  pub readonly series: Text,
  // Whether its name is, or last was, one that a controller writes to.
  pub readonly is_live: Bool,
  pub readonly is_deleted: Bool = false,
  // If it's deleted, the files that it was last listed with, oldest first.
  last_listing: Frozen<List<FileId>>? = none,
  // Whether it has turned up since the last view in which its series was read.
  pub readonly is_new: Bool = true,
  pub readonly id: FileId,
  // Whether it held another log before this one, so that its birth doesn't date this one.
  is_reused: Bool = false,
  // Whether it's compressed, and is incomplete, damaged or in an unknown format. Its size is
  // then 0.
  pub readonly is_unreadable: Bool = false,
  // Why it couldn't be opened or read in this look. Nothing is then known of its contents.
  pub readonly trouble: io.Error? = none,
  // Its size once it's unpacked. Nothing past this is read until the next look.
  pub readonly size: Size = 0,
  pub readonly tail: Tail = Tail {},
  // When the follower last saw it written to, renamed or deleted.
  changed_at: MonotonicTime,
  // When the follower first saw it, or last saw it truncated.
  first_seen: MonotonicTime,
  // When the follower first found that a newer log had begun, since it was last truncated.
  superseded_at: MonotonicTime? = none,
  // When the follower first found that it was deleted, and that the next log had been rotated too.
  outlived_at: MonotonicTime? = none,
  // The deleted file that it was found to be the compressed form of, and which may grow yet.
  pub packed_from: FileId? = none,
  path: Path,
  pub readonly stat: io.Stat,
  // An open file can still be read after it's deleted.
  handle: io.File?,
  format: Format = :plain,
  unpacker: Unpacker? = none,
  // Fingerprints of its prefixes, which hold until it's truncated.
  remembered: List<Fingerprint> = [],
  // A stretch with no newline, so that a long unfinished line isn't searched again and again.
  unbroken: (Size, Size) = (0, 0),
}

// Fails with `changed` unless the name still leads to the file that was `listed`.
pub fn LogFile.open(listed: io.WalkEntry, is_live: Bool) -> LogFile {
  var file = LogFile {
    name: listed.name,
    series: names.series(listed.name),
    is_live,
    id: FileId { inode: listed.stat.inode, born: none },
    changed_at: Clock.monotonic(),
    first_seen: Clock.monotonic(),
    path: listed.path,
    stat: io.Stat { ..listed.stat, size: 0 },  // So `refresh` takes all of its bytes for new.
    handle: none,
  }

  file.open_and_identify() catch e { file.note_trouble(e) }
  file
}

fn LogFile.open_and_identify(edit self) {
  handle = open_same(@path, @stat)
  @id.born = match FileInfo.id_of(handle.handle) {
    :ok(identity) => identity.created
    :unsupported => none
    :failed(reason) => fail handle.error(reason)
  }

  @handle = handle
}

// Passes the failure on if it says nothing about this file.
pub fn LogFile.note_trouble(edit self, failure: io.Error) {
  if failure.reason is :changed | :canceled | :too_many { fail failure }
  @trouble = failure
}

// A failure has the name that the file was opened by, and may have a note after that.
pub fn LogFile.is_named_in(self, failure: io.Error) -> Bool {
  has_path(failure, @changed().path) or (@handle is some(handle) and has_path(failure, handle.name))
}

fn has_path(failure: io.Error, path: Str) -> Bool {
  failure.path == path or failure.path.starts_with("{path} (")
}

fn open_same(path: Path, expected: io.Stat) -> io.File {
  handle = io.open(path) catch io.Error { reason: :missing, .. } { fail io.error(path, :changed) }
  if not handle.stat().is_same_file(expected) { fail handle.error(:changed) }
  handle
}

// Once a file is closed, another can get its inode, so then any difference makes it a new one.
// One that can't be opened only has its inode to go by.
pub fn LogFile.is_same(self, listed: io.WalkEntry) -> Bool {
  if @is_open() or @trouble is not none { return @stat.is_same_file(listed.stat) }
  @stat == listed.stat and (listed.name == @name or not names.may_be_live(listed.name))
}

// Whether this is a file that was closed with this tail, and not another that has its inode.
pub fn LogFile.continues(self, id: FileId, tail: Tail) -> Bool {
  if @trouble is not none { return @id.inode == id.inode }
  @id == id and (id.born is not none or @still_has(tail))
}

pub fn LogFile.found_at(edit self, listed: io.WalkEntry, is_live: Bool) {
  if listed.name != @name {
    (@series, @changed_at) = (names.series(listed.name), Clock.monotonic())
  }

  (@name, @path, @is_live, @is_deleted) = (listed.name, listed.path, is_live, false)
}

pub fn LogFile.mark_deleted(edit self, last_listing: Frozen<List<FileId>>) {
  (@is_deleted, @last_listing, @changed_at) = (true, last_listing, Clock.monotonic())
  @outlived_at = none
}

pub fn LogFile.mark_reused(edit self) { @is_reused = true }

// Returns none unless both are deleted rotations, and were listed together when this one last was.
pub fn LogFile.was_listed_before(self, other: LogFile) -> Bool? {
  if not (@is_deleted and other.is_deleted) or @is_live or other.is_live { return none }
  listing = try @last_listing
  (try listing.find(@id)) < (try listing.find(other.id))
}

pub fn LogFile.is_current(self) -> Bool { @is_live and not @is_deleted }

pub fn LogFile.is_compressed(self) -> Bool { @format is not :plain }

pub fn LogFile.is_open(self) -> Bool { @handle is not none }

// The file is opened again if it has to be read.
pub fn LogFile.close(edit self) { (@handle, @unpacker) = (none, none) }

// A file is still new for as long as its series waits.
pub fn LogFile.settle(edit self, is_waiting: Bool) {
  // Identifying it left an unpacker behind, and a backlog of files would each hold on to one.
  if @is_new and not (is_waiting and @is_unreadable) { @unpacker = none }
  @is_new = @is_new and is_waiting
}

// Takes in what has been written since the last look.
pub fn LogFile.refresh(edit self) {
  if @trouble is not none and not @is_open() { @open_and_identify() }
  @trouble = none
  stat = @handle?.stat() else return
  if not @is_intact() {
    @forget_contents()
    (@first_seen, @superseded_at) = (Clock.monotonic(), none)
  } else if stat == @stat {
    return
  } else if stat.size <= @stat.size {
    @forget_contents()
  }

  count = min(stat.size, tail_size)
  @tail = Tail { end: stat.size, bytes: Fingerprint.of(@read_stored(stat.size - count, count)) }
  @format = compression.format_of(@read_stored(0, min(stat.size, compression.magic_size)))
  size: Size? = match @format {
    :plain => stat.size
    :gzip => @unpack((edit unpacker, handle) => unpacker.measure(handle))
    :unsupported => none
  }

  (@stat, @changed_at) = (stat, Clock.monotonic())
  (@size, @is_unreadable) = (size else 0, size is none)
}

// Whether the file has only been appended to since the last look.
pub fn LogFile.is_intact(self) -> Bool { @still_has(@tail) }

pub fn LogFile.still_has(self, tail: Tail) -> Bool {
  handle = @handle else return tail == @tail
  bytes = handle.read_exact(tail.end - tail.bytes.size, tail.bytes.size) else return false
  Fingerprint.of(bytes) == tail.bytes
}

// Whether it ends with this tail once it's unpacked.
pub fn LogFile.ends_with(edit self, tail: Tail) -> Bool {
  if @size != tail.end { return false }
  start = tail.end - tail.bytes.size
  var bytes = Fingerprint {}
  while bytes.size < tail.bytes.size { bytes.add(@read(start + bytes.size, @size)) }
  bytes == tail.bytes
}

pub fn LogFile.changed(self) -> io.Error { io.error(@path, :changed) }

// Fails with `changed` if the file has grown since the last look.
pub fn LogFile.confirm_size(self) {
  if @handle is some(handle) and handle.size() != @stat.size { fail handle.error(:changed) }
}

// Makes the next fingerprint read every byte again.
pub fn LogFile.forget_contents(edit self) {
  @remembered.clear()
  (@unbroken, @unpacker) = ((0, 0), none)
}

pub fn LogFile.is_quiet(self, linger: Duration) -> Bool {
  Clock.monotonic() - @changed_at >= linger
}

pub fn LogFile.is_familiar(self, linger: Duration) -> Bool {
  Clock.monotonic() - @first_seen >= linger
}

// Notes that a newer log has begun, and returns how long that has been known.
pub fn LogFile.note_superseded(edit self) -> Duration {
  since = @superseded_at else Clock.monotonic()
  @superseded_at = since
  Clock.monotonic() - since
}

// Notes that the next log has been rotated too, and returns how long that has been known.
pub fn LogFile.note_outlived(edit self) -> Duration {
  since = @outlived_at else Clock.monotonic()
  @outlived_at = since
  Clock.monotonic() - since
}

// Returns none if Linux won't say, as for another user's file, or one that has no name.
pub fn LogFile.has_writer(self) -> Bool? {
  if @is_deleted { none } else { io.is_open_for_writing(@path) }
}

// What can be known of it without reading it.
pub fn LogFile.sighting(self) -> Unread {
  details = if @is_deleted and @handle is some(handle) {
    file_details.metadata_of(handle)
  } else {
    file_details.metadata(@path, follow: false) else fail @changed()
  }

  existed_by = @id.born else details.changed.to_nanos()
  series: Text? = if @is_live { @series } else { none }
  Unread { inode: @id.inode, name: @name, size: details.size, existed_by, series }
}

pub fn LogFile.age(self) -> names.Age {
  names.Age {
    name: @name,
    is_live: @is_live,
    is_deleted: @is_deleted,
    is_compressed: @is_compressed(),
    modified: @stat.modified,
    born: if @is_reused { none } else { @id.born },
  }
}

// Whether this log is known to have been there before the other file was born. A compressed file is
// born late, but keeps the time of its log's last write.
pub fn LogFile.predates(self, other: LogFile) -> Bool {
  existed_by = if @is_compressed() { @stat.modified.to_nanos() } else { @id.born }
  existed_by is some(first) and other.id.born is some(second) and first < second
}

// Whether it's named as the compressed form of the other file.
pub fn LogFile.is_named_after(self, plain: LogFile) -> Bool {
  @is_compressed() and names.is_gzip_of(@name, plain.name)
}

// Whether it's compressed and has the other file's time, as gzip leaves it.
pub fn LogFile.is_dated_after(self, plain: LogFile) -> Bool {
  @is_compressed() and not plain.is_compressed() and @stat.modified == plain.stat.modified
}

// Whether all that has been read, once unpacked, is from a log with these contents. A proof can't
// know that a file stays as it is, so this is the condition of the claims about what's read.
pub spec fn reads_agree_with(contents: [u8]) -> Bool {
  every LogFile.read(_, at, _) returned bytes { appears_at(contents, bytes, at) }
}

// Returns the bytes from `at` toward `end`, a chunk at most.
pub fn LogFile.read(edit self, at: Size, end: Size) -> List<u8> {
  require at < end <= @size
  claim if succeeds { result.size <= end - at }
  claim if succeeds and not (old self).is_compressed() {
    last io.File.read_exact(_, from, _) returned some(bytes) and from == at and bytes == result
  }

  if @is_compressed() {
    return @unpack((edit unpacker, handle) => unpacker.read(handle, at, end))
  }

  @read_stored(at, min(end - at, chunk_size))
}

// Reads whole chunks from `at` until one has a newline, or the file ends.
pub fn LogFile.read_past_newline(edit self, at: Size) -> List<u8> {
  claim if succeeds and not result.has('\n') { result.size == max(@size - at, 0) }
  claim every contents: List<u8> {
    if succeeds and reads_agree_with(contents) and not result.is_empty() {
      appears_at(contents, result, at)
    }
  }

  var bytes = List<u8>()
  while at + bytes.size < @size {
    chunk = @read(at + bytes.size, @size)
    bytes.extend(chunk)
    if chunk.has('\n') { return bytes }
  }

  @unbroken = (at, @size)
  bytes
}

// Returns false if the line at `at` was unfinished when it was last read, and still is.
pub fn LogFile.may_have_line(edit self, at: Size) -> Bool {
  if @unbroken.0 != at { return at < @size }
  while @unbroken.1 < @size {
    chunk = @read(@unbroken.1, @size)
    if chunk.has('\n') { return true }
    @unbroken.1 += chunk.size
  }

  false
}

fn LogFile.read_stored(edit self, at: Size, count: Size) -> List<u8> {
  if @handle is none { @handle = open_same(@path, @stat) }
  @handle?.read_exact(at, count) else fail @changed()
}

fn LogFile.unpack<T: Owned>(edit self, use: fn(edit Unpacker, io.File) -> T fails io.Error) -> T {
  if @handle is none { @handle = open_same(@path, @stat) }
  var unpacker = @unpacker.take() else Unpacker.new()
  unpacked = use(edit unpacker, @handle else panic("the file was just opened"))
  @unpacker = unpacker
  unpacked
}

// Returns the fingerprint of the first `size` bytes.
pub fn LogFile.fingerprint(edit self, size: Size) -> Fingerprint {
  require size <= @size

  shorter = @remembered.filter(known => known.size <= size)
  var prefix = copy shorter.max_by(known => known.size) else Fingerprint {}
  while prefix.size < size { prefix.add(@read(prefix.size, size)) }
  @remember(prefix)
  prefix
}

pub fn LogFile.remember(edit self, prefix: Fingerprint) {
  @remembered.retain(known => known != prefix)
  @remembered.push(prefix)
  if @remembered.size > max_remembered { _ = @remembered.remove(0) }
}

pub fn LogFile.starts_with(edit self, prefix: Fingerprint) -> Bool {
  @trouble is none and prefix.size <= @size and @fingerprint(prefix.size) == prefix
}

pub fn LogFile.whole(edit self) -> Fingerprint { @fingerprint(@size) }

pub fn LogFile.consists_of(edit self, contents: Fingerprint) -> Bool {
  contents.size == @size and @starts_with(contents)
}
