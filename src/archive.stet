// The archive and the saved place, which only ever move together.
//
// A commit first saves the new place along with the records that led to it, and then appends those
// records. So the archive never shows a record that a crash could take back, and a restart can
// finish the append even if the turbine's files have gone.
import bytes { Bytes }
import crc
import error
import io
import ./place { History, Place }

// The archive is `archive_size` durable bytes, followed by `batch`.
data Checkpoint { place: Place = Map(), archive_size: Size = 0, batch: List<u8> = [] }

Checkpoint is Bytes { is_saved = true }

pub type Archive {
  folder: Path,
  file: io.Appender,
  _lock: io.Lock,
  pub readonly place: Place,
  // The records that haven't been committed.
  pub readonly batch: List<u8> = [],
  is_saved: Bool = true,
}

// Takes the lock, and finishes any commit that was interrupted.
pub fn Archive.open(folder: Path) -> Archive {
  io.make_folders(folder)
  lock = io.lock("{folder}/lock", 0s) catch io.Error { reason: :busy, .. } {
    fail error.other("another follower is using this archive")
  }

  saved = load(folder)
  var file = io.open_appender("{folder}/archive.tsv")
  recover(edit file, saved)
  Archive { folder, file, place: saved.place, _lock: lock }
}

// Writes the last batch again even if it looks whole, since after a power cut or a failed sync
// there's no telling that it's on the disk.
fn recover(edit file: io.Appender, saved: Checkpoint) {
  proved require file.added.is_empty()

  // Whatever a crash left of the last batch, the archive ends with it once, and keeps all the rest.
  claim every found: List<u8> {
    if succeeds and found.size == old file.size {
      file.contents(found) == found[..saved.archive_size] + saved.batch
    }
  }

  claim if succeeds { file.synced_size == file.size and file.size >= old file.size }

  if not (0 <= file.size - saved.archive_size <= saved.batch.size) {
    fail error.other("archive.tsv doesn't match the saved place, so one of them has been changed")
  }

  file.cut_to(saved.archive_size)
  file.add(saved.batch)
  file.sync()
}

// Moves a turbine's place past these records. Neither is saved until the next commit.
pub fn Archive.add(edit self, turbine: Str, records: [u8], take history: History) {
  claim @batch == old @batch + records and @place.get(turbine) == history

  if records.is_empty() and @place.get(turbine) == history { return }
  @batch.extend(records)
  @place[turbine] = history
  @is_saved = false
}

// Where the next record will go.
pub fn Archive.end(self) -> Size { @file.size + @batch.size }

// Saves the records and the place, both or neither. After a failure, open the archive anew.
pub fn Archive.commit(edit self) {
  claim before io.Appender.add(_, added) {
    any save(_, saved) returned _ {
      saved.batch == added and saved.archive_size == old @file.size and saved.place == old @place
    }
  }

  claim if succeeds {
    @file.added == old @file.added + old @batch and @batch.is_empty()
  }

  if @is_saved and @batch.is_empty() { return }
  save(@folder, Checkpoint { place: @place, archive_size: @file.size, batch: @batch })
  @file.add(@batch)
  @file.sync()
  (@batch, @is_saved) = ([], true)
}

// Commits, and records that the last batch is durable, so that the next run doesn't write it again.
pub fn Archive.settle(edit self) {
  @commit()
  save(@folder, Checkpoint { place: @place, archive_size: @file.size })
}

// Visits each record from a position on, committed or not, until `visit` returns false.
pub fn Archive.scan<E>(self, from: Size, visit: fn([u8]) -> Bool fails E) {
  var at = from, record = List<u8>()
  while @next_chunk(edit at) is some(chunk) {
    var start: Size = 0
    while chunk[start..].find('\n') is some(length) {
      record.extend(chunk[start..start + length])
      if not visit(record) { return }
      record.clear()
      start += length + 1
    }

    record.extend(chunk[start..])
  }
}

fn Archive.next_chunk(self, edit at: Size) -> List<u8>? {
  if at < @file.size { return @file.file.next_at(edit at) }

  // It's past the end if someone else has added to the file.
  if at >= @end() { return none }
  copy @batch[replace(edit at, @end()) - @file.size..]
}

fn save(folder: Path, checkpoint: Checkpoint) {
  claim if succeeds { io.save returned _ }

  body = bytes.encode(checkpoint)
  io.save("{folder}/place", concat([crc.crc64(0, body).be_bytes(), body]))
}

fn load(folder: Path) -> Checkpoint {
  // A run that was killed inside its save may have left a place that isn't durable yet.
  io.sync(folder)
  saved = io.read("{folder}/place") catch io.Error { reason: :missing, .. } { return Checkpoint {} }
  decode(saved) else fail error.other("the saved place is damaged")
}

fn decode(saved: [u8]) -> Checkpoint? {
  checksum = try saved.be64(0)
  if checksum != crc.crc64(0, saved[8..]) { return none }
  bytes.try_decode<Checkpoint>(saved[8..])
}
