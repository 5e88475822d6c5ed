// Turns what's new in one turbine's folder into records, in the turbine's order.
import io
import ./archive { Archive }
import ./folder { Folder }
import ./log_file { LogFile, reads_agree_with }
import ./matching { Matching, Tuning }
import ./place { Generation, History }
import ./records { Gap, Origin }
import ./trail { Trail }
import ./unread

// A pass stops once it has this many bytes of records, so that the other turbines get a turn.
const pass_size = 4 << 20

// A deleted log is read until it has been quiet for this long, or the next one has been rotated
// too.
const deleted_log_patience = 1h

// From least to most urgent. A turbine is `stalled` if all that's left waits for a file that can't
// be read, `waiting` for a rotation to end, and `behind` if there's more to read at once.
pub type Status = caught_up | stalled | waiting | behind

// The records and the history have to be committed together. `troubles` says why each file that
// couldn't be read wasn't.
pub data Progress { batch: List<u8>, history: History, status: Status, troubles: List<io.Error> }

pub type Turbine {
  name: Text,
  pub folder: Folder,
  tuning: Tuning,
  // The deleted files of finished logs, by their logs' numbers. Linux won't say whether they still
  // have writers. They're kept out of the folder's view, so that they hold nothing up.
  late_files: Map<Int, LogFile> = Map(),
}

pub fn Turbine.new(name: Str, path: Path, tuning: Tuning) -> Turbine {
  Turbine { name, folder: Folder.new(path), tuning }
}

// Reads on from the archive's place. Fails with `changed` if a rotation got in the way.
pub fn Turbine.advance(edit self, archive: Archive) -> Progress {
  // Nothing that was read during a rotation is passed on.
  claim if succeeds and not result.batch.is_empty() { Folder.confirm returned _ }

  // Each record has this turbine's tag.
  claim before records.add_lines(_, origin, _) { origin.tag == records.escape(old @name) }
  claim before records.add_fragment(_, origin, _) { origin.tag == records.escape(old @name) }
  claim before records.add_gap(_, origin, _, _) { origin.tag == records.escape(old @name) }

  @folder.look()

  // If a file fails halfway, the other series get another try without it.
  loop {
    return @read_view(archive) catch e {
      @folder.blame(e)
      continue
    }
  }
}

fn Turbine.read_view(edit self, archive: Archive) -> Progress {
  claim if succeeds { Folder.confirm returned _ }

  tag = records.escape(@name)
  history = archive.place.get(@name) else History {}

  @folder.note_reuse(history)
  trail = Trail { archive, tag }
  var matching = Matching.new(history, trail, edit @folder.files, @tuning)
  @folder.removals.see_compressed(edit @folder.files, matching.waiting)
  @folder.removals.see_cleared(matching.cleared_since(history))
  var pass = Pass { tag, linger: @tuning.linger }
  for series in @folder.removals.missed_series(@folder.files, matching.waiting) {
    pass.note_missed_log(edit matching.history, history.last_number, series)
  }

  pass.admit_unreadable(edit matching, @folder.files)
  for name in unread.update(edit matching, @folder.files) { pass.admit_file(name, :lost) }

  var spent = List<Int>()
  for number, edit file in @late_files {
    is_spent = pass.read_late_lines(edit matching, edit @folder.files, number, edit file) catch e {
      // Over NFS, a deleted file can't be read for long.
      if e.reason is :changed | :canceled { fail e }
      true
    }

    if is_spent { spent.push(number) }
  }

  matching.forget_old_logs()
  status: Status = if pass.is_full() {
    :behind
  } else {
    pass.read_logs(edit matching, edit @folder.files)
  }

  @folder.confirm()
  @folder.settle(matching.waiting)
  @late_files.retain((number, _) => not spent.has(number))
  @put_files_away(matching)
  troubles = @folder.files.filter_map(file => copy file.trouble)
  Progress { batch: pass.batch, history: matching.history, status, troubles }
}

// Closes the files that have nothing more to give, apart from those that may get late lines.
fn Turbine.put_files_away(edit self, matching: Matching) {
  var late = List<(Size, Int)>()
  for at in 0..@folder.files.size {
    if matching.late_log_in(@folder.files, at) is some(log) {
      late.push((at, log.number))
      continue
    }

    edit file = @folder.files[at]
    is_needed = if matching.log_in(at) is some(log) {
      log.whole?.size != file.size
    } else {
      matching.deferred.has(at) or not (file.is_deleted or file.is_quiet(@tuning.linger))
    }

    if not is_needed { file.close() }
  }

  for (at, number) in reverse late { @late_files[number] = @folder.files.remove(at) }
}

// What to do at the end of a log, once a newer one has begun in its series.
type Ending = finish | hold_newer_logs | leave_open

table ending(has_writer: Bool?, is_quiet: Bool) -> Ending {
  some(false) | _     => :finish
  _           | false => :hold_newer_logs
  none        | true  => :finish
  some(true)  | true  => :leave_open
}

// A file isn't given up while it's known to have a writer, and a quiet one holds nothing up.
claim every is_quiet: Bool { ending(true, is_quiet) != :finish }
claim every has_writer: Bool? { ending(has_writer, true) != :hold_newer_logs }

type Pass { tag: Text, linger: Duration, batch: List<u8> = [] }

fn Pass.is_full(self) -> Bool { @batch.size >= pass_size }

// A file that was never read has no place among the logs, so its gap has the log number 0.
fn Pass.admit_file(edit self, name: Str, gap: Gap) {
  records.add_gap(edit @batch, Origin { tag: @tag, log: 0, offset: 0 }, gap, name)
}

// A series that could never be read has no log to bear the gap, and mustn't pass it to another.
fn Pass.note_missed_log(edit self, edit history: History, after: Int, series: Text) {
  if history.latest_in(series) is none
      and history.unread.first_where(file => file.series == series) is some(file) {
    return @admit_file(file.name, :missed)
  }

  history.miss_log_after(after, series)
}

fn Pass.admit_unreadable(edit self, edit matching: Matching, files: [LogFile]) {
  admitted = replace(edit matching.history.unreadable, [])
  for file in files {
    // It may be one of these, but its time of birth can't be asked for.
    if file.trouble is not none {
      matching.history.unreadable.extend(admitted.filter(id => id.inode == file.id.inode))
      continue
    }

    if not file.is_unreadable { continue }
    if matching.waiting.has(file.series) and not admitted.has(file.id) { continue }
    matching.history.unreadable.push(file.id)
    if not admitted.has(file.id) { @admit_file(file.name, :unreadable) }
  }
}

// Reads on in a finished log's deleted file, and returns whether it's time to let go of that. The
// log stays finished, so that it has no gap if the follower stops.
fn Pass.read_late_lines(
  edit self,
  edit matching: Matching,
  edit files: [LogFile],
  number: Int,
  edit file: LogFile,
) -> Bool {
  index = matching.history.logs.find_where(log => log.number == number) else return true
  if matching.is_waiting(matching.history.logs[index]) { return false }
  file.refresh()
  is_spent = file.is_quiet(deleted_log_patience) or is_next_rotated(matching, files, index)
  if not matching.take_back(index, edit files, edit file) { return is_spent }

  edit log = matching.history.logs[index]
  log.reopen()
  skip_hole(edit log, edit file)
  if @read_lines(edit log, edit file) and is_spent {
    @finish(edit log, edit file)
    return true
  }

  log.whole = log.archived
  false
}

fn Pass.read_logs(edit self, edit matching: Matching, edit files: [LogFile]) -> Status {
  // A turbine isn't caught up while any of its logs is owed a gap.
  claim if succeeds and result is :caught_up {
    every log in matching.history.logs { is_owed_nothing(log, matching.holders.has(log.number)) }
  }

  var held = List<Text?>()  // The series whose newer logs have to wait.
  for index in 0..matching.history.logs.size {
    invariant if held.is_empty() and matching.waiting.is_empty() {
      every log in matching.history.logs[..index] {
        is_owed_nothing(log, matching.holders.has(log.number))
      }
    }

    if held.has(matching.history.logs[index].series) { continue }
    if matching.is_waiting(matching.history.logs[index]) { continue }
    has_moved_on = is_superseded(matching, files, index)
    holder = copy matching.holders.get(matching.history.logs[index].number)
    is_outlived =
      holder is some(at) and files[at].is_deleted and is_next_rotated(matching, files, index)
    edit log = matching.history.logs[index]
    match @take_turn(edit log, edit files, holder, Succession { has_moved_on, is_outlived }) {
      :behind => return :behind
      :waiting | :stalled => held.push(log.series)
      :caught_up => {}
    }
  }

  if matching.is_unsettled or not held.is_empty() { return :waiting }
  if matching.waiting.is_empty() { :caught_up } else { :stalled }
}

spec fn is_owed_nothing(log: Generation, has_file: Bool) -> Bool {
  log.pending_gap is none and not log.precedes_missed_log and (has_file or log.whole is not none)
}

spec fn has_admitted(number: Int, gap: Gap) -> Bool {
  any Pass.admit(_, log, reason) returned _ { log.number == number and reason == gap }
}

// How far a log's series has gone on without it.
data Succession {
  // Whether a newer log has begun.
  has_moved_on: Bool,
  // Whether its file is deleted, and the next log has been rotated too.
  is_outlived: Bool,
}

// `holder` is the position of the log's file, if it has one.
fn Pass.take_turn(
  edit self,
  edit log: Generation,
  edit files: [LogFile],
  holder: Size?,
  succession: Succession,
) -> Status {
  claim log.number == old log.number
  claim if succeeds and result is not :behind { is_owed_nothing(log, holder is not none) }

  // What's owed is only struck off by writing that gap for this log.
  claim if old log.pending_gap is some(gap) { has_admitted(log.number, gap) }
  claim if old log.precedes_missed_log {
    log.precedes_missed_log or has_admitted(log.number, :missed)
  }

  claim if holder is none and old log.whole is none { has_admitted(log.number, :lost) }

  if log.pending_gap.take() is some(gap) { @admit(log, gap) }
  var status: Status = :caught_up
  if holder is some(at) {
    status = @read_log(edit log, edit files[at], succession)
  } else {
    @give_up(edit log)
  }

  if status is not :behind and replace(edit log.precedes_missed_log, false) { @admit(log, :missed) }
  status
}

// Returns `waiting` if the newer logs in its series have to wait for this one.
fn Pass.read_log(
  edit self,
  edit log: Generation,
  edit file: LogFile,
  succession: Succession,
) -> Status {
  Succession { has_moved_on, is_outlived } = succession
  if log.whole?.size == file.size and (has_moved_on or not file.is_live) { return :caught_up }
  log.reopen()
  skip_hole(edit log, edit file)
  if not @read_lines(edit log, edit file) { return :behind }

  // A deleted file isn't kept for ever, but its writer always gets the linger.
  if (file.is_deleted and file.is_quiet(max(deleted_log_patience, @linger)))
      or (is_outlived and file.note_outlived() >= @linger) {
    @finish(edit log, edit file)
    return :caught_up
  }

  if not (has_moved_on or log.is_copy) { return :caught_up }

  has_writer = if log.is_copy { false } else { file.has_writer() }
  match ending(has_writer, file.is_quiet(@linger)) {
    :finish => {
      file.confirm_size()  // The writer may have added more before it left.
      @finish(edit log, edit file)
    }
    :hold_newer_logs => {
      // One that keeps a live name, and goes on and on, is written side by side with the next.
      if not file.is_current() or file.note_superseded() < @linger * 2 { return :waiting }
    }
    :leave_open => {}
  }

  :caught_up
}

// A rotator may make the next log well before the writer turns to it, so one that's empty isn't
// enough.
fn is_superseded(matching: Matching, files: [LogFile], index: Size) -> Bool {
  var has_empty_successor = false
  for newer in matching.history.logs[index + 1..] {
    if not newer.follows(matching.history.logs[index]) { continue }
    is_written = matching.holders.get(newer.number) is some(at) and files[at].size > 0
    if is_written or has_empty_successor { return true }
    has_empty_successor = true
  }

  false
}

// Whether the log after this one has lost its live name, or has a successor of its own.
fn is_next_rotated(matching: Matching, files: [LogFile], index: Size) -> Bool {
  logs = matching.history.logs
  next = logs.find_where(newer => newer.follows(logs[index])) else return false
  is_current = matching.holders.get(logs[next].number) is some(at) and files[at].is_current()
  not is_current or is_superseded(matching, files, next)
}

// Whether a batch has grown by just the records of a log's lines, from `start` up to its place.
spec fn has_archived(
  batch: [u8],
  before: [u8],
  tag: Str,
  log: Generation,
  start: Int,
  contents: [u8],
) -> Bool {
  end = log.archived.size
  0 <= start <= end <= contents.size
    and (start == end or contents[end - 1] == '\n')
    and batch == before + records.records_of(tag, log.number, start, contents[start..end])
}

// Returns false if the pass filled up first.
fn Pass.read_lines(edit self, edit log: Generation, edit file: LogFile) -> Bool {
  // The place moves past whole lines, and each of those gets its own record, once and in order.
  claim every contents: List<u8> {
    if succeeds and reads_agree_with(contents) and old log.archived.size <= contents.size {
      has_archived(@batch, old @batch, @tag, log, old log.archived.size, contents)
    }
  }

  while file.may_have_line(log.archived.size) {
    invariant every contents: List<u8> {
      if reads_agree_with(contents) and old log.archived.size <= contents.size {
        has_archived(@batch, old @batch, @tag, log, old log.archived.size, contents)
      }
    }

    if @is_full() { return false }
    bytes = file.read_past_newline(log.archived.size)
    taken = records.add_lines(edit @batch, origin(@tag, log), bytes)
    spec (start, at) = (old log.archived.size, log.archived.size)
    proof records.records_stop(@tag, log.number, at, bytes, taken)
    prove every contents: List<u8> {
      if reads_agree_with(contents) and start <= contents.size {
        contents[start..at + taken] == contents[start..at] + bytes[..taken]
          and records.records_of(@tag, log.number, start, contents[start..at + taken])
            == records.records_of(@tag, log.number, start, contents[start..at])
              + records.records_of(@tag, log.number, at, bytes)
      }
    } by {
      if reads_agree_with(contents) and start <= contents.size {
        records.records_join(@tag, log.number, start, contents[start..at], bytes[..taken])
      }
    }

    log.archived.add(bytes[..taken])
    file.remember(log.archived)
  }

  true
}

// A writer that keeps its position when its file is truncated leaves zero bytes before its lines.
fn skip_hole(edit log: Generation, edit file: LogFile) {
  while log.skipped == log.archived and log.archived.size < file.size {
    chunk = file.read(log.archived.size, file.size)
    zeros = chunk.find_where(byte => byte != 0) else chunk.size
    log.archived.add(chunk[..zeros])
    log.skipped = log.archived
    if zeros < chunk.size { return }
  }
}

// The place stays before a fragment, so if a writer does end that line, it still lands whole.
fn Pass.finish(edit self, edit log: Generation, edit file: LogFile) {
  claim log.archived == old log.archived

  // No complete line is left behind. Any rest is a fragment, and just a copy gets a `copied` gap.
  claim every contents: List<u8> {
    (at, end) = (log.archived.size, file.size)
    if succeeds and reads_agree_with(contents) and at <= end <= contents.size {
      fragment = records.record_of(@tag, log.number, at, "fragment", contents[at..end])
      gap = records.gap_of(@tag, log.number, at, :copied, records.escape(log.name))
      not contents[at..end].has('\n')
        and @batch
          == old @batch
            + (if at < end and log.reopened_at != end { fragment } else { [] })
            + (if log.is_copy { gap } else { [] })
    }
  }

  rest = file.read_past_newline(log.archived.size)
  if rest.has('\n') { fail file.changed() }  // It was rewritten after its lines were read.
  if not rest.is_empty() and log.reopened_at != file.size {
    records.add_fragment(edit @batch, origin(@tag, log), rest)
  }

  if log.is_copy { @admit(log, :copied) }
  log.whole = file.whole()
}

// Ends a log whose file has gone.
fn Pass.give_up(edit self, edit log: Generation) {
  // Just an unfinished log gets a `lost` gap, at the place that it had reached.
  claim if old log.whole is none {
    @batch
      == old @batch
        + records.gap_of(@tag, log.number, log.archived.size, :lost, records.escape(log.name))
  } else {
    @batch == old @batch
  }

  claim log.whole is not none and log.number == old log.number and log.archived == old log.archived

  if log.whole is not none { return }
  @admit(log, :lost)
  log.whole = log.archived
}

fn Pass.admit(edit self, log: Generation, gap: Gap) {
  claim @batch
    == old @batch
      + records.gap_of(@tag, log.number, log.archived.size, gap, records.escape(log.name))

  records.add_gap(edit @batch, origin(@tag, log), gap, log.name)
}

fn origin(tag: Str, log: Generation) -> Origin {
  Origin { tag, log: log.number, offset: log.archived.size }
}
