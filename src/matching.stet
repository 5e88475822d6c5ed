// Works out which file holds which of a turbine's logs.
//
// Contents that run past any banner settle that alone. Shorter ones could be two logs that start
// alike, so then the files' identities, names and ages have to agree as well.
import ./log_file { LogFile }
import ./names
import ./place { Fingerprint, Generation, History, Spare }
import ./records { Gap }
import ./trail { Trail }

// A log whose file has gone is remembered for this many rotations, in case the file comes back.
const rotations_remembered = 16

pub data Tuning {
  // How long a file has to be quiet before it's taken to be complete.
  linger: Duration,
  // Two different logs may have up to this many bytes in common at their start.
  banner_size: Size,
}

pub type Matching {
  pub history: History,
  // The position of each log's file, by the log's number.
  pub readonly holders: Map<Int, Size> = Map(),
  // Whether a copy may still be in the making.
  pub readonly is_unsettled: Bool = false,
  // The spares whose files haven't been found yet.
  missing_spares: List<Spare>,
  tuning: Tuning,
}

// `files` is oldest first. Those that hold no known log are added to the history, in that order.
pub fn Matching.new(
  history: History,
  trail: Trail,
  edit files: [LogFile],
  tuning: Tuning,
  is_restart: Bool,
) -> Matching {
  var matching = Matching {
    history: History { ..history, spares: [] },
    missing_spares: history.spares,
    tuning,
  }

  for at, edit file in files { matching.recognize(edit file, at) }
  for at in 0..files.size {
    is_spare = matching.history.spares.any(spare => spare.file == files[at].id)
    if matching.log_in(at) is none and not is_spare { matching.identify(trail, edit files, at) }
  }

  matching.note_sightings(files, is_restart)
  matching
}

pub fn Matching.log_in(self, at: Size) -> read Generation? {
  @history.logs.first_where(log => @holders.get(log.number) == at)
}

fn Matching.is_past_banner(self, size: Size) -> Bool { size > @tuning.banner_size }

// A file is still what it was only if both its identity and its contents say so.
fn Matching.recognize(edit self, edit file: LogFile, at: Size) {
  if @missing_spares.any(spare => spare.file == file.id) and @recognize_spare(edit file) { return }

  // A file that's truncated holds many logs in turn, so only the latest of them is considered.
  log = @history.logs.last_where(known => known.file == file.id) else return

  // Nobody appends to a copy, but the next rotation may write another log over it.
  if log.is_copy and file.tail != log.seen { return }
  if file.starts_with(log.archived) { @holders[log.number] = at }
}

fn Matching.recognize_spare(edit self, edit file: LogFile) -> Bool {
  for index, spare in @missing_spares {
    if not file.consists_of(spare.contents) { continue }
    @history.spares.push(Spare { ..@missing_spares.remove(index), file: file.id })
    return true
  }

  false
}

// Tries each explanation for an unknown file, from the surest down.
fn Matching.identify(edit self, trail: Trail, edit files: [LogFile], at: Size) {
  // Even an empty live file is a log, since it may be filled and deleted before the next look.
  if files[at].size == 0 and not files[at].is_live { return }

  if @find_moved(edit files, at) is some(index) { return @hand_over(index, files, at) }
  if not files[at].is_live and @recognize_spare(edit files[at]) { return }
  if @find_original(edit files, at) is some(original) {
    return @set_aside(edit files, at, original)
  }

  if @find_outrun(trail, edit files[at]) is some(index) {
    return @end_at_copy(index, edit files[at])
  }

  if @find_continued(edit files, at) is some(index) { return @hand_over(index, files, at) }
  @begin_log(trail, edit files, at)
}

// Whether the file at `at` could have taken a log over from a file that has gone. Logs that start
// alike are told apart by their order.
fn Matching.may_inherit(self, log: Generation, files: [LogFile], at: Size) -> Bool {
  if @holders.has(log.number) { return false }
  if @is_past_banner(log.archived.size) { return true }
  not files[at].is_live and @holders.all((number, holder) => holder > at or number < log.number)
}

// Finds a log that has lost its file, and of which this file is an exact copy.
fn Matching.find_moved(self, edit files: [LogFile], at: Size) -> Size? {
  for index, log in @history.logs {
    if @may_inherit(log, files, at) and files[at].consists_of(log.whole else log.archived) {
      return index
    }
  }

  none
}

// Finds another file of which this one is a copy, or the start of a copy.
fn Matching.find_original(self, edit files: [LogFile], at: Size) -> Size? {
  for other in reverse 0..files.size {
    // Two files mustn't each be set aside for the other.
    if other <= at and @log_in(other) is none { continue }
    if not (@is_past_banner(files[at].size) or may_be_copy(files, at, other)) { continue }
    if is_prefix(edit files, at, other) { return other }
  }

  none
}

// A file that was there before the live one may have been live itself. A later one never was.
fn may_be_copy(files: [LogFile], at: Size, original: Size) -> Bool {
  file = files[at]
  if file.is_live { return false }
  if files[original].is_deleted { return not file.predates(files[original]) }
  not files.any(live => live.is_current() and file.predates(live))
}

fn is_prefix(edit files: [LogFile], short: Size, long: Size) -> Bool {
  if files[short].size > files[long].size { return false }

  // Most files differ early, so this compares ever longer prefixes.
  var size: Size = 128
  loop {
    size = min(size * 32, files[short].size)
    prefix = files[short].fingerprint(size)
    if not files[long].starts_with(prefix) { return false }
    if size == files[short].size { return true }
  }
}

// A copy's original may be about to be truncated. So the copy is only written off once it's quiet,
// and all that it holds is in the archive.
fn Matching.set_aside(edit self, edit files: [LogFile], at: Size, original: Size) {
  if not files[at].is_quiet(@tuning.linger) {
    @is_unsettled = true
    return
  }

  // When a deleted original has been read to its end, the copy takes its place.
  if files[original].is_deleted { return }
  index = @history.logs.find_where(log => @holders.get(log.number) == original) else return
  log = @history.logs[index]
  if files[at].size <= (log.whole else log.archived).size { @add_spare(index, edit files[at]) }
}

fn Matching.add_spare(edit self, index: Size, edit file: LogFile) {
  @history.spares.push(Spare { file: file.id, contents: file.whole() })
  if not @is_past_banner(file.size) { @history.logs[index].doubt(:lookalike) }
}

// Finds a log that has just lost its file, and was read further than this copy of it goes.
fn Matching.find_outrun(self, trail: Trail, edit file: LogFile) -> Size? {
  if file.is_live { return none }
  for index, log in reverse @history.logs {
    if @holders.has(log.number) or log.gone_since is not none { continue }
    if file.size < log.archived.size and trail.overlap(log, edit file).is_all_of_file {
      return index
    }
  }

  none
}

fn Matching.end_at_copy(edit self, index: Size, edit file: LogFile) {
  edit log = @history.logs[index]
  if log.whole is none {
    log.doubt(:copied)
    log.whole = log.archived
  }

  @add_spare(index, edit file)
}

// Finds the log that this file continues. The longest match wins, and then an unfinished log.
fn Matching.find_continued(self, edit files: [LogFile], at: Size) -> Size? {
  var matches = List<Size>()
  for index, log in @history.logs {
    is_possible = if @holders.get(log.number) is some(holder) {
      @may_take_over(log, edit files, at, holder)
    } else {
      @may_inherit(log, files, at)
        and (not log.is_copy or log.file == files[at].id or @is_past_banner(log.archived.size))
    }

    if is_possible and files[at].starts_with(log.archived) { matches.push(index) }
  }

  matches.max_by(index => {
    log = @history.logs[index]
    (log.archived.size, log.whole is none, -index)
  })
}

// Whether the file at `at`, which isn't a prefix of the log's `holder`, has the better claim to it.
fn Matching.may_take_over(
  self,
  log: Generation,
  edit files: [LogFile],
  at: Size,
  holder: Size,
) -> Bool {
  // The live file only seems to hold the log still, if it was truncated and has a new banner.
  is_rotation = files[holder].is_current() and may_be_copy(files, at, holder)
  if not (is_rotation or @is_past_banner(log.archived.size)) { return false }
  if not is_prefix(edit files, holder, at) { return is_rotation }

  // The holder was measured first, so a copy that's keeping up with it can seem to be longer.
  files[holder].confirm_size()
  true
}

fn Matching.hand_over(edit self, index: Size, files: [LogFile], at: Size) {
  file = files[at]
  is_past_banner = @is_past_banner(@history.logs[index].archived.size)
  edit log = @history.logs[index]
  was_just_compressed =
    file.is_compressed() and log.gone_since is none and not log.name.ends_with(".gz")
  if log.whole is not none and not (is_past_banner or was_just_compressed) { log.doubt(:lookalike) }
  if file.is_live { log.doubt(:copied) }
  (log.file, log.seen, log.is_copy) = (file.id, file.tail, not file.is_live)
  @holders[log.number] = at
}

fn Matching.begin_log(edit self, trail: Trail, edit files: [LogFile], at: Size) {
  kept = @find_remnant(trail, edit files[at])
  file = files[at]
  is_copy = not file.is_live and @was_never_live(files, file)
  pending_gap: Gap? = if @may_skip_a_log(files, file) { :missed } else { none }
  @history.last_number += 1
  @history.logs.push(Generation {
    number: @history.last_number,
    file: file.id,
    name: file.name,
    archived: kept,
    records_from: trail.archive.end(),
    skipped: kept,
    seen: file.tail,
    pending_gap,
    is_copy,
  })

  @holders[@history.last_number] = at
}

// Returns what this file has kept of the log that it held, if it has only lost its end, as it may
// in a power cut.
fn Matching.find_remnant(self, trail: Trail, edit file: LogFile) -> Fingerprint {
  log = @history.logs.last_where(known => known.file == file.id) else return Fingerprint {}
  kept = trail.overlap(log, edit file).lines
  if @is_past_banner(kept.size) { kept } else { Fingerprint {} }
}

// Whether a log may have been deleted between the latest known one and this new file.
fn Matching.may_skip_a_log(self, files: [LogFile], file: LogFile) -> Bool {
  // If the latest log has no file, it has a gap of its own.
  previous = files[@holders.get(@history.last_number) else return false]

  // Old files are being cleared away, and the follower is more than one rotation behind.
  if previous.is_deleted { return not file.is_live }

  before = names.counter(previous.name) else return false
  if names.counter(file.name) is some(after) { return (before - after).abs() > 1 }
  before > 1 and not files.any(other => names.counter(other.name) == before - 1)
}

// With no time of birth to go by, it's a copy unless the log before it is still in its own file.
fn Matching.was_never_live(self, files: [LogFile], file: LogFile) -> Bool {
  if file.is_compressed() { return true }
  if file.id.born is not none {
    return files.any(live => live.is_current() and live.predates(file))
  }

  @history.logs.last() is some(previous) and (previous.is_copy or not @holders.has(previous.number))
}

fn Matching.note_sightings(edit self, files: [LogFile], is_restart: Bool) {
  latest = @history.last_number
  for edit log in @history.logs {
    at = @holders.get(log.number) else {
      log.gone_since = log.gone_since else latest
      continue
    }

    file = files[at]
    if not file.still_has(log.seen) { log.doubt(:lost) }

    // With no time of birth, a new file that got the same inode and banner would look just so.
    may_be_reborn = is_restart and file.id.born is none and log.seen.end <= @tuning.banner_size
    if may_be_reborn and file.tail != log.seen { log.doubt(:lookalike) }
    (log.name, log.seen, log.gone_since) = (file.name, file.tail, none)
  }

  @history.logs.retain(log => {
    log.whole is none or latest - (log.gone_since else latest) < rotations_remembered
  })
}
