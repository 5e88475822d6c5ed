// Works out which file holds which of a turbine's logs.
//
// Contents that run past any banner settle that alone. Shorter ones could be two logs that start
// alike, so then the files' identities, names and ages have to agree as well. Only the files and
// logs of one series count as such evidence, since another series rotates in its own time.
import ./log_file { LogFile }
import ./names
import ./place { Fingerprint, Generation, History, Spare }
import ./records { Gap }
import ./trail { Trail }

// A log whose file has gone is remembered for this many rotations, in case the file comes back.
const rotations_remembered = 16

pub data Tuning {
  // How long a file has to be quiet before it's taken to be complete.
  linger: Duration,
  // Two different logs may have up to this many bytes in common at their start.
  banner_size: Size,
}

pub type Matching {
  pub history: History,
  // The position of each log's file, by the log's number.
  pub readonly holders: Map<Int, Size> = Map(),
  // The other way round: the number of each file's log, by the file's position.
  held: Map<Size, Int> = Map(),
  // The positions of the files that have live names now.
  current: List<Size>,
  // Whether a copy may still be in the making, or a rotation under way.
  pub readonly is_unsettled: Bool = false,
  // The series that can't be read for now, since a file that may hold their next lines can't be.
  // Their logs stay as they were.
  pub readonly waiting: Set<Text> = Set(),
  // The position and the series of each unknown file that has to wait, for that or for a rotation
  // to end.
  pub readonly deferred: Map<Size, Text?> = Map(),
  // The spares whose files haven't been found yet.
  missing_spares: List<Spare>,
  // The series that are being written.
  active: Set<Text>,
  tuning: Tuning,
}

// `files` is oldest first. Those that hold no known log are added to the history, in that order.
pub fn Matching.new(
  history: History,
  trail: Trail,
  edit files: [LogFile],
  tuning: Tuning,
) -> Matching {
  unfinished = history.logs.filter(log => log.whole is none)
  var matching = Matching {
    history: History { ..history, spares: [] },
    current: List.filled_by(files.size, at => Size(at)).filter(at => files[at].is_current()),
    missing_spares: history.spares,
    active: Set.of(
      unfinished.filter_map(log => log.series) + history.unread.filter_map(file => file.series)
    ),
    tuning,
  }

  last_held = history.last_held()
  var obstacles = List<Size>()
  for at, edit file in files {
    if file.trouble is not none {
      obstacles.push(at)
    } else if is_being_compressed(file, history, tuning) {
      obstacles.push(at)
      matching.is_unsettled = true
    } else {
      matching.recognize(edit file, at, last_held.get(file.id))
    }
  }

  for at, file in files {
    if file.is_live and not matching.is_known(files, at) { matching.active.add(file.series) }
  }

  matching.find_waiting(files, obstacles)
  for at in 0..files.size {
    if not matching.is_known(files, at) { matching.identify(trail, edit files, at) }
  }

  matching.keep_waiting_spares()
  matching.note_sightings(files, trail.archive.end())
  matching
}

fn is_being_compressed(file: LogFile, history: History, tuning: Tuning) -> Bool {
  file.is_unreadable and not history.unreadable.has(file.id) and not file.is_quiet(tuning.linger)
}

// `obstacles` has the positions of the files that can't be read yet. Each holds up its own series.
// One that may also be from another only holds that one up once it shows a sign of rotation.
fn Matching.find_waiting(edit self, files: [LogFile], obstacles: [Size]) {
  if obstacles.is_empty() { return }
  var waiting = Set.of(obstacles.map(at => copy files[at].series))
  for log in @history.logs {
    series = log.series else continue
    if log.whole is not none or not obstacles.any(at => @may_hold(files[at], log)) { continue }
    if not @is_undisturbed(log, files) { waiting.add(series) }
  }

  for at, file in files {
    if @is_known(files, at) or (file.size == 0 and not file.is_live) { continue }
    if @active.has(file.series) and obstacles.any(other => @may_belong(files[other], file.series)) {
      waiting.add(file.series)
    }
  }

  @waiting = waiting
}

// A short file that nobody was watching may have been truncated, and have its banner again.
fn Matching.is_undisturbed(self, log: Generation, files: [LogFile]) -> Bool {
  file = files[@holders.get(log.number) else return false]
  file.still_has(log.seen) and (@is_past_banner(log.archived.size) or not file.is_new)
}

// A log whose file hasn't been found also waits with the series that it was last named in.
pub fn Matching.is_waiting(self, log: Generation) -> Bool {
  if @waiting.is_empty() { return false }
  (log.series is some(series) and @waiting.has(series))
    or (not @holders.has(log.number) and @waiting.has(names.series(log.name)))
}

fn Matching.keep_waiting_spares(edit self) {
  for spare in replace(edit @missing_spares, []) {
    is_waiting = spare.series is some(series) and @waiting.has(series)
    if is_waiting { @history.spares.push(spare) } else { @missing_spares.push(spare) }
  }
}

pub fn Matching.log_in(self, at: Size) -> read Generation? {
  number = try @held.get(at)
  @history.logs[@history.logs.partition_point(log => log.number < number)]
}

fn Matching.set_holder(edit self, number: Int, at: Size) {
  if @holders.get(number) is some(former) { _ = @held.swap_remove(former) }
  (@holders[number], @held[at]) = (at, number)
}

// Returns the finished log to which a writer may still add lines, through the deleted file at `at`.
pub fn Matching.late_log_in(self, files: [LogFile], at: Size) -> read Generation? {
  if not files[at].is_deleted { return none }
  if @log_in(at) is some(log) {
    return if log.whole is none or log.is_copy { none } else { log }
  }

  @log_in(try files.find_where(file => file.packed_from == files[at].id))
}

// Gives a finished log back to its deleted file, if that has more of it. Any copy that had taken
// the log over becomes a spare, so that it's known for what it is even after a restart.
pub fn Matching.take_back(
  edit self,
  index: Size,
  edit files: [LogFile],
  edit deleted: LogFile,
) -> Bool {
  before = @history.logs[index]
  whole = before.whole else return false
  if deleted.size <= whole.size or not deleted.starts_with(before.archived) { return false }
  if @holders.get(before.number) is some(at) {
    if not before.is_copy or files[at].size != whole.size { return false }
    @add_spare(edit files[at])
    _ = (@held.swap_remove(at), @holders.swap_remove(before.number))
  }

  edit log = @history.logs[index]
  (log.file, log.name, log.seen, log.is_copy) = (deleted.id, deleted.name, deleted.tail, false)
  (log.was_deleted, log.gone_since) = (true, log.gone_since else @history.last_number)
  true
}

// Returns the series of each file that has just gone with nothing left to read.
pub fn Matching.cleared_since(self, before: History) -> List<Text> {
  logs = before.logs.filter(log => {
    is_missing = not (@holders.has(log.number) or @is_waiting(log))
    log.whole is not none and log.gone_since is none and is_missing
  })

  logs.map(log => names.series(log.name)) + @missing_spares.filter_map(spare => spare.series)
}

fn Matching.is_known(self, files: [LogFile], at: Size) -> Bool {
  @held.has(at) or @history.spares.any(spare => spare.file == files[at].id)
}

fn Matching.is_past_banner(self, size: Size) -> Bool { size > @tuning.banner_size }

// A rotated file that's named after no active series, as wt.old.log is, may be from any of them.
pub fn Matching.may_belong(self, file: LogFile, series: Text?) -> Bool {
  file.series == series or not (file.is_live or @active.has(file.series))
}

fn Matching.may_hold(self, file: LogFile, log: Generation) -> Bool {
  @may_belong(file, log.series) or file.series == names.series(log.name)
}

// Whether `matches` is true of the position of any file that holds a successor of this log.
fn Matching.any_later<E>(self, log: Generation, matches: fn(Size) -> Bool fails E) -> Bool {
  @history.logs.any(later => {
    later.follows(log) and @holders.get(later.number) is some(holder) and matches(holder)
  })
}

// A file is still what it was only if both its identity and its contents say so.
fn Matching.recognize(edit self, edit file: LogFile, at: Size, last_held: Size?) {
  if @missing_spares.find_where(spare => spare.file == file.id) is some(index)
      and @keep_spare(index, edit file) {
    return
  }

  log = @history.logs[last_held else return]

  // Nobody appends to a copy, but the next rotation may write another log over it.
  if log.is_copy and file.tail != log.seen { return }
  if may_be_reborn(log, file, @tuning) and not @is_still_live(log, file) { return }
  if file.starts_with(log.archived) { @set_holder(log.number, at) }
}

fn Matching.is_still_live(self, log: Generation, file: LogFile) -> Bool {
  // Only a rename could have given it another series' name, and that keeps all of its bytes.
  if file.series != log.series and not file.still_has(log.seen) { return false }
  file.is_live and not @history.logs.any(later => {
    later.follows(log) or (later.number > log.number and later.series == file.series)
  })
}

// Whether this could be another file, which got the log's inode while the follower didn't hold it.
fn may_be_reborn(log: Generation, file: LogFile, tuning: Tuning) -> Bool {
  if file.id.born is not none or log.archived.size > tuning.banner_size { return false }
  if log.seen.end > tuning.banner_size and file.still_has(log.seen) { return false }
  looks_different = file.tail != log.seen or (file.is_live and file.name != log.name)
  log.gone_since is not none or (file.is_new and (log.was_deleted or looks_different))
}

fn Matching.recognize_spare(edit self, edit file: LogFile) -> Bool {
  for index in 0..@missing_spares.size {
    series = @missing_spares[index].series
    is_possible = series is none or @may_belong(file, series) or @is_past_banner(file.size)
    if is_possible and @keep_spare(index, edit file) { return true }
  }

  false
}

// Takes the file for one of the missing spares, if it has that one's contents.
fn Matching.keep_spare(edit self, index: Size, edit file: LogFile) -> Bool {
  if not file.consists_of(@missing_spares[index].contents) { return false }
  contents = @missing_spares.remove(index).contents
  @history.spares.push(Spare { file: file.id, contents, series: file.series })
  true
}

// Tries each explanation for an unknown file, from the surest down.
fn Matching.identify(edit self, trail: Trail, edit files: [LogFile], at: Size) {
  if @waiting.has(files[at].series) { return @defer(files, at) }

  // Even an empty live file is a log, since it may be filled and deleted before the next look.
  if files[at].size == 0 and not files[at].is_live { return }
  if find_plain_twin(edit files, at) is some(plain) { return @set_aside(edit files, at, plain) }

  if @find_moved(edit files, at) is some(index) {
    log = @history.logs[index]
    if @is_waiting(log) { return @defer(files, at) }

    // A log that went from under its live name may have been truncated since this copy was made.
    if log.was_deleted and names.may_be_live(log.name) {
      return @continue_in(index, edit files, at)
    }

    return @hand_over(index, files, at)
  }

  if not files[at].is_live and @recognize_spare(edit files[at]) { return }
  if @find_outrun(trail, edit files, at, :just_now) is some(index) {
    return @end_at_copy(index, edit files, at)
  }

  if @find_original(edit files, at) is some(original) {
    return @set_aside(edit files, at, original)
  }

  if @find_continued(edit files, at) is some(index) { return @continue_in(index, edit files, at) }
  if @find_outrun(trail, edit files, at, :earlier) is some(index) {
    return @end_at_copy(index, edit files, at)
  }

  @begin_log(trail, edit files, at)
}

fn Matching.defer(edit self, files: [LogFile], at: Size) { @deferred[at] = files[at].series }

// Whether the file at `at` could have taken a log over from a file that has gone. Logs that start
// alike are told apart by their order.
fn Matching.may_inherit(self, log: Generation, files: [LogFile], at: Size) -> Bool {
  if @holders.has(log.number) { return false }
  if @is_past_banner(log.archived.size) { return true }
  not files[at].is_live and @may_hold(files[at], log) and @is_in_order(log, files, at)
}

// Whether no later log is in an older file than the one at `at`.
fn Matching.is_in_order(self, log: Generation, files: [LogFile], at: Size) -> Bool {
  // A deleted file's last name may be out of date, so its place doesn't count.
  not @any_later(log, holder => holder <= at and not files[holder].is_deleted)
}

// Finds a log that has lost its file, and of which this file is an exact copy.
fn Matching.find_moved(self, edit files: [LogFile], at: Size) -> Size? {
  for index, log in @history.logs {
    contents = log.whole else log.archived
    if @holders.has(log.number) or not files[at].consists_of(contents) { continue }
    if @may_inherit(log, files, at) { return index }
    if files[at].is_live or not @may_hold(files[at], log) { continue }
    if was_just_compressed(log, files[at]) or not @starts_another(log, edit files, at, contents) {
      return index
    }
  }

  none
}

// Whether this may be what became of a log's plain file, which was there at the last look.
fn was_just_compressed(log: Generation, file: LogFile) -> Bool {
  file.is_compressed() and log.gone_since is none and not log.name.ends_with(".gz")
}

// Whether a file besides the one at `at` has this start, which suggests that it's a banner.
fn Matching.starts_another(
  self,
  log: Generation,
  edit files: [LogFile],
  at: Size,
  start: Fingerprint,
) -> Bool {
  for other in 0..files.size {
    if other == at or not @may_hold(files[other], log) { continue }
    if not files[other].starts_with(start) { continue }
    (packed, plain) = if files[at].is_compressed() { (at, other) } else { (other, at) }
    if not is_compressed_from(edit files, packed, plain) { return true }
  }

  false
}

// Finds the rotated file that the one at `at` was compressed from, if that's still beside it.
fn find_plain_twin(edit files: [LogFile], at: Size) -> Size? {
  if not files[at].is_compressed() { return none }
  plain = try files.find_where(file => not file.is_deleted and files[at].is_named_after(file))
  if is_compressed_from(edit files, at, plain) { plain } else { none }
}

// Whether the file at `at` is just the compressed form of a rotated one.
fn is_compressed_from(edit files: [LogFile], at: Size, rotated: Size) -> Bool {
  plain = files[rotated]
  is_paired = plain.is_deleted or names.is_gzip_of(files[at].name, plain.name)
  is_paired and not plain.is_live and unpacks_to(edit files, at, rotated)
}

fn unpacks_to(edit files: [LogFile], at: Size, plain: Size) -> Bool {
  files[at].is_compressed()
    and files[at].size == files[plain].size
    and is_prefix(edit files, at, plain)
}

// Finds another file of which this one is a copy, or the start of a copy.
fn Matching.find_original(self, edit files: [LogFile], at: Size) -> Size? {
  for other in reverse 0..files.size {
    // Two files mustn't each be set aside for the other.
    may_be_the_copy = other <= at
      or yields_to(files[other], files[at])
      or was_made_beside(files[other], files[at])
      or (may_be_compressed_from(files, other, at) and not yields_to(files[at], files[other]))
    if may_be_the_copy and not @is_known(files, other) { continue }
    if not (@is_past_banner(files[at].size) or @may_be_copy(files, at, other)) { continue }
    if is_prefix(edit files, at, other) { return other }
  }

  none
}

// Of a deleted file and its full copy, the copy is the one to read, since its name gives its place.
fn yields_to(file: LogFile, other: LogFile) -> Bool {
  file.is_deleted and not other.is_deleted and not other.is_live and file.size == other.size
}

// A live log isn't a copy of a file that came later, however much of the log that file has.
fn was_made_beside(file: LogFile, live: LogFile) -> Bool {
  file.is_live and live.is_current() and file.series != live.series and live.predates(file)
}

// A file that was there before the live one may have been live itself. A later one never was.
fn Matching.may_be_copy(self, files: [LogFile], at: Size, original: Size) -> Bool {
  file = files[at]
  series = files[original].series
  if not (@may_belong(file, series) or @may_belong(files[original], file.series)) { return false }
  if yields_to(file, files[original]) { return true }
  if file.is_live { return false }

  if may_be_compressed_from(files, at, original) { return true }
  if files[original].is_deleted {
    if @log_in(original) is some(log) and not @is_in_order(log, files, at) { return false }
    return not file.predates(files[original])
  }

  if @any_live_for(file, files, _ => true) {
    return not @any_live_for(file, files, live => file.predates(live))
  }

  // The live file has just been renamed, and the next one isn't there yet.
  newest = files.find_last_where(other => other.series == file.series and not other.is_deleted)
  renamed = files[newest else return true]
  renamed.is_compressed() or not file.predates(renamed)
}

// A compressed file is as old as its plain one, so its age can't show that it's a copy.
fn may_be_compressed_from(files: [LogFile], at: Size, original: Size) -> Bool {
  file = files[at]
  plain = files[original]
  if file.is_named_after(plain) or file.is_dated_after(plain) { return true }

  // Older logs are compressed first, so one that follows its like is unlikely to be another log.
  follows_plain = original < at and not (plain.is_live or plain.is_compressed())
  file.is_compressed() and follows_plain and file.size == plain.size
}

// Whether `matches` is true of any live file in a series that the rotated `file` may be from.
fn Matching.any_live_for(
  self,
  file: LogFile,
  files: [LogFile],
  matches: fn(LogFile) -> Bool,
) -> Bool {
  @current.any(at => @may_belong(file, files[at].series) and matches(files[at]))
}

fn is_prefix(edit files: [LogFile], short: Size, long: Size) -> Bool {
  if files[short].trouble is not none or files[short].size > files[long].size { return false }

  // Most files differ early, so this compares ever longer prefixes.
  var size: Size = 128
  loop {
    size = min(size * 32, files[short].size)
    prefix = files[short].fingerprint(size)
    if not files[long].starts_with(prefix) { return false }
    if size == files[short].size { return true }
  }
}

// A copy's original may be about to be truncated. So the copy is only written off once it's quiet,
// and all that it holds is in the archive.
fn Matching.set_aside(edit self, edit files: [LogFile], at: Size, original: Size) {
  note_packing(edit files, at, original)
  note_packing(edit files, original, at)
  is_outgrown =
    files[at].packed_from == files[original].id and files[at].size < files[original].size
  if not (is_outgrown or files[at].is_quiet(@tuning.linger)) {
    @is_unsettled = true
    return
  }

  // When a deleted original has been read to its end, the copy takes its place.
  if files[original].is_deleted and not is_outgrown { return }
  index = @history.logs.find_where(log => @holders.get(log.number) == original) else return
  log = @history.logs[index]
  if files[at].size > (log.whole else log.archived).size { return }
  @add_spare(edit files[at])
  is_sure = @is_past_banner(files[at].size)
    or is_outgrown
    or (files[at].is_named_after(files[original]) and files[at].is_dated_after(files[original]))
  if not is_sure { @history.logs[index].doubt(:lookalike) }
}

fn note_packing(edit files: [LogFile], packed: Size, plain: Size) {
  if files[plain].is_deleted and unpacks_to(edit files, packed, plain) {
    files[packed].packed_from = files[plain].id
  }
}

fn Matching.add_spare(edit self, edit file: LogFile) {
  @history.spares.push(Spare { file: file.id, contents: file.whole(), series: file.series })
}

type Loss = just_now | earlier

// Finds a log that has lost its file, and was read further than the copy of it at `at` goes.
fn Matching.find_outrun(self, trail: Trail, edit files: [LogFile], at: Size, lost: Loss) -> Size? {
  if files[at].is_live { return none }
  for index, log in reverse @history.logs {
    if @holders.has(log.number) or (log.gone_since is none) != (lost is :just_now) { continue }
    fits = @may_hold(files[at], log) and (lost is :just_now or @is_in_order(log, files, at))
    if not (fits or @is_past_banner(files[at].size)) { continue }
    if files[at].size < log.archived.size and trail.overlap(log, edit files[at]).is_all_of_file {
      return index
    }
  }

  none
}

fn Matching.end_at_copy(edit self, index: Size, edit files: [LogFile], at: Size) {
  if @is_waiting(@history.logs[index]) { return @defer(files, at) }
  @add_spare(edit files[at])
  is_sure = @is_past_banner(files[at].size)
  edit log = @history.logs[index]
  if log.whole is none {
    log.doubt(:copied)
    log.whole = log.archived
  }

  if not is_sure { log.doubt(:lookalike) }
}

// Finds the log that this file continues. The longest match wins, and then an unfinished log.
fn Matching.find_continued(self, edit files: [LogFile], at: Size) -> Size? {
  var matches = List<Size>()
  for index, log in @history.logs {
    is_possible = if @holders.get(log.number) is some(holder) {
      @may_take_over(log, edit files, at, holder)
    } else {
      @may_inherit(log, files, at) and @may_have_more(log, edit files, at)
    }

    if is_possible and files[at].starts_with(log.archived) { matches.push(index) }
  }

  matches.max_by(index => {
    log = @history.logs[index]
    (log.archived.size, log.whole is none, -index)
  })
}

// Whether a longer file is likelier to be more of this log than another log that starts alike.
fn Matching.may_have_more(self, log: Generation, edit files: [LogFile], at: Size) -> Bool {
  if @is_past_banner(log.archived.size) { return true }

  // Old logs are deleted first, so this one went before any later one did.
  if @any_later(log, holder => @went_before(edit files, holder, at)) { return false }

  // A copy that was read to its end was all of its log.
  not log.is_copy or log.whole is none or log.file == files[at].id
}

// Whether the file at `holder` has gone, and doesn't live on in a .gz that's newer than the one at
// `at`.
fn Matching.went_before(self, edit files: [LogFile], holder: Size, at: Size) -> Bool {
  if not files[holder].is_deleted { return false }
  packed = @find_compressed(edit files, holder, files.size) else return true
  packed <= at
}

// Whether the file at `at`, which isn't a prefix of the log's `holder`, has the better claim to it.
fn Matching.may_take_over(
  self,
  log: Generation,
  edit files: [LogFile],
  at: Size,
  holder: Size,
) -> Bool {
  if was_made_beside(files[at], files[holder]) { return false }

  // The live file only seems to hold the log still, if it was truncated and has a new banner. If
  // it has been renamed since, the copy is among the files before it.
  is_rotation = (at < holder or files[holder].is_live or files[holder].is_deleted)
    and not (files[at].is_live or files[at].predates(files[holder]))
    and @may_hold(files[at], log)
    and (files[holder].is_current() or not files[holder].still_has(log.seen))
  if not (is_rotation or @is_past_banner(log.archived.size)) { return false }
  if not is_prefix(edit files, holder, at) { return is_rotation }

  // The holder was measured first, so a copy that's keeping up with it can seem to be longer.
  files[holder].confirm_size()
  true
}

// If another file starts in the same way, this one may be a later log, and the known one's end
// lost.
fn Matching.continue_in(edit self, index: Size, edit files: [LogFile], at: Size) {
  log = @history.logs[index]
  if @is_waiting(log) { return @defer(files, at) }
  if not @is_past_banner(log.archived.size) and @starts_another(log, edit files, at, log.archived) {
    @history.logs[index].doubt(:lookalike)
  }

  @hand_over(index, files, at)
}

fn Matching.hand_over(edit self, index: Size, files: [LogFile], at: Size) {
  file = files[at]
  is_in_order = @is_in_order(@history.logs[index], files, at)
  is_past_banner = @is_past_banner(@history.logs[index].archived.size)
  edit log = @history.logs[index]
  is_sure = is_past_banner or (was_just_compressed(log, file) and is_in_order)
  if log.whole is not none and not is_sure { log.doubt(:lookalike) }

  if file.is_live {
    log.doubt(:copied)

    // Having outgrown the log's holder, this is the file that's being written.
    if @holders.has(log.number) { log.series = file.series }
  }

  if log.file != file.id or log.is_copy or not file.still_has(log.seen) {
    (log.file, log.seen, log.is_copy) = (file.id, file.tail, not file.is_live)
  }

  @set_holder(log.number, at)
}

fn Matching.begin_log(edit self, trail: Trail, edit files: [LogFile], at: Size) {
  series = @series_of_new(files, files[at])
  if series is some(name) and @waiting.has(name) {
    @deferred[at] = series
    return
  }

  sign = @sign_of_missed_log(series, edit files, at)

  // A rotator that's moving each file up by one leaves a hole until it's done.
  may_be_shifting = sign is some(:hole) and not files[at].is_familiar(@tuning.linger)
  if may_be_shifting or @deferred.any((_, waiting) => waiting == series) {
    (@deferred[at], @is_unsettled) = (series, @is_unsettled or may_be_shifting)
    return
  }

  kept = @find_remnant(trail, edit files[at])
  pending_gap: Gap? = if sign is none { none } else { :missed }
  file = files[at]
  is_copy = not file.is_live and @is_taken_for_copy(files, at)
  @history.last_number += 1
  @history.logs.push(Generation {
    number: @history.last_number,
    file: file.id,
    name: file.name,
    archived: kept,
    records_from: trail.archive.end(),
    skipped: kept,
    seen: file.tail,
    pending_gap,
    is_copy,
    series,
  })

  @set_holder(@history.last_number, at)
}

// A rotated file can't be the next log in a series whose latest log is still live.
fn Matching.series_of_new(self, files: [LogFile], file: LogFile) -> Text? {
  if file.is_live { return file.series }
  for series in @active.keys().sorted_by(name => @waiting.has(name)) {
    if @may_belong(file, series) and not @is_in_place(series, files) { return series }
  }

  if @active.has(file.series) { none } else { file.series }
}

// Whether a series' latest log is in a file with one of its live names.
fn Matching.is_in_place(self, series: Text, files: [LogFile]) -> Bool {
  latest = @history.latest_in(series) else return false
  file = files[@holders.get(latest.number) else return false]
  file.is_current() and file.series == series
}

// Returns what this file has kept of a log that has lost its end, as one may in a power cut.
fn Matching.find_remnant(self, trail: Trail, edit file: LogFile) -> Fingerprint {
  var longest = Fingerprint {}
  if not @is_past_banner(file.size) { return longest }
  last_held = @history.last_held()
  for index, log in @history.logs {
    if @holders.has(log.number) and last_held.get(file.id) != index { continue }
    if not @is_past_banner(log.archived.size) { continue }
    kept = trail.overlap(log, edit file).lines
    if @is_past_banner(kept.size) and kept.size > longest.size { longest = kept }
  }

  longest
}

type Sign = cleared_away | hole

// Says why a log may have been deleted between a series' latest known one and this new file.
fn Matching.sign_of_missed_log(self, series: Text?, edit files: [LogFile], at: Size) -> Sign? {
  latest = try @history.latest_in(series)

  // If the latest log has no file, it has a gap of its own.
  var previous = try @holders.get(latest.number)
  if files[previous].is_deleted {
    if files[at].is_live { return none }

    // Unless it was only compressed, old files are being cleared away, and the follower is more
    // than one rotation behind.
    previous = @find_compressed(edit files, previous, at) else return :cleared_away
  }

  before = try names.counter(files[previous].name)
  has_hole = if names.counter(files[at].name) is some(after) {
    (low, high) = (min(before, after), max(before, after))
    high - low > 1 and high - low > 1 + @count_set_aside(latest, files, low, high)
  } else {
    before > 1
      and not files.any(
        other => @may_hold(other, latest) and names.counter(other.name) == before - 1
      )
  }

  if has_hole { :hole } else { none }
}

// Counts the numbers between these two whose files are there, but hold no log of their own.
fn Matching.count_set_aside(self, log: Generation, files: [LogFile], low: Int, high: Int) -> Size {
  var numbers = Set<Int>()
  for at, file in files {
    if file.is_deleted or file.size == 0 or @is_known(files, at) { continue }
    if not @may_hold(file, log) { continue }
    if names.counter(file.name) is some(number) and low < number < high { numbers.add(number) }
  }

  numbers.size
}

// Finds what a deleted file was compressed into, among the files that are older than `end`.
fn Matching.find_compressed(self, edit files: [LogFile], deleted: Size, end: Size) -> Size? {
  for at in 0..end {
    if files[at].is_deleted or @is_known(files, at) { continue }
    if unpacks_to(edit files, at, deleted) { return at }
  }

  none
}

// For a rotated file that was never seen live. With no time of birth, it has to count as a copy.
fn Matching.is_taken_for_copy(self, files: [LogFile], at: Size) -> Bool {
  file = files[at]
  if file.is_compressed() or file.id.born is none { return true }

  // The file that it was copied from may have been renamed since.
  @any_live_for(file, files, live => live.predates(file)) or files[at + 1..].any(newer => {
    newer.series == file.series and not newer.is_compressed() and newer.predates(file)
  })
}

fn Matching.note_sightings(edit self, files: [LogFile], archive_end: Size) {
  latest = @history.last_number
  for index in 0..@history.logs.size {
    if @is_waiting(@history.logs[index]) { continue }
    edit log = @history.logs[index]
    at = @holders.get(log.number) else {
      log.gone_since = log.gone_since else latest
      continue
    }

    file = files[at]
    if not file.still_has(log.seen) { log.doubt(:lost) }
    if may_be_reborn(log, file, @tuning) {
      log.doubt(:lookalike)
      if file.is_live { log.series = file.series }  // It may be that series' live log.
    }

    if file.is_live and log.series is none { log.series = file.series }
    (log.name, log.seen) = (file.name, file.tail)
    (log.was_deleted, log.gone_since) = (file.is_deleted, none)

    // A log in a backlog may wait long for its turn, and a trail needn't search that stretch.
    if log.archived == log.skipped and file.size > log.archived.size {
      log.records_from = archive_end
    }
  }
}

// Call this once any late lines have been read.
pub fn Matching.forget_old_logs(edit self) {
  forgotten = @history.logs.filter(log => @may_forget(log))
  @history.logs.retain(log => not forgotten.has(log))
}

fn Matching.may_forget(self, log: Generation) -> Bool {
  gone_since = log.gone_since else return false
  if log.whole is none or log.pending_gap is not none or log.precedes_missed_log { return false }
  rotations = @history.logs.count(newer => newer.number > gone_since and newer.follows(log))
  rotations >= rotations_remembered
}
