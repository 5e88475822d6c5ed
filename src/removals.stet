// Notices a log that was created and deleted between two looks, since the kernel then reports more
// removals than the follower saw. One of those is excused if the file lives on, compressed.
//
// The watch begins before the first look, so it also reports the end of any rotation that was under
// way. Those reports may come after that look, and are excused by what it found.
//
// A look doesn't count for a series that's `waiting`, whose evidence is kept until it's read again.
import ./log_file { LogFile }
import ./names
import ./passers { Passers }
import ./place { FileId, Tail }

// Some files go without a report, as when they're moved away. So one isn't expected for ever.
const report_delay = 2s

// What the kernel says has happened to a name.
pub type Report =
  | created(Text)
  | moved_in(Text)  // from outside the turbine's folder
  | moved_away(Text)
  | moved_here(Text)  // from the name that was just moved away
  | removed(Text)

pub type Removals {
  // Each series has a tally, so that a file that goes unreported can't cover for another's log.
  tallies: Map<Text, Tally> = Map(),
  are_reports_lost: Bool = false,
  // The tallies can't show a file that goes with no removal, as when another is renamed over it.
  pub passers: Passers,
  // The gzipped files that are there, going by the reports so far.
  gzipped: Set<Text> = Set(),
  // The files that have come since the watch began, going by the reports so far.
  newcomers: Set<Text> = Set(),
  // Whether the file that was last moved away had been there from the start.
  is_moving_old_file: Bool = false,
  // The plain files that were seen to go since the last look that was settled.
  departed: List<Departure> = [],
  // Once a look has been settled, the series that have been waiting at every one so far.
  unstarted: Set<Text>? = none,
  head_starts: Map<Text, HeadStart> = Map(),
}

// How many of a series' files may have been compressed or cleared away just before its first look,
// and when that was settled.
data HeadStart { files: Int = 0, since: MonotonicTime? = none }

pub data Departure { file: FileId, series: Text, tail: Tail }

pub fn Departure.of(gone: LogFile) -> Departure {
  Departure { file: gone.id, series: gone.series, tail: gone.tail }
}

type Tally {
  // The names whose removals were reported, and how many removals were seen.
  reported: List<Text> = [],
  seen: Size = 0,
  // How many of those reported left a gzipped file of the same name behind.
  compressions: Size = 0,
  // How many of the others were of newcomers.
  newcomers: Size = 0,
  // The new compressed files whose plain ones were never seen. With no births, two can share an id.
  survivors: Set<(FileId, Tail)> = Set(),
  // When something was last seen whose report may still be on its way.
  last_seen: MonotonicTime? = none,
  // Whether reports were lost while its series was waiting.
  is_incomplete: Bool = false,
}

// An excuse takes both kinds of evidence, since a gzipped file may be taken away before it's seen,
// or be made with no plain one.
fn Tally.surplus(self) -> Int { @reported.size - @seen - min(@compressions, @survivors.size) }

fn Tally.expects_reports(self) -> Bool {
  @reported.size < @seen + @survivors.size
    and @last_seen is some(seen)
    and Clock.monotonic() - seen < report_delay
}

pub fn Removals.new() -> Removals { Removals { passers: Passers.new() } }

fn Removals.has_started(self, series: Str) -> Bool {
  @unstarted is some(unstarted) and not unstarted.has(series)
}

fn Removals.add_head_start(edit self, series: Str) {
  @head_starts.get_or_insert(series, HeadStart {}).files += 1
}

pub fn Removals.report(edit self, report: Report) {
  @passers.report(report)
  match report {
    :created(name) | :moved_in(name) => @arrive(name, true)
    :moved_here(name) => @arrive(name, not replace(edit @is_moving_old_file, false))
    :moved_away(name) => @is_moving_old_file = not @leave(name)
    :removed(name) => {
      was_newcomer = @leave(name)
      if not names.is_log(name) { return }
      edit tally = @tallies.get_or_insert(names.series(name), Tally {})
      tally.reported.push(name)
      if @gzipped.any(other => names.is_gzip_of(other, name)) {
        tally.compressions += 1
      } else if was_newcomer {
        tally.newcomers += 1
      }
    }
  }
}

fn Removals.arrive(edit self, name: Str, is_newcomer: Bool) {
  if name.ends_with(".gz") { @gzipped.add(name) }
  if is_newcomer { @newcomers.add(name) } else { _ = @newcomers.swap_remove(name) }
}

// Returns whether the file was a newcomer.
fn Removals.leave(edit self, name: Str) -> Bool {
  _ = @gzipped.swap_remove(name)
  @newcomers.swap_remove(name)
}

pub fn Removals.lose_reports(edit self) {
  @are_reports_lost = true
  @gzipped.clear()
  @newcomers.clear()
  @passers.lose_reports()
}

pub fn Removals.see(edit self, gone: LogFile) {
  @see_name_go(gone.name)
  if not gone.is_compressed() { @departed.push(Departure.of(gone)) }
}

pub fn Removals.see_name_go(edit self, name: Str) {
  edit tally = @tallies.get_or_insert(names.series(name), Tally {})
  (tally.seen, tally.last_seen) = (tally.seen + 1, Clock.monotonic())
}

// Takes back a removal that was just seen, of a file that had only been written to.
pub fn Removals.unsee(edit self, gone: Departure) {
  @tallies[gone.series].seen -= 1
  @departed.retain(other => other != gone)
}

// Notes each new compressed file whose plain one was never seen. If that one was seen, its removal
// is too, and mustn't be excused twice.
pub fn Removals.see_compressed(edit self, edit files: [LogFile], waiting: Set<Text>) {
  // An earlier try may have counted some.
  @head_starts.retain((_, start) => start.since is not none)
  var unmatched = copy @departed
  for at in 0..files.size {
    if not (files[at].is_new and files[at].is_compressed()) or files[at].is_unreadable { continue }
    if waiting.has(files[at].series) or has_plain_beside(edit files, at) { continue }
    if find_source(unmatched, edit files, at) is some(index) {
      _ = unmatched.remove(index)
      continue
    }

    if not @has_started(files[at].series) {
      @add_head_start(files[at].series)
    } else {
      edit tally = @tallies.get_or_insert(files[at].series, Tally {})
      tally.survivors.add((files[at].id, files[at].tail))
      tally.last_seen = Clock.monotonic()
    }
  }
}

// Notes the series of each file that has gone with nothing left to read. Call `see_compressed`
// first.
pub fn Removals.see_cleared(edit self, cleared: [Text]) {
  for series in cleared {
    if not @has_started(series) { @add_head_start(series) }
  }
}

// Whether the plain form of the file at `at` is still there. A rotation may have renamed just one.
fn has_plain_beside(edit files: [LogFile], at: Size) -> Bool {
  for other in 0..files.size {
    plain = files[other]
    if plain.is_deleted or plain.is_compressed() { continue }
    if files[at].is_named_after(plain) { return true }
    if plain.is_live or plain.series != files[at].series { continue }
    tail = plain.tail
    if files[at].ends_with(tail) { return true }
  }

  false
}

// Finds the plain file that was compressed into the one at `at`. It may have been renamed first.
fn find_source(departed: [Departure], edit files: [LogFile], at: Size) -> Size? {
  for index, plain in departed {
    if plain.series != files[at].series and is_written(files[at].series, files) { continue }

    // One that's still open may have grown since it was last listed.
    tail =
      files.first_where(file => file.is_deleted and file.id == plain.file)?.tail else plain.tail
    if files[at].ends_with(tail) { return index }
  }

  none
}

fn is_written(series: Str, files: [LogFile]) -> Bool {
  files.any(file => file.is_live and file.series == series)
}

// A head start is for the end of a rotation. So it can't excuse the deletion of a file that has a
// live name, or that came after the watch began.
fn Removals.unexcused(self, series: Str, files: [LogFile]) -> Int {
  tally = @tallies[series]
  of_live = tally.reported.count(name => files.any(file => file.is_live and file.name == name))
  head_start = @head_starts.get(series)?.files else 0
  max(tally.surplus() - head_start, min(tally.surplus(), of_live + tally.newcomers))
}

// Returns each series in which a log may have been missed. Ask this after a look.
pub fn Removals.missed_series(self, files: [LogFile], waiting: Set<Text>) -> Set<Text> {
  total = @tallies.keys().sum(series => {
    unexcused = @unexcused(series, files)
    if waiting.has(series) { min(unexcused, 0) } else { unexcused }
  })

  by_tally: List<Text> = @tallies.filter_map((series, tally) => {
    // A file that's renamed out of its series and then removed is seen in one and reported in
    // another.
    has_surplus = @unexcused(series, files) > 0 and (is_written(series, files) or total > 0)
    is_incomplete = @are_reports_lost or tally.is_incomplete
    if has_surplus or (is_incomplete and tally.seen > 0) { series } else { none }
  })

  Set.of(by_tally).union(@passers.missed).difference(waiting)
}

// Call this once any gap has been admitted.
pub fn Removals.settle(edit self, waiting: Set<Text>) {
  @passers.settle(waiting)
  @departed.retain(gone => waiting.has(gone.series))
  if replace(edit @are_reports_lost, false) {
    for _, edit tally in @tallies { tally.is_incomplete = true }
  }

  @tallies.retain((series, tally) => {
    waiting.has(series)
      or (not tally.is_incomplete and tally.surplus() <= 0 and tally.expects_reports())
  })

  now = Clock.monotonic()
  for _, edit start in @head_starts { start.since = start.since else now }
  @head_starts.retain((series, start) => {
    waiting.has(series) or (start.since is some(since) and now - since < report_delay)
  })

  @unstarted = (@unstarted else waiting).intersection(waiting)
}
