// Notices a log that was created and deleted between two looks, since the kernel then reports more
// removals than the follower saw. One of those is excused if the file lives on, compressed.
import ./log_file { LogFile }
import ./names
import ./place { FileId, Tail }

// Some files go without a report, as when they're moved away. So one isn't expected for ever.
const report_delay = 2s

// What the kernel says has happened to a name.
pub type Report = arrived(Text) | moved_away(Text) | removed(Text)

pub type Removals {
  // Each series has a tally, so that a file that goes unreported can't cover for another's log.
  tallies: Map<Text, Tally> = Map(),
  are_reports_lost: Bool = false,
  // The gzipped files that are there, going by the reports so far.
  gzipped: Set<Text> = Set(),
  // The plain files that were seen to go since the last look that was settled.
  departed: List<Departure> = [],
  is_first_look: Bool = true,
}

type Departure { file: FileId, series: Text, tail: Tail }

type Tally {
  // The removals that were reported, and those that were seen.
  reported: Size = 0,
  seen: Size = 0,
  // How many of those reported left a gzipped file of the same name behind.
  compressions: Size = 0,
  // The new compressed files whose plain ones were never seen.
  survivors: Set<FileId> = Set(),
  // When something was last seen whose report may still be on its way.
  last_seen: MonotonicTime? = none,
}

// An excuse takes both kinds of evidence, since a gzipped file may be taken away before it's seen,
// or be made with no plain one.
fn Tally.surplus(self) -> Int { @reported - @seen - min(@compressions, @survivors.size) }

fn Tally.expects_reports(self) -> Bool {
  @reported < @seen + @survivors.size
    and @last_seen is some(seen)
    and Clock.monotonic() - seen < report_delay
}

pub fn Removals.new() -> Removals { Removals {} }

pub fn Removals.report(edit self, report: Report) {
  match report {
    :arrived(name) => if name.ends_with(".gz") { @gzipped.add(name) }
    :moved_away(name) => _ = @gzipped.swap_remove(name)
    :removed(name) => {
      _ = @gzipped.swap_remove(name)
      if not names.is_log(name) { return }
      edit tally = @tallies.get_or_insert(names.series(name), Tally {})
      tally.reported += 1
      if @gzipped.any(other => names.is_gzip_of(other, name)) { tally.compressions += 1 }
    }
  }
}

pub fn Removals.lose_reports(edit self) {
  @are_reports_lost = true
  @gzipped.clear()
}

pub fn Removals.see(edit self, gone: LogFile) {
  edit tally = @tallies.get_or_insert(gone.series, Tally {})
  (tally.seen, tally.last_seen) = (tally.seen + 1, Clock.monotonic())
  if not gone.is_compressed() {
    @departed.push(Departure { file: gone.id, series: gone.series, tail: gone.tail })
  }
}

// Notes each new compressed file whose plain one was never seen. If that one was seen, its removal
// is too, and mustn't be excused twice.
pub fn Removals.see_compressed(edit self, edit files: [LogFile]) {
  var unmatched = copy @departed
  for at in 0..files.size {
    if not (files[at].is_new and files[at].is_compressed()) or files[at].is_unreadable { continue }
    if files.any(plain => not plain.is_deleted and names.is_gzip_of(files[at].name, plain.name)) {
      continue
    }

    if find_source(unmatched, edit files, at) is some(index) {
      _ = unmatched.remove(index)
      continue
    }

    edit tally = @tallies.get_or_insert(files[at].series, Tally {})
    tally.survivors.add(files[at].id)

    // The files that were there from the start have no reports to come.
    if not @is_first_look { tally.last_seen = Clock.monotonic() }
  }
}

// Finds the plain file that was compressed into the one at `at`. It may have been renamed first.
fn find_source(departed: [Departure], edit files: [LogFile], at: Size) -> Size? {
  for index, plain in departed {
    if plain.series != files[at].series and is_written(files[at].series, files) { continue }

    // One that's still open may have grown since it was last listed.
    tail =
      files.first_where(file => file.is_deleted and file.id == plain.file)?.tail else plain.tail
    if files[at].ends_with(tail) { return index }
  }

  none
}

fn is_written(series: Str, files: [LogFile]) -> Bool {
  files.any(file => file.is_live and file.series == series)
}

// Returns each series in which a log may have been missed. Ask this after a look.
pub fn Removals.missed_series(self, files: [LogFile]) -> List<Text> {
  total = @tallies.values().sum(tally => tally.surplus())
  @tallies.filter_map((series, tally) => {
    // A file that's renamed out of its series and then removed is seen in one and reported in
    // another.
    has_surplus = tally.surplus() > 0 and (is_written(series, files) or total > 0)
    if has_surplus or (@are_reports_lost and tally.seen > 0) { series } else { none }
  })
}

// Call this once any gap has been admitted.
pub fn Removals.settle(edit self) {
  if @are_reports_lost { @tallies.clear() }
  @tallies.retain((_, tally) => tally.surplus() <= 0 and tally.expects_reports())
  (@are_reports_lost, @departed, @is_first_look) = (false, [], false)
}
