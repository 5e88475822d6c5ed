// Follows each file that has come since the last look through the kernel's reports. If one has had
// a live name, and leaves in any way before a look has found it, a log has been missed.
import ./names
import ./removals { Report }

// `series` is that of the live name that it has had, if any.
data Passer { series: Text? = none }

pub type Passers {
  by_name: Map<Text, Passer> = Map(),
  // The one that was just moved away. It has left the folder, unless the next report has it.
  moving: Passer? = none,
  // Whether there's been a look since then, and so time for that report to come.
  is_move_overdue: Bool = false,
  // Each series that has lost a log since the last look that was settled.
  pub readonly missed: Set<Text> = Set(),
}

pub fn Passers.new() -> Passers { Passers {} }

pub fn Passers.report(edit self, report: Report) {
  var moved = @moving.take()
  match report {
    :created(name) => @arrive(name, Passer {})
    :moved_in(name) => @overwrite(name, Passer {})
    :moved_here(name) => @overwrite(name, moved.take())
    :moved_away(name) => (@moving, @is_move_overdue) = (@by_name.swap_remove(name), false)
    :removed(name) => @lose(@by_name.swap_remove(name))
  }

  @lose(moved)
}

fn Passers.overwrite(edit self, name: Str, passer: Passer?) {
  @lose(@by_name.swap_remove(name))
  if passer is some(successor) { @arrive(name, successor) }
}

fn Passers.arrive(edit self, name: Str, take passer: Passer) {
  if not names.is_log(name) {
    @lose(replace(edit passer, Passer {}))
  } else if names.may_be_live(name) {
    passer.series = passer.series else names.series(name)
  } else if passer.series is none and name.ends_with(".gz") {
    // A log that's gzipped lives on in the new file.
    for plain, edit source in @by_name {
      if names.is_gzip_of(name, plain) { passer.series = source.series.take() else passer.series }
    }
  }

  @by_name[name] = passer
}

fn Passers.lose(edit self, passer: Passer?) {
  if passer?.series is some(series) { @missed.add(series) }
}

// Takes in the names that a look has found.
pub fn Passers.see(edit self, found: [Text]) {
  for name in found { _ = @by_name.swap_remove(name) }
  if replace(edit @is_move_overdue, true) { @lose(@moving.take()) }
}

pub fn Passers.lose_reports(edit self) { (@by_name, @moving) = (Map(), none) }

// Call this once any gap has been admitted.
pub fn Passers.settle(edit self, waiting: Set<Text>) {
  @missed.retain(series => waiting.has(series))
}
