// Gives each turbine its turns, and commits what they find.
import io
import system
import tasks
import ./archive { Archive }
import ./matching { Tuning }
import ./names
import ./turbine { Status, Turbine }
import ./watcher

// Records are committed early if this many bytes of them are waiting.
const batch_size = 4 << 20

// The rest between rounds, unless a turbine is behind.
const pause = 25ms

// How often records are committed, and every turbine is looked at. The kernel doesn't report every
// write, such as one from another machine, or to a deleted file.
const sweep_interval = 500ms

// How long a single run waits for rotations to end, besides the few lingers that any may take.
const extra_patience = 1m

pub type Farm {
  top: Path,
  tuning: Tuning,
  archive: Archive,
  turbines: Map<Text, Turbine> = Map(),
  // The turbines to look at in the next round.
  due: Set<Text> = Set(),
  // The latest failures of each turbine that can't all be read, so that each is only logged once.
  troubles: Map<Text, List<io.Error>> = Map(),
  // The files and links at the top of the farm that have been logged.
  ignored: Set<Text> = Set(),
}

pub fn Farm.new(top: Path, take archive: Archive, tuning: Tuning) -> Farm {
  Farm { top, tuning, archive }
}

// Gathers what's there now. Returns false if some file couldn't be read, or a turbine kept it
// waiting.
pub fn Farm.catch_up(edit self) -> Bool {
  @sweep()

  // Only the rests count, so a backlog takes as long as it needs.
  var patience = extra_patience + @tuning.linger * 4
  while not (@due.is_empty() or tasks.is_canceled()) and patience > 0s { patience -= @run_round() }

  @close()
  if patience > 0s { return @troubles.is_empty() }
  for name in @due {
    Log.line("follower: gave up on turbine {name}, whose rotation doesn't end")
  }

  @troubles.is_empty() and @due.is_empty()
}

// Gathers lines as they're written, until the task is canceled.
pub fn Farm.follow(edit self) {
  while not tasks.is_canceled() {
    @sweep() catch io.Error { reason: :canceled, .. } { break }
    next_sweep = Clock.monotonic() + sweep_interval
    while Clock.monotonic() < next_sweep and not tasks.is_canceled() {
      @note(watcher.Inbox.drain())
      _ = @run_round()
    }

    @commit()
  }

  @close()
}

// A signal to stop doesn't interrupt a save.
fn Farm.commit(edit self) { tasks.uncanceled(forever, () => @archive.commit()) }

fn Farm.close(edit self) { tasks.uncanceled(forever, () => @archive.settle()) }

fn Farm.note(edit self, reports: watcher.Reports) {
  if reports.are_some_lost {
    for _, edit followed in @turbines { followed.folder.removals.lose_reports() }
  }

  for name, changes in reports.changed {
    edit followed = @turbines.get(name) else continue
    for change in changes { followed.folder.removals.report(change) }
    @due.add(name)
  }
}

// Finds any new turbines, and makes them all due. One whose folder has gone may have a gap to
// admit.
fn Farm.sweep(edit self) {
  var found = @archive.place.keys()
  for entry in io.list(@top) {
    if names.is_hidden(entry.name) { continue }
    if entry.stat.kind is :folder {
      found.push(entry.name)
    } else if not @ignored.has(entry.name) {
      @ignored.add(entry.name)
      Log.line("follower: ignoring {entry.name}, which isn't a turbine's folder")
    }
  }

  for name in found {
    if not @turbines.has(name) {
      @turbines[name] = Turbine.new(name, "{@top}/{name}", @tuning)
    }

    @due.add(name)
  }
}

// Returns how long it rested.
fn Farm.run_round(edit self) -> Duration {
  var is_behind = false
  for name in replace(edit @due, Set()) {
    if tasks.is_canceled() { return 0s }
    @note(watcher.Inbox.drain())  // A round can be long, and a look goes by the reports so far.
    status = @visit(name)
    if status is :waiting | :behind { @due.add(name) }
    if status is :behind { is_behind = true }
    if @archive.batch.size >= batch_size { @commit() }
  }

  if is_behind { return 0s }
  _ = tasks.sleep(pause)
  pause
}

// One turbine's trouble doesn't stop the others.
fn Farm.visit(edit self, name: Str) -> Status {
  // A turbine's place only moves together with the records that took it there.
  claim before Archive.add(_, turbine, records, history) {
    turbine == name
      and last Turbine.advance returned progress
      and progress.batch == records
      and progress.history == history
  }

  claim after Turbine.advance(_, _) returned _ { Archive.add called }

  progress = @turbines[name].advance(@archive) catch e {
    if e.reason is :changed | :canceled { return :waiting }
    @report(name, [e])
    return :stalled
  }

  @report(name, progress.troubles)
  @archive.add(name, progress.batch, progress.history)
  progress.status
}

fn Farm.report(edit self, name: Str, troubles: [io.Error]) {
  reported = @troubles.swap_remove(name) else []
  for trouble in troubles {
    if not reported.has(trouble) { Log.line("follower: can't read turbine {name}: {trouble}") }
  }

  if not troubles.is_empty() { @troubles[name] = copy troubles }
}
