// Collects the kernel's reports of changes on the farm, in a task of its own.
import file_watch { TreeWatch }
import system
import tasks
import unix
import ./removals { Report }

// What has been reported since the last round.
pub data Reports {
  // Each turbine whose folder has changed, with the files that came and went there.
  changed: Map<Text, List<Report>> = Map(),
  are_some_lost: Bool = false,
}

pub port Inbox {
  add(change: unix.Change)
  drain() -> Reports
}

shared type Pending {
  reports: Reports = Reports {},
  // By turbine, the kernel's number for the latest move.
  moves: Map<Text, Int> = Map(),
}

Pending is Inbox {
  fn add(edit self, change: unix.Change) {
    if change.kind is :events_lost { @reports.are_some_lost = true }
    path = system.decode_file_name(change.name)
    (turbine, below) = path.cut('/')
    edit reports = @reports.changed.get_or_insert(turbine, [])
    file = below else return
    if change.is_folder { return }
    match change.kind {
      :created => reports.push(:created(file))
      :moved_here if @moves.get(turbine) == change.move_id => reports.push(:moved_here(file))
      :moved_here => reports.push(:moved_in(file))
      :moved_away => {
        @moves[turbine] = change.move_id
        reports.push(:moved_away(file))
      }
      :removed => reports.push(:removed(file))
      else => {}
    }
  }

  fn drain(edit self) -> Reports { replace(edit @reports, Reports {}) }
}

default Inbox = Pending {}

// Fills the inbox until the task is canceled. It stays empty if the farm can't be watched.
pub fn run(top: Path) {
  watch(top) catch e {
    if not tasks.is_canceled() { Log.line("follower: can't watch, so only polling: {e}") }
  }

  _ = tasks.sleep(forever)
}

fn watch(top: Path) {
  var tree = file_watch.watch_tree(top, [])
  while tree.next() is some(changes) {
    for change in changes { Inbox.add(change) }
  }
}
