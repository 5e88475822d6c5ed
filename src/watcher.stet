// Collects the kernel's reports of changes on the farm, in a task of its own.
import file_watch { TreeWatch }
import system
import tasks
import unix

// What has been reported since the last round.
pub data Reports {
  // Each turbine whose folder has changed, with the files that were removed from it.
  changed: Map<Text, List<Text>> = Map(),
  are_some_lost: Bool = false,
}

pub port Inbox {
  add(change: unix.Change)
  drain() -> Reports
}

shared type Pending { reports: Reports = Reports {} }

Pending is Inbox {
  fn add(edit self, change: unix.Change) {
    if change.kind is :events_lost { @reports.are_some_lost = true }
    path = system.decode_file_name(change.name)
    (turbine, below) = path.cut('/')
    edit removed = @reports.changed.get_or_insert(turbine, [])
    if change.kind is :removed and below is some(file) { removed.push(file) }
  }

  fn drain(edit self) -> Reports { replace(edit @reports, Reports {}) }
}

default Inbox = Pending {}

// Fills the inbox until the task is canceled. It stays empty if the farm can't be watched.
pub fn run(top: Path) {
  watch(top) catch e {
    if not tasks.is_canceled() { Log.line("follower: can't watch, so only polling: {e}") }
  }

  _ = tasks.sleep(forever)
}

fn watch(top: Path) {
  var tree = file_watch.watch_tree(top, [])
  while tree.next() is some(changes) {
    for change in changes { Inbox.add(change) }
  }
}
