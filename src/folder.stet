// A consistent view of one turbine's folder, which a controller may be rotating at any moment.
//
// A caller looks, works on the files, and then confirms that no rotation came in between. If one
// did, some call fails with `changed`, and the caller throws its work away and looks again.
import file_details
import io
import ./log_file { LogFile }
import ./names
import ./place { History }
import ./removals { Departure, Removals }

// `files` is oldest first, and includes deleted ones that are still open.
pub type Folder {
  path: Path,
  pub files: List<LogFile> = [],
  pub removals: Removals,
  listing: List<io.WalkEntry> = [],
  // Whether a file has turned up since the last view that was settled.
  has_newcomer: Bool = false,
}

pub fn Folder.new(path: Path) -> Folder { Folder { path, removals: Removals.new() } }

pub fn Folder.look(edit self) {
  earlier = replace(edit @listing, list_logs(@path))
  for name in removed_links(earlier, @listing) { @removals.see_name_go(name) }
  last_listing = Frozen.of(@files.filter_map(file => if file.is_deleted { none } else { file.id }))
  found = name_each_once(@listing)

  // A closed file seems to have gone, and another to have come, once it has been written to.
  var known = Set<Identity>(), closed = List<Departure>()
  for edit file in @files {
    if found.get(identity(file.stat)) is some((entry, is_live)) and file.is_same(entry) {
      file.found_at(entry, is_live)
      known.add(identity(file.stat))
      continue
    }

    if file.is_deleted { continue }
    file.mark_deleted(last_listing)
    @removals.see(file)
    if not file.is_open() { closed.push(Departure.of(file)) }
  }

  @files.retain(file => file.is_open() or not file.is_deleted)

  for key, (entry, is_live) in found {
    if known.has(key) { continue }
    file = LogFile.open(entry, is_live)
    if closed.first_where(gone => file.continues(gone.file, gone.tail)) is some(gone) {
      @removals.unsee(gone)
    }

    @files.push(file)
    @has_newcomer = true
  }

  @removals.passers.see(@listing.map(entry => entry.name))

  // A new file is a sign of rotation, so the live one's tail isn't trusted to speak for all of it.
  if @has_newcomer {
    for edit file in @files {
      if file.is_live { file.forget_contents() }
    }
  }

  // Newest first. A writer finishes one log before it starts the next, so every line in the view
  // then has all the earlier ones with it.
  @sort()
  for at in reverse 0..@files.size {
    @files[at].refresh() catch e {
      @files[at].note_trouble(e)

      // Over NFS, deleting a file makes it unreadable for good, even while it's open here.
      if @files[at].is_deleted { _ = @files.remove(at) }
    }
  }

  @sort()
}

// Takes a failure for the trouble of the file that it names. Passes it on if there's no such file.
pub fn Folder.blame(edit self, failure: io.Error) {
  var has_culprit = false
  for edit file in @files {
    if file.trouble is not none or not file.is_named_in(failure) { continue }
    file.note_trouble(failure)
    has_culprit = true
  }

  if not has_culprit { fail failure }
}

// A controller may go round a ring of live names, and truncate each file when its turn comes again.
pub fn Folder.note_reuse(edit self, history: History) {
  var has_any = false
  last_held = history.last_held()
  for edit file in @files {
    if not file.is_current() or file.trouble is not none { continue }
    earlier = history.logs[last_held.get(file.id) else continue]
    if file.starts_with(earlier.archived) { continue }
    file.mark_reused()
    has_any = true
  }

  if has_any { @sort() }
}

// Returns one entry for each file, and whether its name is live. A file with several names goes by
// a live one, or else by one that isn't in a subfolder.
fn name_each_once(listing: [io.WalkEntry]) -> Map<Identity, (io.WalkEntry, Bool)> {
  files = listing.filter(entry => entry.stat.kind is :file)
  all_names = Set.of(files.map(entry => copy entry.name))
  var all = files.map(entry => (entry, names.is_live(entry.name, all_names)))
  all.sort_by(((entry, is_live)) => (is_live, not entry.name.contains("/")))
  Map.of(all, named => (identity(named.0.stat), named))
}

// Returns the names that have gone, apart from each file's last. A renamed one hasn't gone.
fn removed_links(before: [io.WalkEntry], after: [io.WalkEntry]) -> List<Text> {
  var names_left = Map<Identity, Int>()
  for entry in after { names_left.increment(identity(entry.stat)) }
  for entry in before {
    if entry.stat.kind is :file { _ = names_left.get_or_insert(identity(entry.stat), 1) }
  }

  // The names that are still there account for themselves first.
  unchanged = Set.of(identities(after))
  var removed = List<Text>()
  for entry in before.sorted_by(entry => not unchanged.has((entry.name, identity(entry.stat)))) {
    edit left = names_left.get_or_insert(identity(entry.stat), 0)
    if left > 0 { left -= 1 } else { removed.push(entry.name) }
  }

  removed
}

// Names say nothing about the order of two series, so each is sorted again within its own places.
fn Folder.sort(edit self) {
  sort_by_age(edit @files)
  if @files.all(file => file.series == @files[0].series) { return }
  places = @files.map(file => file.series)
  var by_series = Map<Text, List<LogFile>>()
  for file in take replace(edit @files, []) {
    by_series.get_or_insert(copy file.series, []).push(file)
  }

  for _, edit files in by_series {
    sort_by_age(edit files)
    files.reverse()
  }

  for series in places {
    @files.push(by_series[series].pop() else panic("each place had a file"))
  }
}

// Deleted files keep the order that they had while their names could be compared.
fn is_older(a: LogFile, b: LogFile) -> Bool {
  if a.was_listed_before(b) is some(is_before) { return is_before }
  if b.was_listed_before(a) is some(is_before) { return not is_before }
  names.is_older(a.age(), b.age())
}

fn sort_by_age(edit files: List<LogFile>) {
  files.sort_with((a, b) => is_older(a, b))

  // A live file may have been deleted several rotations ago, and only its time says how many.
  for from in 0..files.size {
    if not (files[from].is_live and files[from].is_deleted) { continue }
    modified = files[from].age().modified
    earlier = files[..from].find_last_where(file => file.age().modified <= modified)
    file = files.remove(from)
    files.insert(if earlier is some(at) { at + 1 } else { 0 }, file)
  }
}

// Fails with `changed` if a file was created, renamed, deleted or truncated since the look.
pub fn Folder.confirm(edit self) {
  is_unchanged = identities(list_logs(@path)) == identities(@listing)
  if not (is_unchanged and @files.all(file => file.trouble is not none or file.is_intact())) {
    fail io.error(@path, :changed)
  }
}

// Call this once a view has been confirmed. What it showed of the `waiting` series is kept for
// later.
pub fn Folder.settle(edit self, waiting: Set<Text>) {
  for edit file in @files { file.settle(waiting.has(file.series)) }
  @removals.settle(waiting)
  @has_newcomer = false
}

// A symbolic link can't be held open, so only its time tells it from the next one with its inode.
data Identity { device: Int, inode: Int, linked_at: Int? }

fn identity(stat: io.Stat) -> Identity {
  linked_at: Int? = if stat.kind is :link { stat.modified.to_nanos() } else { none }
  Identity { device: stat.device, inode: stat.inode, linked_at }
}

fn identities(listing: [io.WalkEntry]) -> List<(Text, Identity)> {
  listing.map(entry => (entry.name, identity(entry.stat)))
}

// This includes symbolic links, which aren't read, since the kernel reports their removals too.
// A folder that has gone has no logs, though the deleted ones may still have lines to read.
fn list_logs(path: Path) -> List<io.WalkEntry> {
  if file_details.metadata(path, follow: false)?.kind != :folder { return [] }
  entries = io.walk(
    path,
    below => not names.is_hidden(below),
  ) catch io.Error { reason: :missing, .. } {
    return []
  }

  entries.filter(entry => entry.stat.kind is :file | :link and names.is_log(entry.name))
}
