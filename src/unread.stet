// Keeps track of the files that couldn't be read, or wait for one that couldn't. They hold no known
// log, so nothing else would notice if they went.
import ./log_file { LogFile }
import ./matching { Matching }
import ./names
import ./place { Unread }

// Brings the history's unread files up to date, and returns the names of those that have gone.
pub fn update(edit matching: Matching, files: [LogFile]) -> List<Text> {
  troubled = List.filled_by(files.size, at => Size(at)).filter(at => files[at].trouble is not none)
  if troubled.is_empty() and matching.history.unread.is_empty() { return [] }

  // An unfinished log gets a gap of its own if its file goes.
  unfinished = Set.of(matching.history.logs.filter_map(log => {
    if log.whole is none { (log.file.inode, names.series(log.name)) } else { none }
  }))

  var missing = Map.of(replace(edit matching.history.unread, []), file => (file.inode, file))
  for at, file in files {
    is_unread = file.trouble is not none or is_held_up(matching, files, at, troubled)
    if not (is_unread or missing.has(file.id.inode)) { continue }
    var now = file.sighting()
    if missing.get(now.inode) is some(before) and may_be_same(before, now, file.id.born) {
      (now.existed_by, now.series) = (before.existed_by, before.series else now.series)
      _ = missing.swap_remove(now.inode)
    }

    if is_unread and not unfinished.has((now.inode, file.series)) {
      matching.history.unread.push(now)
    }
  }

  missing.map((_, file) => copy file.name)
}

fn is_held_up(matching: Matching, files: [LogFile], at: Size, troubled: [Size]) -> Bool {
  file = files[at]
  matching.deferred.has(at)
    and (file.is_live or file.size > 0)
    and troubled.any(other => matching.may_belong(files[other], file.series))
}

// Whether a file with the same inode may still have all that was there. Inodes are reused, and a
// time of birth can only be asked of an open file.
fn may_be_same(before: Unread, now: Unread, born: Int?) -> Bool {
  if now.size < before.size { return false }
  if born is some(birth) and before.existed_by is some(time) { return birth <= time }
  now.size == before.size or names.series(now.name) == names.series(before.name)
}
