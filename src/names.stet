// What names and times say about the files in a turbine's folder. A name is a path below the
// folder.
import system { FileTime }

const extension = ".log"
const separators = ascii_set(".-_")
const digits = ascii_set("0123456789")

pub fn base_name(name: Str) -> Str {
  (_, last) = name.cut_last('/')
  last else name
}

pub fn is_hidden(name: Str) -> Bool {
  name.split('/').any(part => part.starts_with(".") or part == "lost+found")
}

pub fn is_lock(name: Str) -> Bool {
  name.ends_with(".lock") or name.ends_with(".lck") or name.ends_with(".pid")
}

pub fn is_log(name: Str) -> Bool {
  base_name(name).contains(extension) and not (is_hidden(name) or is_lock(name))
}

// Whether a controller could write to this name, whatever else is in its folder.
pub fn may_be_live(name: Str) -> Bool { name.ends_with(extension) and not name.contains("/") }

// Whether a controller would write to this name, as opposed to rotating a log to it. wt-7.log is
// such a name, unless there's a wt.log among the `others`.
pub fn is_live(name: Str, others: Set<Text>) -> Bool {
  if not may_be_live(name) { return false }
  for at, byte in name.bytes {
    if not separators.has(byte) { continue }
    original = "{name[..at]}{extension}"
    if original != name and others.has(original) { return false }
  }

  true
}

fn is_stamped(name: Str, original: Str) -> Bool {
  stem = original.strip_suffix(extension) else return false
  stamp = name.strip_prefix(stem) else return false
  name != original and stamp.get(0) is some(first) and separators.has(first)
}

// Returns what a log's name shares with those of its rotations and successors, which differ from it
// only in their numbers. Logs in different series merely sit beside each other.
pub fn series(name: Str) -> Text {
  var pieces = base_name(name).split_text(extension)
  _ = pieces.pop()
  stem = pieces.join(extension)
  var words = List<Text>()
  for at, word in stem.split_in(separators) {
    is_stamp = at > 0 and word.get(0) is some(first) and first.is_digit()
    if not is_stamp { words.push(mask_numbers(word)) }
  }

  words.join("-")
}

fn mask_numbers(word: Str) -> Text {
  var masked = word.split_in(digits).join("#")
  while masked.contains("##") { masked = masked.replace("##", "#") }
  masked
}

pub fn is_gzip_of(name: Str, plain: Str) -> Bool {
  base_name(name).strip_suffix(".gz") == base_name(plain)
}

// The evidence of when a file had its turn as the log. A deleted file has the last name that was
// seen.
pub data Age {
  name: Str,
  is_live: Bool = false,
  is_deleted: Bool = false,
  is_compressed: Bool,
  modified: FileTime,
  born: Int?,
}

// Rotated files that have been cleared away come first, and the live log last.
table stage(is_live: Bool, is_deleted: Bool) -> Int {
  false | true  => 0
  false | false => 1
  true  | true  => 2
  true  | false => 3
}

// Within a stage, each clue can mislead: a late writer touches an old file, so does a careless
// compressor, and some controllers count upward. So any two clues outvote the third.
pub fn is_older(a: Age, b: Age) -> Bool {
  by_stage = vote(stage(a.is_live, a.is_deleted), stage(b.is_live, b.is_deleted))
  if by_stage != 0 { return by_stage > 0 }

  // A deleted file may have been renamed first, so only its time counts.
  by_time = vote(a.modified, b.modified)
  if (a.is_deleted or b.is_deleted) and by_time != 0 { return by_time > 0 }
  4 * by_time + 3 * vote_by_name(a.name, b.name) + 2 * vote_by_birth(a, b) > 0
}

type Vote = Int where -1 <= it <= 1

fn vote<T: Ordered>(a: T, b: T) -> Vote {
  if a < b { 1 } else if b < a { -1 } else { 0 }
}

// Compression gives a file a new birth, but it's done to the older files first.
fn vote_by_birth(a: Age, b: Age) -> Vote {
  if a.is_compressed != b.is_compressed { return vote(b.is_compressed, a.is_compressed) }
  if a.born is some(first) and b.born is some(second) { vote(first, second) } else { 0 }
}

// A higher counter is older, as logrotate has it, and so is an earlier date.
fn vote_by_name(a: Str, b: Str) -> Vote {
  if is_stamped(a, b) { return 1 }
  if is_stamped(b, a) { return -1 }
  if counter(a) is some(first) and counter(b) is some(second) { return vote(second, first) }
  vote(a, b)
}

// Returns the 3 of wt.log.3, wt.3.log or wt.log.3.gz. A longer number, or several, make a date.
pub fn counter(name: Str) -> Int? {
  (_, some(suffixes)) = base_name(name).cut('.') else return none
  [number] = suffixes.split('.').filter_map(part => part.to_u64()) else return none
  if number < 10_000 { Int(number) } else { none }
}
