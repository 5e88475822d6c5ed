test is_log {
  "wt.log"            => true
  "old/wt.log.2.gz"   => true
  "wt.pid"            => false
  "wt.log.pid"        => false
  "old/wt.log.1.lck"  => false
  "door.lock.log"     => true
  "wt.log.unlock"     => true
  ".wt.log.swp"       => false
  "all.logs/notes"    => false
  "lost+found/wt.log" => false
}

test "a rotated name isn't live, wherever its stamp is" {
  all: List<Text> = ["wt.log", "wt.log.1", "wt.1.log", "wt-20270106.log", "old/wt.log"]
  expect all.filter(name => is_live(name, Set.of(all))) == ["wt.log"]
  expect is_live("wt-7.log", Set.of(["wt-7.log", "wt-7.log.1"]))
}

type Piece = Int where 0 <= it < 8

test "a name is live just if it's stamped from no other" (spellings: List<[Piece; 3]>) {
  pieces: List<Text> = ["", "wt", "ø", "7", ".", "-", "_", ".log"]
  all = spellings.map(spelling => spelling.map(at => pieces[at]).join("") + ".log")
  for name in all {
    expect is_live(name, Set.of(all)) == not all.any(other => is_stamped(name, other))
  }
}

test "a log's rotations and dated successors are in its series" {
  (first, second) = each(
    ("wt.log", "old/wt.log.2.gz"),
    ("wt.log", "wt.1.log"),
    ("wt.log", "wt-2027-01-06T12:00:00Z.log"),
    ("wt-20270101.log", "wt-20270102.log"),
    ("wt9.log", "wt10.log"),
    ("2027-01-31.log", "2027-02-01.log"),
  )
  expect series(first) == series(second)
}

test "names that differ in more than their numbers are in different series" {
  all = [
    "wt.log", "wt2.log", "wt-service.log", "service-20270101.log", "20270101.log", "wt.logic.log",
    "T07-events.log", "T07-service.log", "vindmølle.log",
  ]
  expect Set.of(all.map(name => series(name))).size == all.size
}

test counter {
  "wt.log.3"          => 3
  "7.12.log"          => 12
  "old/wt.log.3.gz"   => 3
  "7.log"             => none
  "wt.log.20270106"   => none
  "wt.log.2027.01.06" => none
}

fn rotated(name: Str, modified: Int, born: Int?) -> Age {
  Age {
    name,
    is_compressed: name.ends_with(".gz"),
    modified: FileTime.from_seconds(modified),
    born,
  }
}

fn expect_order(older: Age, newer: Age) {
  expect is_older(older, newer) and not is_older(newer, older)
}

test "one misleading clue doesn't change the order" {
  expect_order(rotated("wt.log.2", 9, 1), rotated("wt.log.1", 5, 2))  // A late writer.
  expect_order(rotated("wt.log.2.gz", 1, 9), rotated("wt.log.1", 5, 2))
  expect_order(rotated("wt.log.2.gz", 9, 9), rotated("wt.log.1", 5, 2))
  expect_order(rotated("wt.log.1", 1, none), rotated("wt.log.2", 5, none))
}

test "names decide when the times are equal" {
  expect_order(rotated("wt.log.10", 1, 1), rotated("wt.log.9", 1, 1))
  expect_order(rotated("wt.log-20270105", 1, 1), rotated("wt.log-20270106", 1, 1))
}

test "the live log is last, whatever the clock did" {
  expect_order(rotated("wt.log.1", 9, 9), Age { ..rotated("wt.log", 1, 1), is_live: true })
}
