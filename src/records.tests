fn origin() -> Origin { Origin { tag: "T1", log: 2, offset: 10 } }

test "complete lines are kept byte for byte, and half a line is left" {
  var batch = List<u8>()
  expect add_lines(edit batch, origin(), "a\tb\r\n\nhalf") == 6
  expect batch == "T1\t2:10\tline\ta\tb\r\nT1\t2:15\tline\t\n"
}

test "fragments and gaps can't be taken for lines" {
  var batch = List<u8>()
  add_fragment(edit batch, origin(), "half")
  add_gap(edit batch, origin(), :lost, "odd\n.log")
  expect batch.utf8_lossy().lines() == [
    "T1\t2:10\tfragment\thalf",
    "T1\t2:10\tgap\tlost: the log was deleted or truncated, and no copy was found (odd\\n.log)",
  ]
}

test escape {
  "Nørre 7" => "Nørre 7"
  "a\tb\nc" => `a\tb\nc`
  `a\tb`    => `a\\tb`
}

test "two turbines never share a tag" {
  marks = ["", "\\", "\t", "\n", "t", "n"]
  var all = Set<Text>()
  for a in marks {
    for b in marks { all.extend(marks.map(c => "{a}{b}{c}")) }
  }

  expect Set.of(all.map(name => escape(name))).size == all.size
}

test "a line reads back from its record, and only as its own log's" (text: List<u8>, log: u8) {
  line = text.filter(byte => byte != '\n')
  var batch = List<u8>()
  _ = add_lines(edit batch, origin(), concat([line, "\n"]))
  record = batch[..batch.size - 1]
  expect line_in(record, log_prefix("T1", 2)) is some(found) and found == line
  expect (line_in(record, log_prefix("T1", log)) is none) == (log != 2)
}
