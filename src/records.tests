fn origin() -> Origin { Origin { tag: "T1", log: 2, offset: 10 } }

test "complete lines are kept byte for byte, and half a line is left" {
  var batch = List<u8>()
  expect add_lines(edit batch, origin(), "a\tb\r\n\nhalf") == 6
  expect batch == "T1\t2:10\tline\ta\tb\r\nT1\t2:15\tline\t\n"
}

test "fragments and gaps can't be taken for lines" {
  var batch = List<u8>()
  add_fragment(edit batch, origin(), "half")
  add_gap(edit batch, origin(), :lost, "odd\n.log")
  expect batch.utf8_lossy().lines() == [
    "T1\t2:10\tfragment\thalf",
    "T1\t2:10\tgap\tlost: the log was deleted or truncated, and no copy was found (odd\\n.log)",
  ]
}

test escape {
  "Nørre 7" => "Nørre 7"
  "a\tb\nc" => `a\tb\nc`
  `a\tb`    => `a\\tb`
}
