import system { FakeDisk, FakeLog }

with Fs, Disk, FileInfo, FileControl = FakeDisk.new(), Log = FakeLog.new()

// Commits each of the lines 1 to 3 that the saved place doesn't have yet.
fn count_to_three() {
  var archive = Archive.open("out")
  done = archive.place.get("T1")?.last_number else 0
  for number in done + 1..=3 {
    archive.add("T1", "{number}\n", History { last_number: number })
    archive.commit()
  }

  archive.settle()
}

test "each batch lands once, whenever the power fails" {
  Disk.power_loss_after = each(0..50)
  count_to_three() catch _ {}
  Disk.restart(each(0..6))
  count_to_three()
  expect io.read_text("out/archive.tsv") == "1\n2\n3\n"
}

test "each batch lands once, whichever write fails" {
  Fs.failing_changes = [each(0..50)]
  count_to_three() catch _ {}
  Fs.failing_changes = []
  count_to_three()
  Disk.restart(0)
  expect io.read_text("out/archive.tsv") == "1\n2\n3\n"
}

test "a second follower is kept out" {
  _first = Archive.open("out")
  expect Archive.open("out") fails e and "{e}".contains("another follower")
}

test "an archive that someone has cut or added to is refused, and left as it is" {
  count_to_three()
  changed = each("1\n", "1\n2\n3\n4\n")
  io.save("out/archive.tsv", changed)
  expect Archive.open("out") fails e and "{e}".contains("doesn't match")
  expect io.read_text("out/archive.tsv") == changed
}

test "a missing or damaged place isn't taken for a fresh start" {
  count_to_three()
  Fs.files["out/place"][9] ^= 1
  expect Archive.open("out") fails e and "{e}".contains("damaged")
  io.remove("out/place")
  expect Archive.open("out") fails e and "{e}".contains("doesn't match")
}

test "a scan doesn't panic if someone has added to the open archive" {
  count_to_three()
  archive = Archive.open("out")
  Fs.files["out/archive.tsv"].extend("stray\n")
  var records = List<Text>()
  archive.scan(0, record => {
    records.push(record.utf8_lossy())
    true
  })

  expect records.first_items(3) == ["1", "2", "3"]
}
