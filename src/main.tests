// These tests run the real main on a simulated machine.
import file_details
import tasks
import server/scenarios { CommandResult, power_loss, read_file, run_command, write_file }
import ./controller { append, rename, summarize }

with scenarios

fn on_farm(scene: fn()) { scenarios.run(main, autostart: false, scene) }

fn gather() -> CommandResult { run_command("farm out --banner-bytes 2") }

fn archived() -> Text { summarize(read_file("out/archive.tsv") else "") }

test "lines are tagged by turbine, and a second run adds only what's new" {
  on_farm(() => {
    write_file("farm/T1/wt.log", "B\na\n")
    write_file("farm/T2/events.log", "B\n")
    expect gather() == CommandResult {}
    append("wt.log", "b\n")
    expect gather() == CommandResult {}
    expect read_file("out/archive.tsv")
      == "T1\t1:0\tline\tB\nT1\t1:2\tline\ta\nT2\t1:0\tline\tB\nT1\t1:4\tline\tb\n"
  })
}

test "each line lands once and in order, whatever kills the follower or fails its disk" {
  on_farm(() => {
    append("wt.log", "B\na\n")
    expect gather().exit_code == 0
    append("wt.log", "b\nhal")
    rename("wt.log", "wt.log.1")
    append("wt.log", "B\nc\n")
    _ = simulate(() => gather())
    expect gather().exit_code == 0
    power_loss()
    expect archived() == "B a b hal… B c"
  })
}

test "followers that start together don't repeat a line" {
  on_farm(() => {
    append("wt.log", "B\na\n")
    results = simulate(only: [], () => tasks.map_index(3, _ => gather()))
    expect results.all(run => run.exit_code == 0 or run.stderr.contains("another follower"))
    expect archived() == "B a"
  })
}

test "a turbine that can't be read is reported, and doesn't stop the others" {
  on_farm(() => {
    write_file("farm/T0/wt.log", "z\n")
    append("wt.log", "a\n")
    file_details.chmod("farm/T0/wt.log", 0)
    result = gather()
    expect result.exit_code == 1 and result.stderr.contains("can't read turbine T0")
    expect archived() == "a"
  })
}

test "a missing farm, or an archive inside it, is refused" {
  on_farm(() => {
    expect gather().exit_code == 1 and read_file("out/archive.tsv") is none
    append("wt.log", "a\n")
    expect run_command("farm farm/out").exit_code == 2
  })
}
