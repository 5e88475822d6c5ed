// follower FARM ARCHIVE [--once] [--linger DURATION] [--banner-bytes N]
//
// Gathers the lines of each turbine's log, from its folder in FARM, into one archive.
import cli
import io
import sockets
import tasks
import ./archive { Archive }
import ./farm { Farm }
import ./matching { Tuning }
import ./watcher

// Follows wind turbine logs through their rotations, and gathers their lines into one archive.
data Options {
  farm: cli.File,  // the folder that has a folder for each turbine
  archive: cli.File,  // the folder for the archive and the follower's place
  once: Bool,  // gather what's there now, and exit
  linger: Linger = 5s,  // how long a rotated file has to be quiet before the next log is read
  banner_bytes: Size = 65536,  // the most bytes that two different logs can start with in common
}

Options is cli.Cli {
  farm as "FARM", archive as "ARCHIVE", linger as "--linger DURATION"
}

type Linger = Duration where it > 0s

fn run(top: Path, out: Path, tuning: Tuning, once: Bool) -> u8 {
  if io.is_within(out, top) {
    return cli.report(cli.invalid("follower", "ARCHIVE is inside FARM"))
  }

  _ = io.list_names(top)  // A mistyped FARM shouldn't leave an empty archive behind.

  var farm = Farm.new(top, Archive.open(out), tuning)
  if once {
    return if farm.catch_up() { 0 } else { 1 }
  }

  tasks.cancel_when(() => farm.follow(), () => watcher.run(top))
  0
}

fn main() -> u8 {
  options = cli.read<Options>("follower") catch e { return cli.report(e) }
  tuning = Tuning { linger: options.linger, banner_size: options.banner_bytes }
  (exit_code, received) = sockets.until_signal([:int, :term, :hup], 30s, () => {
    run(options.farm.path(), options.archive.path(), tuning, options.once) catch e {
      io.report(1, "follower: {e}")
    }
  })

  // A signal is how a follower is meant to stop, but it cuts a single run short.
  if options.once and received is some(signal) { Signals.exit_with_signal(signal) }
  exit_code
}
