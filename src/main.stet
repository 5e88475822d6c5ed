// follower FARM ARCHIVE
//
// Gathers the lines of each turbine's log, from its folder in FARM, into one archive.
import cli

// Follows wind turbine logs through their rotations, and gathers their lines into one archive.
data Options {
  farm: cli.File,     // the folder that has a folder for each turbine
  archive: cli.File,  // the folder for the archive and the follower's place
}

Options is cli.Cli { farm as "FARM", archive as "ARCHIVE" }

fn main() -> u8 {
  _ = cli.read<Options>("follower") catch e { return cli.report(e) }
  0
}
