// Works out which file holds which of a turbine's logs.
import ./log_file { LogFile }
import ./place { Generation, History }

// A log whose file has gone is remembered for this many rotations, in case the file comes back.
const rotations_remembered = 16

pub type Matching {
  pub history: History,
  // The position of each log's file, by the log's number.
  pub readonly holders: Map<Int, Size> = Map(),
  // Two different logs may have up to this many bytes in common at their start.
  banner_size: Size,
}

// `files` is oldest first. Those that hold no known log are added to the history, in that order.
pub fn Matching.new(
  take history: History,
  edit files: [LogFile],
  banner_size: Size,
  is_restart: Bool,
) -> Matching {
  var matching = Matching { history, banner_size }
  matching.find_known(edit files, is_restart)
  for at in 0..files.size {
    if matching.log_in(at) is none { matching.identify(edit files, at) }
  }

  matching.note_sightings(files)
  matching
}

pub fn Matching.log_in(self, at: Size) -> read Generation? {
  @history.logs.first_where(log => @holders.get(log.number) == at)
}

// A file is still the same log only if both its identity and its contents say so. One that's
// truncated holds many logs in turn, so only the latest of those is considered.
fn Matching.find_known(edit self, edit files: [LogFile], is_restart: Bool) {
  for at, edit file in files {
    edit log = @history.logs.last_where(known => known.file == file.id) else continue
    if not file.starts_with(log.archived) { continue }
    @holders[log.number] = at

    // With no time of birth, a new file that got the same inode and banner would look just so.
    may_be_reborn = is_restart and file.id.born is none and log.seen.end <= @banner_size
    if not file.still_has(log.seen) {
      log.pending_gap = :lost
    } else if may_be_reborn and file.tail != log.seen {
      log.pending_gap = log.pending_gap else :lookalike
    }
  }
}

fn Matching.identify(edit self, edit files: [LogFile], at: Size) {
  file = files[at]

  // Even an empty live file is a log, since it may be filled and deleted before the next look.
  if file.size == 0 and not file.is_live { return }

  @history.last_number += 1
  @history.logs.push(Generation { number: @history.last_number, file: file.id, name: file.name })
  @holders[@history.last_number] = at
}

fn Matching.note_sightings(edit self, files: [LogFile]) {
  latest = @history.last_number
  for edit log in @history.logs {
    if @holders.get(log.number) is some(at) {
      (log.name, log.seen, log.gone_since) = (files[at].name, files[at].tail, none)
    } else {
      log.gone_since = log.gone_since else latest
    }
  }

  @history.logs.retain(log => {
    log.final_size is none or latest - (log.gone_since else latest) < rotations_remembered
  })
}
