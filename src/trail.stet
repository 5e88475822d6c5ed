// Compares a file with the lines that a turbine has in the archive. A fingerprint can only vouch
// for a file that has all of a log's archived part, so this is for one that stops short of it.
import ./archive { Archive }
import ./log_file { LogFile }
import ./place { Fingerprint, Generation }
import ./records

pub data Trail { archive: read Archive, tag: Str }

// `lines` is the whole lines that a file and a log both start with.
pub data Overlap { lines: Fingerprint = Fingerprint {}, is_all_of_file: Bool = false }

pub fn Trail.overlap(self, log: Generation, edit file: LogFile) -> Overlap {
  if not file.starts_with(log.skipped) { return Overlap {} }
  var overlap = Overlap { lines: log.skipped }, ahead = List<u8>(), used: Size = 0
  prefix = records.log_prefix(@tag, log.number)
  @archive.scan(log.records_from, record => {
    line = concat([records.line_in(record, prefix) else return true, "\n"])
    if used + line.size > ahead.size {
      (ahead, used) = (file.read_past_newline(overlap.lines.size), 0)
    }

    if not ahead[used..].starts_with(line) {
      overlap.is_all_of_file = line.starts_with(ahead[used..])
      return false
    }

    overlap.lines.add(line)
    used += line.size
    true
  })

  overlap
}
