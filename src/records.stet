// The archive's format. Each record is one line of four fields, with tabs between them:
//
//     TURBINE  LOG:OFFSET  KIND  TEXT

// Where a record comes from. `log` counts a turbine's logs from 1, and `offset` is in bytes.
pub data Origin { tag: Str, log: Int, offset: Size }

pub type Kind = line | fragment | gap

// Why lines may be gone.
pub table Gap | message: Str {
  lost        | "the log was deleted or truncated, and no copy was found"
  copied      | "if anything was written after this file was copied from the log, it's gone"
  missed      | "a whole log may have come and gone unseen before this one"
  lookalike   | "a file was taken for one already read, but may be another log that starts alike"
  unreadable  | "a compressed file is damaged, or isn't gzip"
}

// Returns a name as the archive shows it, where it mustn't end a field or a record.
pub fn escape(name: Str) -> Text {
  claim not result.bytes.has('\t') and not result.bytes.has('\n')

  name.replace("\\", "\\\\").replace("\t", "\\t").replace("\n", "\\n")
}

// A record as README.md gives it.
pub spec fn record_of(tag: Str, log: Int, offset: Int, kind: Str, text: [u8]) -> [u8] {
  tag.bytes
    + "\t".bytes
    + signed_decimal(log)
    + ":".bytes
    + signed_decimal(offset)
    + "\t".bytes
    + kind.bytes
    + "\t".bytes
    + text
    + "\n".bytes
}

// A record for each complete line of `bytes`, in order, if they start at `offset` in their log.
pub spec fn records_of(tag: Str, log: Int, offset: Int, bytes: [u8]) -> [u8] {
  decreases bytes.size

  length = bytes.find_where(byte => byte == '\n') else return []
  record_of(tag, log, offset, "line", bytes[..length])
    + records_of(tag, log, offset + length + 1, bytes[length + 1..])
}

// Reading a log in pieces gives the same records as reading it at once, if the first piece is whole
// lines.
pub proof fn records_join(tag: Str, log: Int, offset: Int, lines: [u8], rest: [u8]) {
  require lines.size == 0 or lines[lines.size - 1] == '\n'
  claim records_of(tag, log, offset, lines + rest)
    == records_of(tag, log, offset, lines) + records_of(tag, log, offset + lines.size, rest)
  decreases lines.size

  length = lines.find_where(byte => byte == '\n') else return
  records_join(tag, log, offset + length + 1, lines[length + 1..], rest)
}

// Half a line has no record.
pub proof fn records_stop(tag: Str, log: Int, offset: Int, bytes: [u8], taken: Int) {
  require 0 <= taken <= bytes.size and (taken == 0 or bytes[taken - 1] == '\n')
  require every at in taken..bytes.size { bytes[at] != '\n' }
  claim records_of(tag, log, offset, bytes) == records_of(tag, log, offset, bytes[..taken])

  records_join(tag, log, offset, bytes[..taken], bytes[taken..])
}

// Adds a record for each complete line of `bytes`, which start at `origin`. Returns how many of the
// bytes those lines take up.
pub fn add_lines(edit batch: List<u8>, origin: Origin, bytes: [u8]) -> Size {
  // Each line gets one record, in order, with its own text, turbine, log and offset.
  claim batch == old batch + records_of(origin.tag, origin.log, origin.offset, bytes)

  // The place never stops in the middle of a line, or short of a complete one.
  claim result <= bytes.size and (result == 0 or bytes[result - 1] == '\n')
  claim every at in result..bytes.size { bytes[at] != '\n' }

  var start: Size = 0
  while bytes[start..].find('\n') is some(length) {
    invariant batch + records_of(origin.tag, origin.log, origin.offset + start, bytes[start..])
      == old batch + records_of(origin.tag, origin.log, origin.offset, bytes)

    end = start + length
    add(edit batch, Origin { ..origin, offset: origin.offset + start }, :line, bytes[start..end])
    start = end + 1
  }

  start
}

pub fn add_fragment(edit batch: List<u8>, origin: Origin, text: [u8]) {
  proved require not text.has('\n')
  claim batch == old batch + record_of(origin.tag, origin.log, origin.offset, "fragment", text)

  add(edit batch, origin, :fragment, text)
}

// A gap's record, whose text starts with its reason.
pub spec fn gap_of(tag: Str, log: Int, offset: Int, gap: Gap, file_name: [u8]) -> [u8] {
  text = gap.name.bytes + ": ".bytes + gap.message.bytes + " (".bytes + file_name + ")".bytes
  record_of(tag, log, offset, "gap", text)
}

pub fn add_gap(edit batch: List<u8>, origin: Origin, gap: Gap, file_name: Str) {
  claim batch == old batch + gap_of(origin.tag, origin.log, origin.offset, gap, escape(file_name))

  add(edit batch, origin, :gap, "{gap.name}: {gap.message} ({escape(file_name)})")
}

fn add(edit batch: List<u8>, origin: Origin, kind: Kind, text: [u8]) {
  require not text.has('\n')
  claim batch == old batch + record_of(origin.tag, origin.log, origin.offset, kind.name, text)

  batch.extend("{origin.tag}\t{origin.log}:{origin.offset}\t{kind.name}\t")
  batch.extend(text)
  batch.push('\n')
}

// How each of a log's records begins.
pub fn log_prefix(tag: Str, log: Int) -> Text { "{tag}\t{log}:" }

// Returns the text of a record, if it's a line and begins with `prefix`.
pub fn line_in(record: [u8], prefix: Str) -> [u8]? {
  (_, rest) = (try record.strip_prefix(prefix)).cut('\t')
  (try rest).strip_prefix("line\t")
}
