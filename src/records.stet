// The archive's format. Each record is one line of four fields, with tabs between them:
//
//     TURBINE  LOG:OFFSET  KIND  TEXT

// Where a record comes from. `log` counts a turbine's logs from 1, and `offset` is in bytes.
pub data Origin { tag: Str, log: Int, offset: Size }

pub type Kind = line | fragment | gap

// Why lines may be gone.
pub table Gap | message: Str {
  lost        | "the log was deleted or truncated, and no copy was found"
  copied      | "if anything was written after this file was copied from the log, it's gone"
  missed      | "a whole log may have come and gone unseen before this one"
  lookalike   | "a file was taken for one already read, but may be another log that starts alike"
  unreadable  | "a compressed file is damaged, or isn't gzip"
}

// Returns a name as the archive shows it, where it mustn't end a field or a record.
pub fn escape(name: Str) -> Text {
  name.replace("\\", "\\\\").replace("\t", "\\t").replace("\n", "\\n")
}

// Returns the position of the newline that ends each complete line.
fn line_ends(bytes: [u8]) -> List<Size> {
  // Each line really has ended, none is taken twice or out of turn, and none is passed over.
  claim every end in result { end < bytes.size and bytes[end] == '\n' }
  claim every i in 1..result.size { result[i - 1] < result[i] }
  claim every at in 0..bytes.size {
    if bytes[at] == '\n' { result.has(at) }
  }

  var ends = List<Size>()
  for at, byte in bytes {
    if byte == '\n' { ends.push(at) }
  }

  ends
}

// Adds a record for each complete line of `bytes`, which start at `origin`. Returns how many of the
// bytes those lines take up.
pub fn add_lines(edit batch: List<u8>, origin: Origin, bytes: [u8]) -> Size {
  // The place never stops in the middle of a line, or short of a complete one.
  claim result <= bytes.size and (result == 0 or bytes[result - 1] == '\n')
  claim every at in result..bytes.size { bytes[at] != '\n' }

  var start: Size = 0
  for end in line_ends(bytes) {
    add(edit batch, Origin { ..origin, offset: origin.offset + start }, :line, bytes[start..end])
    start = end + 1
  }

  start
}

pub fn add_fragment(edit batch: List<u8>, origin: Origin, text: [u8]) {
  proved require not text.has('\n')

  add(edit batch, origin, :fragment, text)
}

pub fn add_gap(edit batch: List<u8>, origin: Origin, gap: Gap, file_name: Str) {
  add(edit batch, origin, :gap, "{gap.name}: {gap.message} ({escape(file_name)})")
}

fn add(edit batch: List<u8>, origin: Origin, kind: Kind, text: [u8]) {
  require not text.has('\n')

  batch.extend("{origin.tag}\t{origin.log}:{origin.offset}\t{kind.name}\t")
  batch.extend(text)
  batch.push('\n')
}

// How each of a log's records begins.
pub fn log_prefix(tag: Str, log: Int) -> Text { "{tag}\t{log}:" }

// Returns the text of a record, if it's a line and begins with `prefix`.
pub fn line_in(record: [u8], prefix: Str) -> [u8]? {
  (_, rest) = (try record.strip_prefix(prefix)).cut('\t')
  (try rest).strip_prefix("line\t")
}
