// Reads a compressed file as the bytes that it stands for.
import gzip
import io

const chunk_size = 256 << 10

pub type Format = plain | gzip | unsupported

// How many of a file's first bytes `format_of` needs.
pub const magic_size = tar_magic_at + 8

const tar_magic_at = 257

pub fn format_of(start: [u8]) -> Format {
  match start {
    [0x1f] | [0x1f, 0x8b, ..] => :gzip
    [0xfd, '7', 'z', 'X', 'Z', ..] => :unsupported
    ['B', 'Z', 'h', _, '1', 'A', ..] => :unsupported
    ['P', 'K', 3, 4, ..] => :unsupported
    [0x28, 0xb5, 0x2f, 0xfd, ..] => :unsupported                                 // zstd
    [0x04, 0x22, 0x4d, 0x18, ..] | [0x02, 0x21, 0x4c, 0x18, ..] => :unsupported  // lz4
    [0x5d, 0, 0, ..] => :unsupported                                             // lzma
    [0x1f, 0x9d, ..] => :unsupported                                             // compress
    ['L', 'Z', 'I', 'P', 1, ..] => :unsupported
    [0x89, 'L', 'Z', 'O', ..] => :unsupported
    ['7', 'z', 0xbc, 0xaf, ..] => :unsupported
    else => if is_tar(start) { :unsupported } else { :plain }
  }
}

fn is_tar(start: [u8]) -> Bool {
  magic = start.slice(tar_magic_at, magic_size) else return false
  magic.starts_with("ustar\0") or magic.starts_with("ustar  \0")
}

// A position in a gzip file. It keeps the latest chunk, and has to start over to go further back.
pub type Unpacker {
  decoder: gzip.Decompressor,
  stored_at: Size = 0,
  chunk: List<u8> = [],
  chunk_at: Size = 0,
  // Enough of the first bytes to tell their own format.
  start: List<u8> = [],
}

pub fn Unpacker.new() -> Unpacker { Unpacker { decoder: gzip.Decompressor.new(:gzip) } }

// Returns the unpacked size, or none if the file is incomplete or damaged, or holds another packed
// file. If the file grows, the next call carries on from here.
pub fn Unpacker.measure(edit self, file: io.File) -> Size? {
  {
    while @next_chunk(file) {}
    @decoder.finish()
  } catch gzip.Error(_) {
    return none
  }

  if format_of(@start) is :plain { @chunk_at } else { none }
}

// Returns some of the bytes from `at` to `end`, which is within the size that was measured.
pub fn Unpacker.read(edit self, file: io.File, at: Size, end: Size) -> List<u8> {
  if at < @chunk_at { self = Unpacker.new() }
  while at >= @chunk_at + @chunk.size {
    has_more = @next_chunk(file) catch gzip.Error(_) { false }
    if not has_more { fail file.error(:changed) }
  }

  copy @chunk[at - @chunk_at..].first_items(end - at)
}

fn Unpacker.next_chunk(edit self, file: io.File) -> Bool {
  @chunk_at += replace(edit @chunk, []).size
  loop {
    @chunk = @decoder.read(chunk_size)
    @start.extend(@chunk.first_items(magic_size - @start.size))
    if not @chunk.is_empty() { return true }
    @decoder.push(file.next_at(edit @stored_at) else return false)
  }
}
