// Reads a compressed file as the bytes that it stands for.
import gzip
import io

const chunk_size = 256 << 10

pub type Format = plain | gzip | unsupported

// How many of a file's first bytes `format_of` needs.
pub const magic_size = 6

pub fn format_of(start: [u8]) -> Format {
  match start {
    [0x1f, 0x8b, ..] => :gzip
    [0xfd, '7', 'z', 'X', 'Z', ..] => :unsupported
    ['B', 'Z', 'h', _, '1', 'A', ..] => :unsupported
    ['P', 'K', 3, 4, ..] => :unsupported
    [0x28, 0xb5, 0x2f, 0xfd, ..] => :unsupported  // zstd
    [0x04, 0x22, 0x4d, 0x18, ..] => :unsupported  // lz4
    else => :plain
  }
}

// A position in a gzip file. It keeps the latest chunk, and has to start over to go further back.
pub type Unpacker {
  decoder: gzip.Decompressor,
  stored_at: Size = 0,
  chunk: List<u8> = [],
  chunk_at: Size = 0,
}

pub fn Unpacker.new() -> Unpacker { Unpacker { decoder: gzip.Decompressor.new(:gzip) } }

// Returns the unpacked size, or none if the file is incomplete or damaged. If the file grows, the
// next call carries on from here.
pub fn Unpacker.measure(edit self, file: io.File) -> Size? {
  {
    while @next_chunk(file) {}
    @decoder.finish()
  } catch gzip.Error(_) {
    return none
  }

  @chunk_at
}

// Returns some of the bytes from `at` to `end`, which is within the size that was measured.
pub fn Unpacker.read(edit self, file: io.File, at: Size, end: Size) -> List<u8> {
  if at < @chunk_at { self = Unpacker.new() }
  while at >= @chunk_at + @chunk.size {
    has_more = @next_chunk(file) catch gzip.Error(_) { false }
    if not has_more { fail file.error(:changed) }
  }

  copy @chunk[at - @chunk_at..].first_items(end - at)
}

fn Unpacker.next_chunk(edit self, file: io.File) -> Bool {
  @chunk_at += replace(edit @chunk, []).size
  loop {
    @chunk = @decoder.read(chunk_size)
    if not @chunk.is_empty() { return true }
    @decoder.push(file.next_at(edit @stored_at) else return false)
  }
}
