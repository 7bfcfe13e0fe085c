// Keeps bytes in a file as pages that each have a checksum, so that a lookup can trust what it
// reads without reading the rest of the file.
//
// The file has the contents, and then the CRC-32C of each 1,024 bytes of them, little-endian. The
// last page may be shorter. A checksum starts from its page's number, so a page in the wrong place
// is caught too. Keeping them apart lets the contents be written and read in place.
must only panic explicitly

import crc
import io
import ./damage { Damaged }
import ./steady

pub const page_size = 1024
const checksum_size = 4

// The bytes that go to the file at once. A piece stays in the cache from its read to its write.
pub const piece_size = 64 * page_size

// Each call passes any bytes that are ready for the file to `out`. `size` counts the contents.
pub type Writer { pub readonly size: Size = 0, pending: List<u8> = [], checksums: List<u8> = [] }

pub fn Writer.new() -> Writer { Writer {} }

// Adding this many bytes at a time is quickest.
pub fn Writer.room(self) -> Size { piece_size - @size % piece_size }

pub fn Writer.add<E>(edit self, bytes: [u8], out: fn([u8]) fails E) {
  var rest = bytes
  while rest.size > 0 {
    part = rest.first_items(@room())
    rest = rest[part.size..]
    @size = Size.of(@size + part.size) else panic("a file's size is a Size")
    if part.size == piece_size {
      add_checksums(edit @checksums, part)
      out(part)
    } else {
      @pending.extend(part)
      if @pending.size == piece_size { @flush(out) }
    }
  }
}

pub fn Writer.finish<E>(take self, out: fn([u8]) fails E) {
  @flush(out)
  out(@checksums)
}

fn Writer.flush<E>(edit self, out: fn([u8]) fails E) {
  add_checksums(edit @checksums, @pending)
  out(@pending)
  @pending.clear()
}

fn add_checksums(edit checksums: List<u8>, pages: [u8]) {
  for page in pages.chunks(page_size) {
    checksums.put_le32(checksum(checksums.size / checksum_size, page))
  }
}

// Where the file's bytes are.
type Source = disk(steady.File) | memory(List<u8>)

fn Source.size(self) -> Size {
  match self {
    :disk(file) => file.size()
    :memory(file) => file.size
  }
}

fn Source.read(self, at: Int, size: Size, edit bytes: List<u8>) {
  claim if succeeds { bytes.size == size }

  match self {
    :disk(file) => file.read(at, size, edit bytes)
    :memory(file) => {
      bytes.clear()
      bytes.extend(file.slice(at, file.size)?.slice(0, size) else fail Damaged {})
    }
  }
}

// `size` counts the contents alone.
pub type Pages { file: Source, pub readonly size: Size, checksums: List<u8> = [] }

pub fn Pages.open(take opened: io.File) -> Pages { Pages.of(:disk(steady.File.of(opened))) }

// Reads the bytes of a file that was never saved.
pub fn Pages.in_memory(take file: List<u8>) -> Pages { Pages.of(:memory(file)) }

fn Pages.of(take file: Source) -> Pages {
  file_size = file.size()
  page_count = file_size.ceil_div(page_size + checksum_size)
  size = Size.of(file_size - checksum_size * page_count) else fail Damaged {}
  if size.ceil_div(page_size) != page_count { fail Damaged {} }
  Pages { file, size }
}

// Some whole pages that have been read and checked, and where in the contents they begin.
pub type Window { pub readonly start: Size = 0, pub readonly bytes: List<u8> = [] }

pub fn Window.new() -> Window { Window {} }

// Moves a window to the pages that have the bytes from `start` up to `end`. Fails with `Damaged` if
// those aren't all in the file, or aren't as they were written.
pub fn Pages.load(edit self, edit window: Window, start: Size, end: Size) {
  claim if succeeds {
    window.start <= start and end <= window.start + window.bytes.size
  }

  if not start <= end <= @size { fail Damaged {} }

  // The window is empty until its new bytes have passed.
  var bytes = window.bytes.take()
  first_page = start / page_size
  page_count = end.ceil_div(page_size) - first_page
  @file.read(
    first_page * page_size,
    min(page_count * page_size, @size - first_page * page_size),
    edit bytes,
  )
  @file.read(@size + first_page * checksum_size, page_count * checksum_size, edit @checksums)
  for n in 0..page_count {
    page = bytes.slice(n * page_size, min((n + 1) * page_size, bytes.size)) else fail Damaged {}
    if @checksums.le32(n * checksum_size) != checksum(first_page + n, page) { fail Damaged {} }
  }

  window = Window { start: first_page * page_size, bytes }
}

fn checksum(page_number: Int, page: [u8]) -> u32 { crc.crc32c(u32.wrap(page_number), page) }
