// Keeps bytes in a file as pages that each have a checksum, so that a lookup can trust what it
// reads without reading the rest of the file.
//
// A page is 4,092 bytes of contents and their CRC-32C, little-endian. The last may be shorter. The
// checksum starts from the page's number, so a page in the wrong place is caught too.
must only panic explicitly

import crc
import io
import ../damage { Damaged }
import ../steady

const page_size = 4096
const checksum_size = 4
pub const room_per_page = page_size - checksum_size

// `size` counts the contents alone.
pub type Pages { file: steady.File, pub readonly size: Size, checked: Map<Int, List<u8>> = Map() }
  claim every number, page in @checked {
    page.size == min(room_per_page, @size - number * room_per_page)
  }

pub fn Pages.open(take opened: io.File) -> Pages {
  file = steady.File.of(opened)
  file_size = file.size()
  size = Size.of(file_size - checksum_size * file_size.ceil_div(page_size)) else fail Damaged {}
  Pages { file, size }
}

// Fails with `Damaged` if the bytes aren't all in the file, or aren't as they were written.
pub fn Pages.read(edit self, start: Size, size: Size) -> List<u8> {
  claim if succeeds { result.size == size }

  if start + size > @size { fail Damaged {} }

  var bytes = List<u8>()
  while bytes.size < size {
    at = start + bytes.size
    number = at / room_per_page
    page = @checked.get_or_insert_by(number, () => load(@file, @size, number))
    if at % room_per_page >= page.size { panic("a page has all of its part of the contents") }
    bytes.extend(page[at % room_per_page..].first_items(size - bytes.size))
  }

  bytes
}

fn load(file: steady.File, contents_size: Size, number: Int) -> List<u8> {
  require 0 <= number <= contents_size / room_per_page
  claim if succeeds {
    result.size == min(room_per_page, contents_size - number * room_per_page)
  }

  size = min(room_per_page, contents_size - number * room_per_page)
  var page = List<u8>()
  file.read(number * page_size, size + checksum_size, edit page)
  saved = page.le32(size)
  page.truncate(size)
  if saved != checksum(number, page) { fail Damaged {} }
  page
}

pub fn checksum(page_number: Int, page: [u8]) -> u32 { crc.crc32c(u32.wrap(page_number), page) }
