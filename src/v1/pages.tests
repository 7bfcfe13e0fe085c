import random
import system { FakeDisk }
import ../plain/writer { write_pages }

with Fs, Disk, FileInfo, FileControl = FakeDisk.new()

fn noise(size: Size) -> List<u8> {
  var rng = random.new(size)
  rng.bytes(size)
}

fn paged(contents: [u8]) -> List<u8> {
  var file = List<u8>()
  write_pages(contents, bytes => file.extend(bytes))
  file
}

fn open(file: [u8]) -> Pages {
  Fs.files["file"] = file
  Pages.open(io.open("file"))
}

test "contents read back, whatever their size" {
  contents = noise(each(0, 1, 4091, 4092, 4093, 8184, 10_000))
  var pages = open(paged(contents))
  expect pages.size == contents.size
  expect pages.read(0, contents.size) == contents
  expect pages.read(contents.size, 1) fails Damaged {}
}

test "a read can start and end anywhere" (a: u16, b: u16) {
  contents = noise(10_000)
  start = Int(a) * 61 % 10_000
  size = Int(b) * 61 % (10_000 - start)
  var pages = open(paged(contents))
  expect pages.read(start, size) == contents[start..start + size]
}

test "a changed byte spoils its own page, and no other" {
  contents = noise(10_000)
  var file = paged(contents)
  file[each(4096, 6000, 8191)] ^= 1
  var pages = open(file)
  expect pages.read(0, 4092) == contents[..4092] and pages.read(8184, 9) == contents[8184..8193]
  expect pages.read(4092, 1) fails Damaged {}
}

test "pages that have changed places are refused" {
  file = paged(noise(8184))
  var pages = open(concat([file[4096..], file[..4096]]))
  expect pages.read(0, 1) fails Damaged {}
}

test "a read never gives bytes that were written after the file was opened" (at: u16, extra: u16) {
  var pages = open(paged(noise(10_000)))
  Fs.time += 1_000_000_000
  later = noise(10_001 + Int(extra)).first_items(each(10_000, 10_001 + Int(extra)))
  io.open_to_write("file").write_at(0, paged(later))

  start = Int(at) * 61 % 9_900
  expect pages.read(start, 100) fails io.Error { reason: :changed, .. }
}
