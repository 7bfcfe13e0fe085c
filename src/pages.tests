import random
import system { FakeDisk }

with Fs, Disk, FileInfo, FileControl = FakeDisk.new()

fn noise(size: Size) -> List<u8> {
  var rng = random.new(size)
  rng.bytes(size)
}

fn paged(contents: [u8], step: Int = 700) -> List<u8> {
  var file = List<u8>(), writer = Writer.new()
  for part in contents.chunks(step) { writer.add(part, bytes => file.extend(bytes)) }
  expect writer.size == contents.size
  writer.finish(bytes => file.extend(bytes))
  file
}

fn open(file: [u8]) -> Pages {
  Fs.files["file"] = file
  Pages.open(io.open("file"))
}

fn Pages.read(edit self, start: Size, end: Size) -> List<u8> {
  var window = Window.new()
  @load(edit window, start, end)
  copy window.bytes[start - window.start..end - window.start]
}

test "contents read back, whatever their size, from a file or from memory" {
  contents = noise(each(0, 1, 1023, 1024, 1025, 2048, 10_000))
  var pages = if each(true, false) {
    open(paged(contents))
  } else {
    Pages.in_memory(paged(contents))
  }

  expect pages.size == contents.size
  expect pages.read(0, contents.size) == contents
  expect pages.read(contents.size, contents.size + 1) fails Damaged {}
}

test "it doesn't matter how the contents are handed over" {
  contents = noise(2 * piece_size + 5)
  file = paged(contents, each(piece_size - 1, piece_size, contents.size))
  var pages = open(file)
  expect file == paged(contents) and pages.read(0, contents.size) == contents
}

test "a read can start and end anywhere" (a: u16, b: u16) {
  contents = noise(10_000)
  start = Int(a) * 61 % 10_000
  end = start + Int(b) * 61 % (10_000 - start)
  var pages = open(paged(contents))
  expect pages.read(start, end) == contents[start..end]
}

test "a changed byte spoils its own page or checksum, and no other" {
  contents = noise(3000)
  var file = paged(contents)
  file[each(1024, 1500, 2047, 3004, 3007)] ^= 1
  var pages = open(file), window = Window.new()
  expect pages.read(0, 1024) == contents[..1024] and pages.read(2048, 2057) == contents[2048..2057]

  pages.load(edit window, 0, 1)
  expect pages.load(edit window, 1024, 1025) fails Damaged {}
  expect window.bytes.is_empty()
}

test "pages that have changed places are refused, even with their checksums" {
  file = paged(noise(2048))
  var pages = open(concat([file[1024..2048], file[..1024], file[2052..], file[2048..2052]]))
  expect pages.read(0, 1) fails Damaged {}
}

test "a read never gives bytes that were written after the file was opened" (at: u16, extra: u16) {
  var pages = open(paged(noise(10_000)))
  Fs.time += 1_000_000_000
  later = noise(10_001 + Int(extra)).first_items(each(10_000, 10_001 + Int(extra)))
  io.open_to_write("file").write_at(0, paged(later))

  start = Int(at) * 61 % 9_900
  expect pages.read(start, start + 100) fails io.Error { reason: :changed, .. }
}
