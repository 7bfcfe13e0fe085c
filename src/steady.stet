// Reads a story or an index only for as long as its file stays the same, judging by its size and
// time. Everything here fails with `changed` otherwise.
must only panic explicitly

import io
import ./damage { Damaged }

// Reads all of a file or a pipe. If a file is written to meanwhile, `io.read` would read on, or
// start again on what may be half of a save.
pub fn read_all(path: Path) -> List<u8> {
  file = io.open(path)
  if file.stat().kind is :file {
    file.fail_if_changed(() => file.read_all())
  } else {
    file.read_all()
  }
}

// Passes all of a plain file to `use`, which returns how many bytes it would like next. No piece
// has more than `max_size`.
pub fn read_in_pieces<E>(
  file: io.File,
  max_size: Size,
  first_size: Size,
  use: fn([u8]) -> Size fails E | io.Error,
) {
  file.fail_if_changed(() => {
    var buffer = List.filled(max_size, u8(0)), at: Size = 0, wanted = first_size
    loop {
      size = file.read_at(at, edit buffer.first_items(wanted))
      if size == 0 { break }
      wanted = use(buffer[..size])
      at = Size.of(at + size) else panic("a file's size is a Size")
    }
  })
}

// A file that's read here and there, as an index is. Checksums can't show that it has changed: if
// `cp` writes another index over it, each new page comes with its own.
pub type File { file: io.File, opened: io.Stat }

pub fn File.of(take file: io.File) -> File {
  opened = file.stat()
  File { file, opened }
}

pub fn File.size(self) -> Size { @file.size() }

// Makes `bytes` the file's `size` bytes from `at`. Fails with `changed` if the file has been
// written to, or else with `Damaged` if it ends before them.
pub fn File.read(self, at: Int, size: Size, edit bytes: List<u8>) {
  claim if succeeds { bytes.size == size }

  bytes.truncate(size)
  bytes.grow_to(size, 0)
  is_whole = @file.read_at(at, edit bytes) == size
  now = @file.stat()
  if now.size != @opened.size or now.modified != @opened.modified { fail @file.error(:changed) }
  if not is_whole { fail Damaged {} }
}
