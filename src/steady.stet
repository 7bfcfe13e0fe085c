// Reads a file only for as long as it stays as it was when it was opened. Checksums can't show
// that: if `cp` writes another index over the file, each new page comes with its own.
must only panic explicitly

import io
import ./damage { Damaged }

// Reads all of a file or a pipe. Fails with `changed` if a file is written to meanwhile, where
// `io.read` would read on, or start again on what may be half of a save.
pub fn read_all(path: Path) -> List<u8> {
  file = io.open(path)
  if file.stat().kind is :file {
    file.fail_if_changed(() => file.read_all())
  } else {
    file.read_all()
  }
}

pub type File { file: io.File, opened: io.Stat }

pub fn File.of(take file: io.File) -> File {
  opened = file.stat()
  File { file, opened }
}

pub fn File.size(self) -> Size { @file.size() }

// Makes `bytes` the file's `size` bytes from `at`. Fails with `changed` if the file has been
// written to, or else with `Damaged` if it ends before them.
pub fn File.read(self, at: Int, size: Size, edit bytes: List<u8>) {
  claim if succeeds { bytes.size == size }

  bytes.truncate(size)
  bytes.grow_to(size, 0)
  is_whole = @file.read_at(at, edit bytes) == size
  now = @file.stat()
  if now.size != @opened.size or now.modified != @opened.modified { fail @file.error(:changed) }
  if not is_whole { fail Damaged {} }
}
