// Prints long answers.
must only panic explicitly

import io

// How much to print at once. This is a little less than a pipe holds.
pub const piece_size = 60 * 1024

// A single large write would make the pipe grow to fit it, so that a reader who stops early, as
// `head` does, would only sometimes be noticed.
pub fn print(text: [u8]) {
  for piece in text.chunks(piece_size) { io.write_stdout(piece) }
}
