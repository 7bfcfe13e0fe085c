import system { FakeDisk }

with Fs, Disk, FileInfo, FileControl = FakeDisk.new()

fn open(file: [u8]) -> Reader {
  Fs.files["index"] = file
  Reader.open(io.open("index"))
}

fn file_with(numbers: [Int], text: [List<u8>] = []) -> List<u8> {
  var file = List<u8>()
  var writer = Writer.new(bytes => file.extend(bytes))
  for piece in text { writer.add_bytes(:text, piece, bytes => file.extend(bytes)) }
  writer.add_numbers(:scene_numbers, numbers.size, n => numbers[n], bytes => file.extend(bytes))
  writer.finish(bytes => file.extend(bytes))
  file
}

test "numbers read back, at the edges of every width" {
  width = each(1..=7)
  numbers = [0, (1 << (8 * width)) - 1, 1 << (8 * width - 8)]
  file = file_with(numbers)
  expect file.size == magic_size + 3 * width + directory_size + 4

  var reader = open(file)
  expect reader.count(:scene_numbers) == 3 and reader.count(:body_sizes) == 0
  for position, number in numbers { expect reader.number(:scene_numbers, position) == number }
  expect reader.number(:scene_numbers, each(-1, 3)) fails Damaged {}
  if width <= 4 {
    expect reader.all_numbers(:scene_numbers).map(number => Int(number)) == numbers
  } else {
    expect reader.all_numbers(:scene_numbers) fails Damaged {}
  }
}

test "a long column reads back in any order" {
  numbers = List.filled_by(30_000, n => n * 37)
  var reader = open(file_with(numbers))
  step = each(1, 29_999, 7919)
  for n in 0..numbers.size {
    expect reader.number(:scene_numbers, n * step % numbers.size)
      == numbers[n * step % numbers.size]
  }

  // However it's read, the column is only loaded a few times over.
  expect reader.views[Int(Column.scene_numbers)].bytes_loaded < 4 * 3 * numbers.size
  expect reader.all_numbers(:scene_numbers).map(number => Int(number)) == numbers
}

test "bytes read back, and stop where their column does" (pieces: List<List<u8>>) {
  text = pieces.flatten()
  var reader = open(file_with([1, 2], pieces))
  for start in 0..=text.size {
    expect reader.with_bytes_from(:text, start, text.size - start, bytes => bytes.list())
      == text[start..]
  }

  expect reader.with_bytes(:text, text.size, 1, bytes => bytes.size) fails Damaged {}
}

test "a search finds where a number belongs" (unsorted: List<u8>, wanted: u8) {
  numbers = unsorted.sorted().map(number => Int(number))
  var reader = open(file_with(numbers))
  expect reader.partition_point(
    0,
    numbers.size,
    (edit it, n) => it.number(:scene_numbers, n) < wanted,
  ) == numbers.count(number => number < wanted)
}

test "a file that has lost or gained bytes is refused" {
  file = file_with(List.filled(10_000, 1))
  change = each(1, 4, 1024, 1028, file.size - magic_size)
  expect open(file[..file.size - change]) fails Damaged {}
  expect open(file + List.filled(change, u8(0))) fails Damaged {}
}
