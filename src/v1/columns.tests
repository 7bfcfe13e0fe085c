import system { FakeDisk }
import ../plain/writer { Writer, header_size, write_pages }

with Fs, Disk, FileInfo, FileControl = FakeDisk.new()

fn open(contents: [u8]) -> Reader {
  var file = List<u8>()
  write_pages(contents, bytes => file.extend(bytes))
  Fs.files["index"] = file
  Reader.open(io.open("index"))
}

fn with_numbers(numbers: [Int]) -> List<u8> {
  var writer = Writer.new()
  writer.add_numbers(:line_numbers, numbers)
  writer.finish()
}

test "numbers read back, at the edges of every width" {
  width = each(1..=7)
  numbers = [0, (1 << (8 * width)) - 1, 1 << (8 * width - 8)]
  contents = with_numbers(numbers)
  expect contents.size == header_size + 3 * width

  var reader = open(contents)
  expect reader.count(:line_numbers) == 3 and reader.count(:scene_starts) == 0
  for position, number in numbers { expect reader.number(:line_numbers, position) == number }
  expect reader.all_numbers(:line_numbers) == numbers
  expect reader.number(:line_numbers, 3) fails Damaged {}
}

test "strings read back" (strings: List<List<u8>>) {
  var writer = Writer.new()
  writer.add_strings(:fact_names, strings.map(string => string[..]))
  var reader = open(writer.finish())
  for position, string in strings { expect reader.string(:fact_names, position) == string }
  expect reader.string(:fact_names, strings.size) fails Damaged {}
}

test "a search finds where a number belongs" (unsorted: List<u8>, wanted: u8) {
  numbers = unsorted.sorted().map(number => Int(number))
  var reader = open(with_numbers(numbers))
  expect reader.partition_point(:line_numbers, (edit _, number) => number < wanted)
    == numbers.count(number => number < wanted)
}

test "another kind of file is refused, and so is one that has lost or gained a page" {
  expect open("") fails NotAnIndex {}
  expect open("== a story\n") fails NotAnIndex {}

  contents = with_numbers(List.filled(10_000, 1))
  expect open(contents[..2 * 4092]) fails Damaged {}
  expect open(concat([contents, [u8(0); 4092]])) fails Damaged {}
}
