fn expect_same_digits(number: Size, width: Int) {
  var out: List<u8> = ['x']
  add_number(edit out, number, width)
  expect out == "x{"{number}".pad_start(width)}".bytes
}

test "a number is written as an interpolation writes it" (number: Size) {
  for width in 1..=8 { expect_same_digits(number, width) }
}

test "every value of either half of a number's digits is written correctly" {
  width = each(1, 6)
  for half in 0..=10_000 {
    for number in [half, half * 10_000, half * 10_000 + 9999] { expect_same_digits(number, width) }
  }
}

test "only the bytes that were asked for are added" (bytes: List<u8>, size: u8, usual_size: u8) {
  var out: List<u8> = ['x']
  add_first(edit out, bytes, size % 16, usual_size % 16)
  expect out == concat(["x", bytes.first_items(size % 16)])
}
