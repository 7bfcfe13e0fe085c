// Quick ways to add short pieces to a line of output. Each adds a fixed number of bytes and then
// takes back any that weren't wanted, which saves a branch on the size that can't be predicted.
must only panic explicitly

// Adds the first `size` of some bytes. `usual_size` should be a constant.
pub inline fn add_first(edit out: List<u8>, bytes: [u8], size: Size, usual_size: Size) {
  if size <= usual_size <= bytes.size {
    end = out.size + size
    out.extend(bytes[..usual_size])
    out.truncate(end)
  } else {
    out.extend(bytes.first_items(size))
  }
}

pub inline fn add_spaces(edit out: List<u8>, count: Int) {
  require 0 <= count <= 16

  add_first(edit out, [u8(' '); 16], count, 16)
}

// Adds a number in decimal, after enough spaces to fill `width`.
pub inline fn add_number(edit out: List<u8>, number: Size, width: Int) {
  require 1 <= width <= 8

  if number < 100 and width == 1 {
    skipped = Int(number < 10)
    characters = (two_digits[number] | 0x3030) >> (8 * skipped)
    return add_first(edit out, characters.le_bytes(), 2 - skipped, 2)
  }

  if number >= 100_000_000 {
    out.extend_number(number, 10)
    return
  }

  // The bytes of `digits` are eight decimal digits, with the first in the lowest.
  digits = four_digits(number / 10_000) | (four_digits(number % 10_000) << 32)
  leading_zeros = (digits | (u64(1) << 56)).trailing_zeros() / 8
  shown = u64(0x1010_1010_1010_1010) <<% (8 * leading_zeros)
  dropped = min(leading_zeros, 8 - width)
  characters = (digits | shown | 0x2020_2020_2020_2020) >> (8 * dropped)
  add_first(edit out, characters.le_bytes(), 8 - dropped, 8)
}

inline fn four_digits(number: Int) -> u64 {
  require 0 <= number < 10_000

  u64(two_digits[number / 100]) | (u64(two_digits[number % 100]) << 16)
}

const two_digits: List<u16> = List.filled_by(100, number => u16(number / 10 + number % 10 * 256))
