// Writes numbers in decimal, eight digits at a time.

const word_limit = 100_000_000  // the first number that has more than eight digits

type Eight = Int where 0 <= it < word_limit

// Writes `number` so that its last digit is just before `end`. Up to seven bytes before its first
// digit become spaces, so there has to be room for those, and a row is filled from right to left.
pub inline fn put_before(edit out: [u8], end: Size, number: Size) {
  var rest = number, at = end
  while rest >= word_limit {
    at -= 8
    out.store_le64(at, digit_bytes(rest % word_limit) | 0x3030_3030_3030_3030)
    rest /= word_limit
  }

  // A digit is a space with one more bit set, and its value. Leading zeros don't get that bit.
  digits = digit_bytes(rest)
  leading_bits = (digits | (u64(1) << 56)).trailing_zeros() & 56
  out.store_le64(
    at - 8,
    digits | 0x2020_2020_2020_2020 | (u64(0x1010_1010_1010_1010) <<% leading_bits),
  )
}

// Returns a digit in each byte, with the most significant in the lowest. It splits the number into
// two lanes of four digits, those into lanes of two, and those into single digits. A multiplication
// and a shift divide all the lanes at once, by 100 and then by 10.
inline fn digit_bytes(number: Eight) -> u64 {
  fours = u64(number / 10_000) | (u64(number % 10_000) << 32)
  hundreds = ((fours * 10_486) >> 20) & 0x7f_0000_007f
  twos = hundreds | ((fours - hundreds * 100) << 16)
  tens = ((twos * 103) >> 10) & 0x000f_000f_000f_000f
  tens | ((twos - tens * 10) << 8)
}
