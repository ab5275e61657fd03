// Writes numbers in decimal, eight digits at a time.

const group_limit = 10_000      // the first number that has more than four digits
const word_limit = 100_000_000  // and more than eight

// The four digits of each number, one in each byte, with the most significant in the lowest.
const groups: List<u32> = List.filled_by(group_limit, number => {
  u32(
    (number / 1000)
      | ((number / 100 % 10) << 8)
      | ((number / 10 % 10) << 16)
      | ((number % 10) << 24)
  )
})

// Writes `number` so that its last digit is just before `end`. Up to seven bytes before its first
// digit become spaces, so there has to be room for those, and a row is filled from right to left.
pub inline fn put_before(edit out: [u8], end: Size, number: Size) {
  var rest = u64(number), at = end
  while rest >= word_limit {
    at -= 8
    out.store_le64(at, digit_bytes(rest % word_limit) | 0x3030_3030_3030_3030)
    rest /= word_limit
  }

  // A digit is a space with one more bit set, and its value. Leading zeros don't get that bit.
  digits = if rest < group_limit { u64(groups[Int(rest)]) << 32 } else { digit_bytes(rest) }
  leading_bits = (digits | (u64(1) << 56)).trailing_zeros() & 56
  digit_marks = u64(0x1010_1010_1010_1010) <<% leading_bits
  out.store_le64(at - 8, digits | digit_marks | 0x2020_2020_2020_2020)
}

inline fn digit_bytes(number: u64) -> u64 {
  require number < word_limit

  u64(groups[Int(number / group_limit)]) | (u64(groups[Int(number % group_limit)]) << 32)
}
