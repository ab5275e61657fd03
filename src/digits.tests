fn check(number: Size) {
  var out = List.filled(26, u8(' '))
  put_before(edit out, 25, number)
  expect out.utf8_lossy() == "{"{number}".pad_start(25)} "
}

test "every group of four digits is written right, in both halves of a word" {
  for group in 0..10_000 {
    check(group)
    check(group * 10_000 + (9999 - group))
  }
}

test "numbers of every length are written right" {
  for power in 0..=16 {
    for step in -1..=1 { check(10.pow(power) + step) }
  }

  check(1 << 56)
}

test "any number is written as the library writes it" (number: Size) { check(number) }
