type Denominator = u16 where it > 0

fn of(numerator: u64, denominator: u64) -> Fraction {
  Fraction.new(Nat.from_u64(numerator), Nat.from_u64(denominator))
}

test "a fraction prints exactly, in lowest terms" {
  expect "{of(0, 7)}" == "0"
  expect "{of(12, 4)}" == "3"
  expect "{of(2, 6)}" == "1/3"
  expect "{of(200, 6)}" == "33 1/3"
}

test "a fraction rounds to two places" {
  expect of(0, 1).rounded(:half_up) == "0.00"
  expect of(1, 200).rounded(:half_up) == "0.01"
  expect of(100, 3).rounded(:half_up) == "33.33"
  expect of(100, 3).rounded(:up) == "33.34"
  expect of(99_999, 1000).rounded(:half_up) == "100.00"
}

test "fractions compare by value" (a: u16, b: Denominator, c: u16, d: Denominator) {
  order = (Int(a) * d - Int(c) * b).sign()
  expect of(a, b).compare(of(c, d)) == order
  expect (of(a, b) == of(c, d)) == (order == 0)
  expect of(a, b) == of(u64(a) * d, u64(b) * d)
}
