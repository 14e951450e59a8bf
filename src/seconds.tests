import ./helpers { ratio }

type Denominator = u8 where it > 0

expect "{ratio(6, 4)}" == "3/2"
expect "{ratio(0, 7)}" == "0"
expect ratio(1, 10).plus(ratio(2, 10)) == ratio(3, 10)
expect ratio(1, 30).scaled(Nat.from_u64(1001), Nat.from_u64(1000)) == ratio(1001, 30_000)

test "30,000 NTSC frames add up with no drift" {
  var total = Seconds.whole(0)
  for _ in 0..30_000 { total = total.plus(ratio(1001, 30_000)) }
  expect total == Seconds.whole(1001)
}

test "a tie rounds to the later step" {
  expect ratio(4, 1000).rounded(hundredths).to_u64() == 0
  expect ratio(5, 1000).rounded(hundredths).to_u64() == 1
  expect ratio(2, 3).rounded(milliseconds).to_u64() == 667
}

test "times are equal just when neither is earlier" (a: u8, b: Denominator, c: u8, d: Denominator) {
  first = ratio(a, b)
  second = ratio(c, d)
  expect (first == second) == not (first.is_before(second) or second.is_before(first))
}

test "a time fits just when rounding keeps it" (numerator: u16, denominator: Denominator) {
  time = ratio(numerator, denominator)
  kept = Seconds.fraction(time.rounded(hundredths), Nat.from_u64(100))
  expect time.fits(hundredths) == (kept == time)
}
