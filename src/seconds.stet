// Exact times. A frame at 30000/1001 frames a second is no whole number of any decimal unit, so a
// time is a fraction, and its two parts may be of any size.
import big { Nat }

// A time or a duration, which is never negative. It's kept in lowest terms, so `==` compares
// values.
pub type Seconds { pub readonly numerator: Nat, pub readonly denominator: Nat }
  claim @denominator.value() > 0

pub Seconds is Shown {
  fn text(self) -> Text {
    if @denominator.to_u64() == 1 { "{@numerator}" } else { "{@numerator}/{@denominator}" }
  }
}

// Whether this time is exactly `top / bottom` seconds.
pub spec fn Seconds.is_fraction(self, top: Int, bottom: Int) -> Bool {
  @numerator.value() * bottom == top * @denominator.value()
}

pub fn Seconds.whole(count: u64) -> Seconds {
  Seconds { numerator: Nat.from_u64(count), denominator: Nat.from_u64(1) }
}

pub fn Seconds.fraction(numerator: Nat, denominator: Nat) -> Seconds {
  require not denominator.is_zero()
  claim result.is_fraction(numerator.value(), denominator.value())

  common = numerator.gcd(denominator)
  Seconds {
    numerator: divide_exactly(numerator, common),
    denominator: divide_exactly(denominator, common),
  }
}

// The library's gcd isn't proved, so this checks that nothing is left over.
fn divide_exactly(number: Nat, divisor: Nat) -> Nat {
  claim divisor.value() > 0 and result.value() * divisor.value() == number.value()

  division = number.div_rem(divisor) else panic("a common divisor isn't zero")
  if not division.remainder.is_zero() { panic("a common divisor leaves no remainder") }
  division.quotient
}

pub fn Seconds.plus(self, other: Seconds) -> Seconds {
  claim result.is_fraction(
    @numerator.value() * other.denominator.value() + other.numerator.value() * @denominator.value(),
    @denominator.value() * other.denominator.value(),
  )

  Seconds.fraction(
    @numerator.mul(other.denominator).add(other.numerator.mul(@denominator)),
    @denominator.mul(other.denominator),
  )
}

// Multiplies this time by `top / bottom`.
pub fn Seconds.scaled(self, top: Nat, bottom: Nat) -> Seconds {
  require not bottom.is_zero()
  claim result.is_fraction(@numerator.value() * top.value(), @denominator.value() * bottom.value())

  Seconds.fraction(@numerator.mul(top), @denominator.mul(bottom))
}

pub spec fn precedes(a: Seconds, b: Seconds) -> Bool {
  a.numerator.value() * b.denominator.value() < b.numerator.value() * a.denominator.value()
}

pub fn Seconds.is_before(self, other: Seconds) -> Bool {
  claim result == precedes(self, other)

  @numerator.mul(other.denominator).compare(other.numerator.mul(@denominator)) < 0
}

// How many steps an export divides a second into.
pub type Precision = u64 where 1 <= it <= 1000

pub const hundredths: Precision = 100
pub const milliseconds: Precision = 1000

// Returns the nearest whole number of steps. A tie goes to the later one.
pub fn Seconds.rounded(self, precision: Precision) -> Nat {
  // The error is at most half a step.
  claim -@denominator.value()
    < 2 * (result.value() * @denominator.value() - @numerator.value() * precision)
    <= @denominator.value()

  raised = @numerator.mul(Nat.from_u64(2 * precision)).add(@denominator)
  division = raised.div_rem(@denominator.add(@denominator)) else panic("a denominator isn't zero")
  division.quotient
}

// Rounding never swaps two times, so a rounded word stays within its rounded line.
pub proof fn rounding_keeps_order(a: Seconds, b: Seconds, precision: Precision) {
  require not precedes(b, a)
  claim a.rounded(precision).value() <= b.rounded(precision).value()
}

pub fn Seconds.nearest(self, precision: Precision) -> Seconds {
  Seconds.fraction(@rounded(precision), Nat.from_u64(precision))
}

// Whether rounding leaves this time as it is.
pub fn Seconds.fits(self, precision: Precision) -> Bool {
  @denominator.to_u64() is some(denominator) and precision % denominator == 0
}
