// Helpers that the tests of several modules share.
import big { Nat }
import ./seconds { Seconds }

pub fn ratio(numerator: u64, denominator: u64) -> Seconds {
  Seconds.fraction(Nat.from_u64(numerator), Nat.from_u64(denominator))
}
