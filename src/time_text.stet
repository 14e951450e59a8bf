// Reads TTML's time expressions, and writes times as a clock shows them.
import big { Nat }
import ./seconds { Precision, Seconds, hundredths, milliseconds }

pub type Rate = Nat where not it.is_zero()

// What a document's frames and ticks mean. The defaults are TTML's.
pub data Rates {
  frame_rate: Rate? = none,
  multiplier_top: Rate = nat(1),
  multiplier_bottom: Rate = nat(1),
  sub_frame_rate: Rate = nat(1),
  tick_rate: Rate? = none,
}

fn nat(number: u64) -> Nat { Nat.from_u64(number) }

fn Rates.nominal_frame_rate(self) -> Rate { @frame_rate else nat(30) }

fn Rates.frame(self) -> Seconds {
  Seconds.fraction(@multiplier_bottom, @nominal_frame_rate().mul(@multiplier_top))
}

fn Rates.sub_frame(self) -> Seconds { @frame().scaled(nat(1), @sub_frame_rate) }

fn Rates.tick(self) -> Seconds {
  if @tick_rate is some(rate) { return Seconds.fraction(nat(1), rate) }
  if @frame_rate is none { Seconds.whole(1) } else { @sub_frame() }
}

// Reads an offset such as 1.5s or 12f, or a clock time such as 00:01:02.5 or 00:01:02:15. Lyric
// files also write 1:02.5 and 62.5, so those are read too.
pub fn parse(text: Str, rates: Rates) -> Seconds? {
  match text.split(':').list() {
    [offset] => parse_offset(offset, rates)
    [minutes, rest] => parse_clock("0", minutes, rest)
    [hours, minutes, rest] if is_below_sixty(minutes) => parse_clock(hours, minutes, rest)
    [hours, minutes, whole, frames] if is_below_sixty(minutes) and is_below_sixty(whole) =>
      (try parse_clock(hours, minutes, whole)).plus(try parse_frames(frames, rates))
    else => none
  }
}

const number_bytes = ascii_set("0123456789.")

fn parse_offset(text: Str, rates: Rates) -> Seconds? {
  number_size = text.skip(0, number_bytes)
  unit = match text[number_size..] {
    "h" => Seconds.whole(3600)
    "m" => Seconds.whole(60)
    "s" | "" => Seconds.whole(1)
    "ms" => Seconds.fraction(nat(1), nat(1000))
    "f" => rates.frame()
    "t" => rates.tick()
    else => return none
  }

  decimal_of(unit, text[..number_size])
}

fn parse_clock(hours: Str, minutes: Str, rest: Str) -> Seconds? {
  if not is_below_sixty(rest.cut('.').0) { return none }
  (try count_of(Seconds.whole(3600), hours))
    .plus(try count_of(Seconds.whole(60), minutes))
    .plus(try decimal_of(Seconds.whole(1), rest))
}

// What follows the point in a clock time's frames is a count of sub-frames, and not a fraction.
fn parse_frames(text: Str, rates: Rates) -> Seconds? {
  (whole, rest) = text.cut('.')
  frames = try count_below(rates.nominal_frame_rate(), whole)
  sub_frames = try count_below(rates.sub_frame_rate, rest else "0")
  rates.frame().scaled(frames, nat(1)).plus(rates.sub_frame().scaled(sub_frames, nat(1)))
}

fn is_below_sixty(digits: Str) -> Bool {
  digits.size == 2 and count_below(nat(60), digits) is not none
}

fn count_below(limit: Nat, digits: Str) -> Nat? {
  count = try Nat.parse_decimal(digits)
  if count.compare(limit) < 0 { count } else { none }
}

fn count_of(unit: Seconds, digits: Str) -> Seconds? {
  unit.scaled(try Nat.parse_decimal(digits), nat(1))
}

fn decimal_of(unit: Seconds, number: Str) -> Seconds? {
  (whole, some(decimals)) = number.cut('.') else return count_of(unit, number)
  fraction = try Nat.parse_decimal(decimals)
  (try count_of(unit, whole)).plus(unit.scaled(fraction, nat(10).pow(decimals.size)))
}

// Removes the lowest digit of `count` in this base, and returns it.
fn pop_digit(edit count: Nat, base: Precision) -> Int {
  division = count.div_rem(nat(base)) else panic("a base isn't zero")
  count = division.quotient
  Int(division.remainder.to_u64() else panic("a digit is below its base"))
}

// Rounds a time for the sheet, as in 01:02.50.
pub fn for_sheet(time: Seconds) -> Text {
  var count = time.rounded(hundredths)
  fraction = pop_digit(edit count, hundredths)
  "{minutes_and_seconds(count)}.{fraction.zero_pad(2)}"
}

// Rounds a time for TTML, as in 00:01:02.500.
pub fn for_ttml(time: Seconds) -> Text {
  var count = time.rounded(milliseconds)
  fraction = pop_digit(edit count, milliseconds).zero_pad(3)
  second = pop_digit(edit count, 60).zero_pad(2)
  minute = pop_digit(edit count, 60).zero_pad(2)
  "{count.decimal().pad_start(2, '0')}:{minute}:{second}.{fraction}"
}

// Rounds a time for a table, as in 62.500.
pub fn for_table(time: Seconds) -> Text {
  var count = time.rounded(milliseconds)
  fraction = pop_digit(edit count, milliseconds)
  "{count}.{fraction.zero_pad(3)}"
}

// Writes a time for a message, as in 01:02.500 or 01:02+1/30. It's never rounded, since a message
// may be about two times that differ by very little.
pub fn exact(time: Seconds) -> Text {
  parts = time.numerator.div_rem(time.denominator) else panic("a denominator isn't zero")
  fraction = Seconds.fraction(parts.remainder, time.denominator)
  clock = minutes_and_seconds(parts.quotient)
  if not fraction.fits(milliseconds) { return "{clock}+{fraction}" }
  "{clock}.{fraction.rounded(milliseconds).decimal().pad_start(3, '0')}"
}

fn minutes_and_seconds(take count: Nat) -> Text {
  second = pop_digit(edit count, 60)
  "{count.decimal().pad_start(2, '0')}:{second.zero_pad(2)}"
}
