import ./helpers { ratio }

fn ntsc() -> Rates {
  Rates {
    frame_rate: nat(30),
    multiplier_top: nat(1000),
    multiplier_bottom: nat(1001),
    sub_frame_rate: nat(2),
  }
}

test "every way to write a minute and a half" {
  text = each("0.025h", "1.5m", "90s", "90000ms", "2700f", "90t", "00:01:30", "1:30.000", "90.0")
  expect parse(text, Rates {}) == ratio(90, 1)
}

test "clock times" {
  expect parse("100:02:03.25", Rates {}) == ratio(36_012_325, 100)
  expect parse("75:00", Rates {}) == ratio(4500, 1)
  expect parse("00:00:01:29", Rates {}) == ratio(59, 30)
}

test "frames, sub-frames and ticks follow the document's rates" {
  expect parse("1f", ntsc()) == ratio(1001, 30_000)
  expect parse("00:00:01:02.1", ntsc()) == ratio(60_000 + 5 * 1001, 60_000)
  expect parse("1t", ntsc()) == ratio(1001, 60_000)
  expect parse("1.5t", Rates { ..ntsc(), tick_rate: nat(7) }) == ratio(3, 14)
}

test "no digit is dropped, however small or large the time" {
  time = try parse("99999999999999999999.00000000000000000001s", Rates {})
  expect exact(time) == "1666666666666666666:39+1/100000000000000000000"
}

test "a malformed offset is refused" {
  expect parse(each("", "s", "-1s", "+1s", "1.s", ".5s", "1.2.3s", "1 s", "1e3s"), Rates {}) is none
}

test "a clock time with a part out of range is refused" {
  expect parse(each("1:2", ":10", "00:60:00", "00:00:60", "1.5:00", "0:00:00:00:00"), ntsc())
    is none
  expect parse(each("00:00:00:30", "00:00:00:00.2", "00:00:00.5:01"), ntsc()) is none
}

test "rounding carries into the next minute and hour" {
  expect for_sheet(ratio(59_995, 1000)) == "01:00.00"
  expect for_sheet(ratio(600_007, 100)) == "100:00.07"
  expect for_ttml(ratio(35_999_995, 10_000)) == "01:00:00.000"
  expect for_table(ratio(1, 30)) == "0.033"
}

test "a written time reads back" (count: u32) {
  time = ratio(count, 1000)
  for text in [for_ttml(time), for_table(time), exact(time)] {
    expect parse(text, Rates {}) == time
  }

  expect parse(for_sheet(ratio(count, 100)), Rates {}) == ratio(count, 100)
}
