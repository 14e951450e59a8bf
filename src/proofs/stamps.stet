// Why rounding can't put a stamp out of order.
part of stamps

spec fn is_within_half(count: Int, exact: Seconds) -> Bool {
  bottom = exact.denominator.value()
  -bottom < 2 * (count * bottom - exact.numerator.value() * 100) <= bottom
}

proof fn hundredths_in_order(a: Seconds, a_count: Int, b: Seconds, b_count: Int) {
  require is_within_half(a_count, a) and is_within_half(b_count, b) and not precedes(b, a)
  claim a_count <= b_count
}

proof fn fractions_in_order(a: Seconds, a_count: Int, b: Seconds, b_count: Int) {
  require a.is_fraction(a_count, 100) and b.is_fraction(b_count, 100) and a_count <= b_count
  claim not precedes(b, a)
}

proof fn rounds_in_order(a: Seconds, rounded_a: Seconds, b: Seconds, rounded_b: Seconds) {
  claim if rounds_to(a, rounded_a) and rounds_to(b, rounded_b) and not precedes(b, a) {
    not precedes(rounded_b, rounded_a)
  }

  if rounds_to(a, rounded_a) and rounds_to(b, rounded_b) and not precedes(b, a) {
    hundredths_in_order(a, nearest_hundredth(a), b, nearest_hundredth(b))
    fractions_in_order(rounded_a, nearest_hundredth(a), rounded_b, nearest_hundredth(b))
  }
}

proof fn begins_in_time(piece: Piece, word: Word, row: Interval, time: Seconds) {
  require interval.is_within(word.active, row) and rounds_to(row.begin, time)
  claim if is_timed_by(piece, word) { not precedes(piece.begin, time) }

  prove every exact: Seconds {
    if rounds_to(exact, piece.begin) and not precedes(exact, row.begin) {
      not precedes(piece.begin, time)
    }
  } by {
    rounds_in_order(row.begin, time, exact, piece.begin)
  }

  prove every syllable in words.counted_in(word) {
    if syllable.active is some(active) { interval.has_begun(word.active, active.begin) }
  }
}

pub proof fn none_begins_early(pieces: [Piece], part: Part, time: Seconds) {
  require are_timed_by(pieces, part) and rounds_to(part.active.begin, time)
  claim every piece in pieces { not precedes(piece.begin, time) }

  prove every piece in pieces {
    every word in part.words {
      if is_timed_by(piece, word) { not precedes(piece.begin, time) }
    }
  } by {
    begins_in_time(piece, word, part.active, time)
  }
}
