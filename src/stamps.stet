// Works out the stamps that put word and syllable times in a row of the sheet (enhanced LRC).
part proofs/stamps

import ./interval { Interval, ends_before }
import ./parts { Part }
import ./seconds { Seconds, hundredths, precedes }
import ./words { Word }

pub type Unit = words | syllables

// What a player lights at once, which is the bytes `start..stop` of its row's text. Its `begin` and
// `end` are rounded, and `held` has the exact times of the words and syllables that count in it.
pub type Piece {
  pub readonly start: Size,
  pub readonly stop: Size,
  pub readonly begin: Seconds,
  pub readonly end: Seconds?,
  pub readonly held: List<Interval>,
}
  claim if @end is some(end) { not precedes(end, @begin) }

// `time` is rounded, and is written before the byte `at` of its row's text.
pub data Stamp { at: Size, time: Seconds }

// A tie goes to the later one.
spec fn nearest_hundredth(exact: Seconds) -> Int {
  bottom = exact.denominator.value()
  (200 * exact.numerator.value() + bottom) / (2 * bottom)
}

pub spec fn rounds_to(exact: Seconds, time: Seconds) -> Bool {
  time.is_fraction(nearest_hundredth(exact), 100)
}

pub fn rounded(time: Seconds) -> Seconds {
  claim rounds_to(time, result)

  time.nearest(hundredths)
}

spec fn is_rounded_from(piece: Piece, exact: Interval?) -> Bool {
  active = exact else return false
  rounds_to(active.begin, piece.begin) and match (active.end, piece.end) {
    (some(end), some(time)) => rounds_to(end, time)
    (none, none) => true
    else => false
  }
}

// Whether the piece has the times of this word, or of a syllable that counts in it.
pub spec fn is_timed_by(piece: Piece, word: Word) -> Bool {
  is_rounded_from(piece, word.active)
    or any syllable in words.counted_in(word) { is_rounded_from(piece, syllable.active) }
}

pub spec fn are_timed_by(pieces: [Piece], part: Part) -> Bool {
  every piece in pieces {
    any word in part.words { is_timed_by(piece, word) }
  }
}

pub spec fn are_in_order(pieces: [Piece]) -> Bool {
  every i in 1..pieces.size { not precedes(pieces[i].begin, pieces[i - 1].begin) }
}

fn Piece.new(start: Size, stop: Size, active: Interval) -> Piece {
  claim is_rounded_from(result, active)

  begin = rounded(active.begin)
  end = active.end.map(rounded)
  if active.end is some(exact) and end is some(time) {
    proof rounds_in_order(active.begin, begin, exact, time)
  }

  Piece { start, stop, begin, end, held: [active] }
}

pub fn Piece.has_times_of(self, active: Interval) -> Bool {
  @begin == rounded(active.begin) and @end == active.end.map(rounded)
}

// Returns none if the row falls back to no stamps.
pub fn pieces_of(part: Part, unit: Unit) -> List<Piece>? {
  claim if result is some(found) { are_in_order(found) and are_timed_by(found, part) }

  if unit is :syllables and merge(divide(part, :syllables)) is some(pieces) { return pieces }
  merge(divide(part, :words))
}

// Joins successive pieces that have the same times. Returns none if any are out of order.
fn merge(take divided: List<Piece>) -> List<Piece>? {
  claim (result is not none) == are_in_order(old divided)
  claim if result is some(merged) {
    are_in_order(merged) and every piece in merged {
      any source in old divided { piece.begin == source.begin and piece.end == source.end }
    }
  }

  var pieces = List<Piece>()
  for at, piece in take divided {
    invariant pieces.last()?.begin == (old divided)[..at].last()?.begin

    if edit pieces.last() is some(last) {
      if piece.begin.is_before(last.begin) { return none }
      if piece.begin == last.begin and piece.end == last.end {
        last.stop = piece.stop
        last.held.append(piece.held)
        continue
      }
    }

    pieces.push(piece)
  }

  pieces
}

fn divide(part: Part, unit: Unit) -> List<Piece> {
  claim are_timed_by(result, part)

  var pieces = List<Piece>(), start: Size = 0
  for word in part.words {
    stop = start + word.text().size
    pieces.append(match unit {
      :words => as_one_piece(word, start, stop)
      :syllables => by_syllable(word, start)
    })

    start = stop + 1  // A row has one space between its words.
  }

  pieces
}

fn as_one_piece(word: Word, start: Size, stop: Size) -> List<Piece> {
  claim every piece in result { is_timed_by(piece, word) }

  syllable_times = word.counted_times().filter_map(time => time)
  if syllable_times.is_empty() { return [] }  // It has only loose marks.

  var piece = Piece(start, stop, word.active else panic("a row's words are active"))
  piece.held.append(syllable_times)
  [piece]
}

fn by_syllable(word: Word, start: Size) -> List<Piece> {
  claim every piece in result { is_timed_by(piece, word) }

  var pieces = List<Piece>(), stop = start
  for index, time in word.counted_times() {
    stop += word.syllables[index].text.size
    if time is some(active) {
      pieces.push(Piece(pieces.last()?.stop else start, stop, active))
    } else if edit pieces.last() is some(last) {
      last.stop = stop
    }
  }

  pieces
}

pub fn place(pieces: [Piece]) -> List<Stamp> {
  // Every stamp is the begin or the end of the piece beside it, and every begin is stamped.
  claim every stamp in result {
    any piece in pieces {
      (stamp.at == piece.start and stamp.time == piece.begin)
        or (stamp.at == piece.stop and stamp.time == piece.end)
    }
  }

  claim every piece in pieces { result.has(Stamp { at: piece.start, time: piece.begin }) }
  claim if are_in_order(pieces) {
    every i in 1..result.size { not precedes(result[i].time, result[i - 1].time) }
  }

  var stamps = List<Stamp>()
  for index, piece in pieces {
    invariant if are_in_order(pieces) and stamps.last() is some(last) and index < pieces.size {
      not precedes(pieces[index].begin, last.time)
    }

    stamps.push(Stamp { at: piece.start, time: piece.begin })
    if piece.end is some(time) and ends_before(time, pieces.get(index + 1)?.begin) {
      stamps.push(Stamp { at: piece.stop, time })
    }
  }

  stamps
}
