// Works out the stamps that put word and syllable times in a row of the sheet (enhanced LRC).
import ./interval { Interval, ends_before }
import ./lyrics { Word }
import ./parts { Part }
import ./seconds { Seconds, hundredths }

pub type Unit = words | syllables

// What a player lights at once, which is the bytes `start..stop` of its row's text. Its `begin` and
// `end` are rounded, and `held` has the exact times of the words and syllables that count in it.
pub type Piece {
  pub readonly start: Size,
  pub readonly stop: Size,
  pub readonly begin: Seconds,
  pub readonly end: Seconds?,
  pub readonly held: List<Interval>,
}

// `time` is rounded, and is written before the byte `at` of its row's text.
pub data Stamp { at: Size, time: Seconds }

pub fn rounded(time: Seconds) -> Seconds { time.nearest(hundredths) }

fn Piece.new(start: Size, stop: Size, active: Interval) -> Piece {
  Piece { start, stop, begin: rounded(active.begin), end: active.end.map(rounded), held: [active] }
}

pub fn Piece.has_times_of(self, active: Interval) -> Bool {
  @begin == rounded(active.begin) and @end == active.end.map(rounded)
}

// Returns none if the row falls back to no stamps.
pub fn pieces_of(part: Part, unit: Unit) -> List<Piece>? {
  if unit is :syllables and merge(divide(part, :syllables)) is some(pieces) { return pieces }
  merge(divide(part, :words))
}

// Joins successive pieces that have the same times. Returns none if any are out of order.
fn merge(take divided: List<Piece>) -> List<Piece>? {
  var pieces = List<Piece>()
  for piece in take divided {
    if edit pieces.last() is some(last) {
      if piece.begin.is_before(last.begin) { return none }
      if piece.begin == last.begin and piece.end == last.end {
        last.stop = piece.stop
        last.held.append(piece.held)
        continue
      }
    }

    pieces.push(piece)
  }

  pieces
}

fn divide(part: Part, unit: Unit) -> List<Piece> {
  var pieces = List<Piece>(), start: Size = 0
  for word in part.words {
    stop = start + word.text().size
    pieces.append(match unit {
      :words => as_one_piece(word, start, stop)
      :syllables => by_syllable(word, start)
    })

    start = stop + 1  // A row has one space between its words.
  }

  pieces
}

fn as_one_piece(word: Word, start: Size, stop: Size) -> List<Piece> {
  syllable_times = word.performed_times().filter_map(time => time)
  if syllable_times.is_empty() { return [] }  // It has only loose marks.

  var piece = Piece(start, stop, word.active else panic("a row's words are active"))
  piece.held.append(syllable_times)
  [piece]
}

fn by_syllable(word: Word, start: Size) -> List<Piece> {
  var pieces = List<Piece>(), stop = start
  for index, time in word.performed_times() {
    stop += word.syllables[index].text.size
    if time is some(active) {
      pieces.push(Piece(pieces.last()?.stop else start, stop, active))
    } else if edit pieces.last() is some(last) {
      last.stop = stop
    }
  }

  pieces
}

pub fn place(pieces: [Piece]) -> List<Stamp> {
  var stamps = List<Stamp>()
  for index, piece in pieces {
    stamps.push(Stamp { at: piece.start, time: piece.begin })
    if piece.end is some(time) and ends_before(time, pieces.get(index + 1)?.begin) {
      stamps.push(Stamp { at: piece.stop, time })
    }
  }

  stamps
}
