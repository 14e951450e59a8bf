// Writes a simple timed lyric sheet, in the LRC format, with a row for each voice in each line.
part proofs/sheet

import ./document { Voice }
import ./interval { later_end }
import ./lyrics { Line }
import ./metadata
import ./parts { Part }
import ./seconds { Seconds, precedes }
import ./song { Song }
import ./stamps { Piece, Stamp, Unit, rounded }
import ./time_text
import ./words { Word }
import ./xml

// `time` is already rounded. A row with no part is blank, and marks where all before it have ended.
// It has no `pieces` if stamps weren't asked for, or if it fell back to none.
pub type Row {
  pub readonly time: Seconds,
  pub readonly part: read Part?,
  pub readonly pieces: List<Piece>? = none,
}
  // Each piece has the times of one of the row's own words or syllables, rounded once.
  claim if @pieces is some(pieces) {
    @part is some(part)
      and stamps.rounds_to(part.active.begin, @time)
      and stamps.are_timed_by(pieces, part)
      and stamps.are_in_order(pieces)
  }

pub fn Row.new(part: Part, unit: Unit?) -> Row {
  from part
  claim result.part == part

  pieces = if unit is some(chosen) { stamps.pieces_of(part, chosen) } else { none }
  Row { time: rounded(part.active.begin), part, pieces }
}

pub fn Row.stamps(self) -> List<Stamp> {
  // They never go backwards, and none is earlier than the row's own time.
  claim every i in 1..result.size { not precedes(result[i].time, result[i - 1].time) }
  claim every stamp in result { not precedes(stamp.time, @time) }

  pieces = @pieces else return []
  if @part is some(part) {
    proof stamps.none_begins_early(pieces, part, @time)
  }

  stamps.place(pieces)
}

// `parts` are in the order in which they begin.
pub fn rows(parts: [Part], unit: Unit? = none, singer: Str? = none) -> List<Row> {
  // Each part has one row, or each of the singer's does, and they stay in order.
  claim if singer is none { result.filter_map(row => row.part) == parts }
  claim if singer is some(id) {
    result.filter_map(row => row.part) == parts.filter(part => part.voice.singers.has(id))
  }

  // There's no sheet of only blank rows.
  claim result.is_empty() == result.filter_map(row => row.part).is_empty()

  // Nobody is given a word that has no syllable of theirs.
  claim every row in result {
    if singer is some(id) and row.part is some(part) {
      every word in part.words {
        any syllable in word.syllables { syllable.voice.singers.has(id) }
      }
    }
  }

  var sung = List<Row>()
  for part in parts {
    if part.is_for(singer) { sung.push(Row(part, unit)) }
  }

  with_blank_rows(sung)
}

// Adds a blank row wherever all of these rows have stopped. They're in the order of their times.
pub fn with_blank_rows(take sung: List<Row>) -> List<Row> {
  claim result.filter_map(row => row.part) == (old sung).filter_map(row => row.part)
  claim result.is_empty() == (old sung).is_empty()

  var laid_out = List<Row>(), last_end: Seconds? = sung.first()?.time
  for at, row in take sung {
    invariant laid_out.filter_map(each => each.part)
      == (old sung)[..at].filter_map(each => each.part)

    if last_end is some(time) and time.is_before(row.time) {
      laid_out.push(Row { time, part: none })
    }

    last_end = later_end(last_end, (row.part?.active.end).map(rounded))
    laid_out.push(row)
  }

  if last_end is some(time) { laid_out.push(Row { time, part: none }) }
  laid_out
}

// Every active syllable that a singer sings is in one of their rows, with the rest of its word.
pub proof fn singer_misses_nothing(lines: [Line], unit: Unit?, singer: Text) {
  claim if parts.split(lines) returns sung {
    if rows(sung, unit, singer) returns own { has_singing(own, lines, singer) }
  }

  prove every sung: List<Part> {
    every own: List<Row> {
      if are_chosen_from(own, sung, lines, singer) { has_singing(own, lines, singer) }
    }
  } by {
    if are_chosen_from(own, sung, lines, singer) { keeps_singing(lines, sung, own, singer) }
  }
}

spec fn has_singing(own: [Row], lines: [Line], singer: Text) -> Bool {
  every line in lines {
    every word in line.words {
      if is_active_for(word, singer) {
        any row in own {
          row.part is some(part) and part.position == line.position and part.words.has(word)
        }
      }
    }
  }
}

spec fn is_active_for(word: Word, singer: Text) -> Bool {
  any syllable in words.counted_in(word) {
    syllable.active is not none and syllable.voice.singers.has(singer)
  }
}

pub data SingsNothing { singer: Text }

pub fn write(song: Song, unit: Unit? = none, singer: Str? = none) -> Text {
  // A singer is told that they sing nothing just when no part is theirs.
  claim (fails SingsNothing)
    == (singer is some(id) and every part in song.parts { not part.voice.singers.has(id) })

  laid_out = rows(song.parts, unit, singer)
  if singer is some(id) and laid_out.is_empty() { fail SingsNothing { singer: id } }

  singers = Set.of(song.parts.flat_map(part => part.voice.singers))
  labels = metadata.labels(song.document, singers)
  var output = ""
  if metadata.title(song.document) is some(title) { output.add("[ti:{title}]\n") }
  for row in laid_out {
    output.add("[{time_text.for_sheet(row.time)}]")
    if row.part is some(part) {
      heading = caption(part.voice, labels)
      text = part.text()
      plain = heading + text
      if unit is not none and has_false_stamp(plain) {
        fail xml.Invalid {
          position: part.position,
          message: "a player would take part of this line's text or caption for a stamp:"
            + " it has <, then digits, then a colon",
        }
      }

      // A bracket straight after the time would be read as a second time, or as a tag.
      separator = if plain.starts_with("[") { " " } else { "" }
      output.add("{separator}{heading}{with_stamps(text, row.stamps())}")
    }

    output.add("\n")
  }

  output
}

const digits = ascii_set("0123456789")

fn has_false_stamp(text: Str) -> Bool {
  rest = text.cut('<').1 else return false
  rest.split('<').any(after => {
    count = after.skip(0, digits)
    count > 0 and after.get(count) == ':'
  })
}

fn with_stamps(text: Str, placed: [Stamp]) -> Text {
  var stamped = "", done: Size = 0
  for stamp in placed {
    stamped.add("{text[done..stamp.at]}<{time_text.for_sheet(stamp.time)}>")
    done = stamp.at
  }

  stamped + text[done..]
}

fn caption(voice: Voice, labels: Map<Text, Text>) -> Text {
  names = voice.singers.map(id => labels[id]).join(" & ")
  match (names.is_empty(), voice.layer is :background) {
    (true, false) => ""
    (true, true) => "(background): "
    (false, false) => "{names}: "
    (false, true) => "{names} (background): "
  }
}
