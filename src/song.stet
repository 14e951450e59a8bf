// All that the commands need to know about one file.
import ./document { Document }
import ./lyrics { Line }
import ./parts { Part }
import ./timing { Timed, Times }

pub data Song { document: read Document, body: Timed, lines: List<Line>, parts: List<Part> }

// Without `chosen`, the document says what its times count from.
pub fn Song.new(document: Document, chosen: Times? = none) -> Song {
  from document

  usual: Times = if document.is_apple_dialect() { :absolute } else { :relative }
  body = timing.resolve(document.body, chosen else usual)
  lines = lyrics.flatten(body)
  sung = parts.split(lines)
  Song { document, body, lines, parts: sung }
}

// Whether it has a word, but no time on any verse, line or span.
pub fn Song.has_no_times(self) -> Bool {
  not @document.body.holds_lyric_times() and @lines.any(line => not line.words.is_empty())
}
