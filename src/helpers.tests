// Helpers that the tests of several modules share.
import big { Nat }
import ./document { Document }
import ./interval { Interval }
import ./seconds { Seconds }
import ./song { Song }
import ./stamps { Unit }
import ./timing { Times }

// What --stamps can be.
pub const units: List<Unit?> = [none, :words, :syllables]

pub fn ratio(numerator: u64, denominator: u64) -> Seconds {
  Seconds.fraction(Nat.from_u64(numerator), Nat.from_u64(denominator))
}

// Wraps `content` in a root element, so that it begins at line 2, column 1.
pub fn ttml(content: Str, attributes: Str = "") -> Text {
  home = "http://www.w3.org/ns/ttml"
  "<tt xmlns='{home}' xmlns:ttm='{home}#metadata' xmlns:ttp='{home}#parameter'"
    + " xmlns:tts='{home}#styling' xmlns:itunes='http://music.apple.com/lyric-ttml-internal'"
    + " {attributes}>\n{content}</tt>"
}

// Wraps `lines` in a document with one verse, so that they begin at line 3, column 1.
pub fn song(lines: Str, attributes: Str = "") -> Text {
  ttml("<body><div>\n{lines}</div></body>", attributes)
}

// Wraps `lines` in a document with no verse. Each begins at column 1, from line 3 on.
pub fn with_body(lines: [Str], attributes: Str = "") -> Text {
  ttml("<body>\n{lines.join("\n")}\n</body>", attributes)
}

// Writes a timed span. Its times are in seconds.
pub fn span(begin: Str, end: Str, text: Str = "a", singer: Str? = none) -> Text {
  label = singer.map(id => " ttm:agent='{id}'") else ""
  "<span{label} begin='{begin}s' end='{end}s'>{text}</span>"
}

// Writes an interval in exact seconds, as in 1..5/2, or 1.. if it has no end.
pub fn brief(interval: Interval?) -> Text {
  active = interval else return "never"
  "{active.begin}..{active.end.map(end => end.text()) else ""}"
}

// A file and what --times says. A Song borrows its document, so a helper returns this instead.
pub data Parsed { document: Document, chosen: Times? }

pub fn Parsed.new(source: Str, chosen: Times? = none) -> Parsed {
  Parsed { document: document.parse(source), chosen }
}

pub fn Parsed.song(self) -> Song { Song(@document, @chosen) }
