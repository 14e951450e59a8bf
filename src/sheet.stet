// Writes a simple timed lyric sheet, in the LRC format, with a row for each voice in each line.
import ./document { Voice }
import ./interval { ends_before, later_end }
import ./metadata
import ./parts { Part }
import ./seconds { Seconds, hundredths }
import ./song { Song }
import ./time_text

// `time` is already rounded. A row with no part is blank, and marks where everyone stops singing.
pub data Row { time: Seconds, part: read Part? }

// `parts` are in the order in which they begin.
pub fn rows(parts: [Part]) -> List<Row> {
  // Each part has one row, and they stay in order.
  claim result.filter_map(row => row.part) == parts

  var laid_out = List<Row>(), last_end: Seconds? = Seconds.whole(0)
  for index, part in parts {
    laid_out.push(Row { time: stamp(part.active.begin), part })
    last_end = later_end(last_end, part.active.end.map(stamp))
    next_begin = parts.get(index + 1).map(next => stamp(next.active.begin))
    if last_end is some(time) and ends_before(last_end, next_begin) {
      laid_out.push(Row { time, part: none })
    }
  }

  laid_out
}

pub fn stamp(time: Seconds) -> Seconds { time.nearest(hundredths) }

pub fn write(song: Song) -> Text {
  singers = Set.of(song.parts.flat_map(part => part.voice.singers))
  labels = metadata.labels(song.document, singers)
  var output = ""
  if metadata.title(song.document) is some(title) { output.add("[ti:{title}]\n") }
  for row in rows(song.parts) {
    text = if row.part is some(part) { caption(part.voice, labels) + part.text() } else { "" }

    // A bracket straight after the time would be read as a second time, or as a tag.
    separator = if text.starts_with("[") { " " } else { "" }
    output.add("[{time_text.for_sheet(row.time)}]{separator}{text}\n")
  }

  output
}

fn caption(voice: Voice, labels: Map<Text, Text>) -> Text {
  names = voice.singers.map(id => labels[id]).join(" & ")
  match (names.is_empty(), voice.layer is :background) {
    (true, false) => ""
    (true, true) => "(background): "
    (false, false) => "{names}: "
    (false, true) => "{names} (background): "
  }
}
