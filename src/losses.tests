// Checks on generated songs that each export lists what it leaves out, and where.
import ./composer { Draw }
import ./document
import ./model { Placed, forever_ticks, rounded }
import ./samples { Sample, Tick }
import ./sheet_losses
import ./song { Song }

// What's lost, and the line of the element that had it.
type Loss = (Text, Int)

fn Losses.listed(self) -> List<Loss> {
  var listed = List<Loss>()
  for what, places in @places {
    for (line, _) in places { listed.push((what, line)) }
  }

  listed.sorted()
}

fn is_rounded(active: (Int, Int)?, tick: Tick, steps: Int) -> Bool {
  (begin, end) = active else return false
  [begin, end].any(ticks => ticks < forever_ticks and ticks * steps % tick.per_second != 0)
}

// Whether this element has times of its own that those of its texts don't imply.
fn outlasts_words(placed: Placed) -> Bool {
  group = placed.piece.group
  if [group.begin, group.end, group.dur].all(time => time is none) { return false }
  texts = placed.descendants().filter(
    inner => inner.is_active()
      and not (inner.piece.text.is_blank() or inner.is_loose)
      and inner.piece.is_unsung == placed.piece.is_unsung
  )
  placed.is_active()
    and (texts.all(text => text.since > placed.since)
      or texts.all(text => text.until < placed.until))
}

fn spare_time(placed: Placed) -> Loss {
  name = match placed.piece.kind {
    :div => "verse"
    :p => "line"
    else => placed.piece.kind.name
  }

  ("the time that a {name} lasts before or after its words", placed.piece.line)
}

fn words_lost_from_sheet(sample: Sample) -> List<Loss> {
  model.words(sample).filter_map(word => if not word.is_active() {
    ("the word \"{word.text()}\", which is never active", word.syllables[0].line)
  } else if word.syllables.any(syllable => syllable.owner.singers() != word.singers()) {
    ("who sings which syllable of \"{word.text()}\"", word.syllables[0].line)
  } else {
    none
  })
}

// Reads a row's time in hundredths.
fn time_of(row: Str) -> Int? {
  (try row[1..3].to_int()) * 6000 + (try row[4..6].to_int()) * 100 + (try row[7..9].to_int())
}

// A player shows all of a row at once, until the sheet's next time.
fn rows_lost_from_sheet(sample: Sample) -> List<Loss> {
  printed = model.sheet(sample).lines().filter_map(time_of)
  rows = model.rows(sample)
  var lost = List<Loss>()
  for row in rows {
    active = (row.begin(), row.end())
    if rows.count(other => other.line == row.line) > 1 {
      lost.push(("which voices share a line", row.line))
    }

    if row.words.any(word => word.syllables.any(syllable => syllable.owner.active() != active)) {
      lost.push(("the times of words and syllables", row.line))
    }

    if is_rounded(active, sample.tick, 100) {
      lost.push(("exact times, which are rounded to 1/100 of a second", row.line))
    }

    begin = rounded(row.begin(), sample.tick, 100) else panic("a row is active")
    if printed.filter(time => time > begin).min() != rounded(row.end(), sample.tick, 100) {
      lost.push(("the end of a row that doesn't stop where the next begins", row.line))
    }
  }

  lost
}

fn markup_lost_from_sheet(placed: Placed) -> List<Loss> {
  piece = placed.piece
  var lost = List<Text>()
  if piece.kind is :div { lost.push("the grouping of lines into verses") }
  if piece.kind is :br { lost.push("breaks within a line") }
  if piece.kind is :set { lost.push("the element <set>") }
  if piece.group.has_style { lost.push("the attribute style") }
  if piece.gloss is some(gloss) { lost.push("the attribute {gloss.attribute}") }
  if piece.is_unsung and not piece.text.is_blank() { lost.push("translations and readings") }
  if not piece.is_unsung and outlasts_words(placed) { lost.push(spare_time(placed).0) }
  lost.map(what => (what, piece.line))
}

test "a sheet lists just what the model says that it loses" (draw: Draw) {
  sample = draw.sample()
  parsed = document.parse(sample.source())
  expected = words_lost_from_sheet(sample)
    + rows_lost_from_sheet(sample)
    + model.pieces(sample).flat_map(markup_lost_from_sheet)
  expect sheet_losses.find(Song(parsed, sample.chosen)).listed() == Set.of(expected).keys().sorted()
}
