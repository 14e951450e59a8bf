// A plain model of what each export loses. It builds on model.tests.
import ./helpers { ratio }
import ./model { Placed, forever_ticks, rounded }
import ./samples { Sample, Tick }
import ./stamps { Unit }

// What's lost, and the line of the element that had it.
pub type Loss = (Text, Int)

fn is_rounded(active: (Int, Int)?, tick: Tick, steps: Int) -> Bool {
  (begin, end) = active else return false
  [begin, end].any(ticks => ticks < forever_ticks and ticks * steps % tick.per_second != 0)
}

// Whether this element has times of its own that those of these texts don't imply.
fn outlasts(placed: Placed, texts: [Placed]) -> Bool {
  active = texts.filter(text => text.is_active())
  placed.piece.group.has_times()
    and placed.is_active()
    and (active.all(text => text.since > placed.since)
      or active.all(text => text.until < placed.until))
}

pub fn spare_time(placed: Placed) -> Loss {
  name = match placed.piece.kind {
    :div => "verse"
    :p => "line"
    else => placed.piece.kind.name
  }

  ("the time that a {name} lasts before or after its words", placed.piece.line)
}

pub fn lost_from_every_sheet(sample: Sample) -> List<Loss> {
  words_lost_from_sheet(sample)
    + times_lost_from_sheet(sample)
    + model.pieces(sample).flat_map(markup_lost_from_sheet)
}

fn words_lost_from_sheet(sample: Sample) -> List<Loss> {
  model.words(sample).filter_map(word => if not word.is_active() {
    ("the word \"{word.text()}\", which is never active", word.syllables[0].line)
  } else if is_shared(word) {
    ("who sings which syllable of \"{word.text()}\"", word.syllables[0].line)
  } else {
    none
  })
}

fn is_shared(word: model.Word) -> Bool {
  voiced = if word.text().contains("x") { word.counted_or_all() } else { word.syllables }
  voiced.any(syllable => syllable.owner.singers() != word.singers())
}

// A sheet has only the times that words get from their syllables.
fn times_lost_from_sheet(sample: Sample) -> List<Loss> {
  counted = model.words(sample)
    .flat_map(word => word.counted_or_all())
    .filter(syllable => not syllable.is_loose)
    .map(syllable => syllable.owner)
  model.pieces(sample)
    .filter(
      placed => not placed.piece.is_unsung
        and outlasts(placed, placed.descendants().filter(inner => counted.has(inner)))
    )
    .map(spare_time)
}

fn markup_lost_from_sheet(placed: Placed) -> List<Loss> {
  piece = placed.piece
  var lost = List<Text>()
  if piece.kind is :div { lost.push("the grouping of lines into verses") }
  if piece.kind is :br { lost.push("breaks within a line") }
  if piece.kind is :set { lost.push("the element <set>") }
  if piece.group.has_style { lost.push("the attribute style") }
  if piece.ruby is not none { lost.push("the attribute tts:ruby") }
  if piece.gloss is some(gloss) { lost.push("the attribute {gloss.attribute}") }
  if piece.is_unsung and not piece.text.is_blank() { lost.push("translations and readings") }
  lost.map(what => (what, piece.line))
}

// Without stamps, a player shows all of a row at once, until the sheet's next time.
pub fn rows_lost_from_sheet(sample: Sample, unit: Unit?, singer: Str? = none) -> List<Loss> {
  printed = model.sheet(sample, singer: singer).lines().filter_map(time_of)
  rows = model.rows(sample)
  var lost = List<Loss>()
  for row in rows {
    active = (row.begin(), row.end())
    if rows.count(other => other.line == row.line) > 1 {
      lost.push(("which voices share a line", row.line))
    }

    if row.words.any(word => not word.is_kept(singer)) {
      lost.push(("what others sing", row.line))
      continue
    }

    if row.stamped_runs(unit, sample.tick) is some(runs) {
      lost.append(lost_from_pieces(runs, sample.tick).map(what => (what, row.line)))
    } else if row.words.any(
      word => word.counted_or_all().any(syllable => syllable.owner.active() != active)
    ) {
      lost.push(("the times of words and syllables", row.line))
    }

    if is_rounded(active, sample.tick, 100) {
      lost.push(("exact times, which are rounded to 1/100 of a second", row.line))
    }

    begin = rounded(row.begin(), sample.tick, 100) else panic("a row is active")
    end = rounded(row.end(), sample.tick, 100)
    is_stamped =
      row.text(unit, sample.tick).cut_last('<').1 is some(last) and time_of("<{last}") == end
    if printed.filter(time => time > begin).min() != end and not is_stamped {
      lost.push(("the end of a row that doesn't stop where the next begins", row.line))
    }
  }

  lost
}

// Reads a row's time in hundredths.
fn time_of(row: Str) -> Int? {
  (try row[1..3].to_int()) * 6000 + (try row[4..6].to_int()) * 100 + (try row[7..9].to_int())
}

fn lost_from_pieces(runs: [model.Run], tick: Tick) -> List<Text> {
  var lost = List<Text>()
  for at, run in runs {
    times = run.times else continue
    next = runs[at + 1..].filter_map(other => other.times).first()
    overlaps = next is some(later) and not (times.end is some(end) and end <= later.begin)
    if overlaps {
      lost.push("the end of a word or syllable that overlaps the next")
    }

    shown = run.syllables.filter(((begin, end)) => model.in_hundredths(begin, end, tick) == times)
    if shown != run.syllables { lost.push("the times of syllables") }
    for (begin, end) in run.exact + shown {
      if is_rounded((begin, if overlaps { forever_ticks } else { end }), tick, 100) {
        lost.push("exact times, which are rounded to 1/100 of a second")
      }
    }
  }

  lost
}

// Normalized TTML has the times of every text that isn't loose.
pub fn outlasts_texts(placed: Placed) -> Bool {
  outlasts(
    placed,
    placed.descendants().filter(
      inner => not (inner.piece.text.is_blank() or inner.is_loose)
        and inner.piece.is_unsung == placed.piece.is_unsung
    ),
  )
}

// Writes these times as `brief` does, once they're rounded to milliseconds.
pub fn exported(active: (Int, Int)?, tick: Tick) -> Text {
  (since, until) = active else return "never"
  times = [since, until].map(ticks => rounded(ticks, tick, 1000))
  if times[0] == times[1] { return "never" }
  times.map(time => time.map(count => ratio(u64(count), 1000).text()) else "").join("..")
}

// Returns what's lost by writing this piece's times in milliseconds.
pub fn lost_by_rounding(placed: Placed, tick: Tick) -> List<Loss> {
  var lost = List<Text>()
  if is_rounded(placed.active(), tick, 1000) {
    lost.push("exact times, which are rounded to 1/1000 of a second")
  }

  if placed.is_active() and exported(placed.active(), tick) == "never" {
    lost.push("a duration so short that it rounds to nothing")
  }

  lost.map(what => (what, placed.piece.line))
}
