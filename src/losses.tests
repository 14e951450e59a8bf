// Checks on generated songs that each export lists what it leaves out, and where.
import ./composer { Draw }
import ./helpers { Parsed, brief, ratio, ttml, units }
import ./model { Placed, forever_ticks, rounded }
import ./normalize
import ./samples { Group, Item, Paragraph, Sample, Tick }
import ./sheet
import ./sheet_losses
import ./stamps { Unit }

// What's lost, and the line of the element that had it.
type Loss = (Text, Int)

fn Losses.listed(self) -> List<Loss> {
  var listed = List<Loss>()
  for what, places in @places {
    for (line, _) in places { listed.push((what, line)) }
  }

  listed.sorted()
}

fn is_rounded(active: (Int, Int)?, tick: Tick, steps: Int) -> Bool {
  (begin, end) = active else return false
  [begin, end].any(ticks => ticks < forever_ticks and ticks * steps % tick.per_second != 0)
}

// Whether this element has times of its own that those of these texts don't imply.
fn outlasts(placed: Placed, texts: [Placed]) -> Bool {
  active = texts.filter(text => text.is_active())
  placed.piece.group.has_times()
    and placed.is_active()
    and (active.all(text => text.since > placed.since)
      or active.all(text => text.until < placed.until))
}

// Normalized TTML has the times of every text that isn't loose.
fn outlasts_texts(placed: Placed) -> Bool {
  outlasts(
    placed,
    placed.descendants().filter(
      inner => not (inner.piece.text.is_blank() or inner.is_loose)
        and inner.piece.is_unsung == placed.piece.is_unsung
    ),
  )
}

fn spare_time(placed: Placed) -> Loss {
  name = match placed.piece.kind {
    :div => "verse"
    :p => "line"
    else => placed.piece.kind.name
  }

  ("the time that a {name} lasts before or after its words", placed.piece.line)
}

fn is_shared(word: model.Word) -> Bool {
  voiced = if word.text().contains("x") { word.timekeepers() } else { word.syllables }
  voiced.any(syllable => syllable.owner.singers() != word.singers())
}

fn words_lost_from_sheet(sample: Sample) -> List<Loss> {
  model.words(sample).filter_map(word => if not word.is_active() {
    ("the word \"{word.text()}\", which is never active", word.syllables[0].line)
  } else if is_shared(word) {
    ("who sings which syllable of \"{word.text()}\"", word.syllables[0].line)
  } else {
    none
  })
}

// Reads a row's time in hundredths.
fn time_of(row: Str) -> Int? {
  (try row[1..3].to_int()) * 6000 + (try row[4..6].to_int()) * 100 + (try row[7..9].to_int())
}

fn lost_from_pieces(runs: [model.Run], tick: Tick) -> List<Text> {
  var lost = List<Text>()
  for at, run in runs {
    times = run.times else continue
    next = runs[at + 1..].filter_map(other => other.times).first()
    overlaps = next is some(later) and not (times.end is some(end) and end <= later.begin)
    if overlaps {
      lost.push("the end of a word or syllable that overlaps the next")
    }

    shown = run.syllables.filter(((begin, end)) => model.in_hundredths(begin, end, tick) == times)
    if shown != run.syllables { lost.push("the times of syllables") }
    for (begin, end) in run.exact + shown {
      if is_rounded((begin, if overlaps { forever_ticks } else { end }), tick, 100) {
        lost.push("exact times, which are rounded to 1/100 of a second")
      }
    }
  }

  lost
}

// Without stamps, a player shows all of a row at once, until the sheet's next time.
fn rows_lost_from_sheet(sample: Sample, unit: Unit?, singer: Str? = none) -> List<Loss> {
  printed = model.sheet(sample, singer: singer).lines().filter_map(time_of)
  rows = model.rows(sample)
  var lost = List<Loss>()
  for row in rows {
    active = (row.begin(), row.end())
    if rows.count(other => other.line == row.line) > 1 {
      lost.push(("which voices share a line", row.line))
    }

    if row.words.any(word => not word.is_kept(singer)) {
      lost.push(("what others sing", row.line))
      continue
    }

    if row.stamped_runs(unit, sample.tick) is some(runs) {
      lost.append(lost_from_pieces(runs, sample.tick).map(what => (what, row.line)))
    } else if row.words.any(
      word => word.timekeepers().any(syllable => syllable.owner.active() != active)
    ) {
      lost.push(("the times of words and syllables", row.line))
    }

    if is_rounded(active, sample.tick, 100) {
      lost.push(("exact times, which are rounded to 1/100 of a second", row.line))
    }

    begin = rounded(row.begin(), sample.tick, 100) else panic("a row is active")
    end = rounded(row.end(), sample.tick, 100)
    is_stamped =
      row.text(unit, sample.tick).cut_last('<').1 is some(last) and time_of("<{last}") == end
    if printed.filter(time => time > begin).min() != end and not is_stamped {
      lost.push(("the end of a row that doesn't stop where the next begins", row.line))
    }
  }

  lost
}

fn markup_lost_from_sheet(placed: Placed) -> List<Loss> {
  piece = placed.piece
  var lost = List<Text>()
  if piece.kind is :div { lost.push("the grouping of lines into verses") }
  if piece.kind is :br { lost.push("breaks within a line") }
  if piece.kind is :set { lost.push("the element <set>") }
  if piece.group.has_style { lost.push("the attribute style") }
  if piece.ruby is not none { lost.push("the attribute tts:ruby") }
  if piece.gloss is some(gloss) { lost.push("the attribute {gloss.attribute}") }
  if piece.is_unsung and not piece.text.is_blank() { lost.push("translations and readings") }
  lost.map(what => (what, piece.line))
}

// A sheet has only the times that words get from their syllables.
fn times_lost_from_sheet(sample: Sample) -> List<Loss> {
  counted = model.words(sample)
    .flat_map(word => word.timekeepers())
    .filter(syllable => not syllable.is_loose)
    .map(syllable => syllable.owner)
  model.pieces(sample)
    .filter(
      placed => not placed.piece.is_unsung
        and outlasts(placed, placed.descendants().filter(inner => counted.has(inner)))
    )
    .map(spare_time)
}

fn lost_from_every_sheet(sample: Sample) -> List<Loss> {
  words_lost_from_sheet(sample)
    + times_lost_from_sheet(sample)
    + model.pieces(sample).flat_map(markup_lost_from_sheet)
}

test "a sheet lists just what the model says that it loses" (draw: Draw) {
  sample = draw.sample()
  song = sample.parse().song()
  always_lost = lost_from_every_sheet(sample)
  for unit in units {
    expect sheet_losses.find(song, unit).listed()
      == Set.of(always_lost + rows_lost_from_sheet(sample, unit)).keys().sorted()
  }
}

test "a singer's sheet lists just what the model says that it loses" (draw: Draw) {
  sample = draw.sample()
  song = sample.parse().song()
  always_lost = lost_from_every_sheet(sample)
  for singer in samples.singers {
    for unit in units {
      expect sheet_losses.find(song, unit, singer).listed()
        == Set.of(always_lost + rows_lost_from_sheet(sample, unit, singer)).keys().sorted()
    }
  }
}

// Ends each line that has an end of its own, and isn't a sequence, with a syllable and a span.
fn with_last_span(sample: Sample, span: Item) -> Parsed {
  var longer = sample
  for edit section in longer.sections {
    match edit section {
      :line(line) => end_line(edit line, span)
      :verse(verse) => for edit line in verse.paragraphs { end_line(edit line, span) }
    }
  }

  longer.parse()
}

fn end_line(edit line: Paragraph, span: Item) {
  if line.group.is_sequence or (line.group.end is none and line.group.dur is none) { return }
  line.items.append([:leaf(Group { dur: 1 }, :letter), span])
}

// A loss may quote its word.
fn without_commas(lost: Losses) -> Set<Loss> {
  Set.of(lost.listed().map(((what, line)) => (what.replace(",", ""), line)))
}

// This doesn't depend on the model.
test "a mark that adds no time to its word changes nothing that a sheet lists" (draw: Draw) {
  sample = draw.sample()
  group = each(Group {}, Group { label: :ben }, Group { is_sequence: true })
  marked = with_last_span(sample, :leaf(group, :comma)).song()
  unmarked = with_last_span(sample, :span(group, [])).song()
  for unit in units {
    expect without_commas(sheet_losses.find(marked, unit))
      == without_commas(sheet_losses.find(unmarked, unit))
  }
}

fn nodes(timed: Timed) -> List<Timed> { [timed] + timed.children.flat_map(child => nodes(child)) }

// Writes these times as `brief` does, once they're rounded to milliseconds.
fn exported(active: (Int, Int)?, tick: Tick) -> Text {
  (since, until) = active else return "never"
  times = [since, until].map(ticks => rounded(ticks, tick, 1000))
  if times[0] == times[1] { return "never" }
  times.map(time => time.map(count => ratio(u64(count), 1000).text()) else "").join("..")
}

// Returns what's lost by writing this piece's times in milliseconds.
fn lost_by_rounding(placed: Placed, tick: Tick) -> List<Loss> {
  var lost = List<Text>()
  if is_rounded(placed.active(), tick, 1000) {
    lost.push("exact times, which are rounded to 1/1000 of a second")
  }

  if placed.is_active() and exported(placed.active(), tick) == "never" {
    lost.push("a duration so short that it rounds to nothing")
  }

  lost.map(what => (what, placed.piece.line))
}

// Returns what the export, which reads back as `written`, doesn't have of this element or text.
fn lost_from_ttml(placed: Placed, tick: Tick, written: Timed) -> List<Loss> {
  piece = placed.piece
  if piece.kind is :set { return [("animations", piece.line)] }
  if not (piece.text.is_blank() or placed.is_loose) { return lost_by_rounding(placed, tick) }
  is_kept = has_element(written, piece.kind.name, exported(placed.active(), tick))
  if outlasts_texts(placed) and not is_kept { [spare_time(placed)] } else { [] }
}

// In a line of plain text, a loose mark has the line's times in any player.
fn has_untimed_mark(line: Timed) -> Bool {
  line.children.any(child => child.node.kind is :container(_))
    and nodes(line).any(timed => timed.node.kind is :loose_punctuation(_))
}

// Returns each character that isn't a space, with its times.
fn timed_characters(text: Str, times: Str) -> List<(Char, Text)> {
  text.chars.filter(char => char != ' ').map(char => (char, "{times}"))
}

fn has_text_with_no_end(timed: Timed) -> Bool {
  not timed.node.timing.has_end() and timed.children.any(child => child.node.kind is :text(_))
}

// An endless translation can't keep its line open, so what it holds has the times that are written.
fn is_endless_aside(timed: Timed) -> Bool {
  timed.node.is_aside and nodes(timed).any(has_text_with_no_end)
}

fn written_times(timed: Timed) -> Interval? {
  interval.between(try timed.node.timing.begin, timed.node.timing.end)
}

fn has_element(timed: Timed, name: Str, times: Str, is_in_endless_aside: Bool = false) -> Bool {
  :container(level) = timed.node.kind else return false
  is_as_written = is_in_endless_aside or is_endless_aside(timed)
  own = brief(if is_as_written { written_times(timed) } else { timed.active })
  (level.element == name and timed.node.timing.has_times() and own == times)
    or timed.children.any(child => has_element(child, name, times, is_as_written))
}

fn written_characters(timed: Timed, is_in_endless_aside: Bool = false) -> List<(Char, Text)> {
  is_as_written = is_in_endless_aside or is_endless_aside(timed)
  written = written_times(timed)
  timed.children.flat_map(child => match child.node.kind {
    :text(text) | :loose_punctuation(text) =>
      timed_characters(text, brief(if is_as_written { written } else { child.active }))
    else => written_characters(child, is_as_written)
  })
}

// An export with no times has none written, so every text is taken by when it's active.
fn characters(body: Timed) -> List<(Char, Text)> {
  nodes(body).flat_map(timed => match timed.node.kind {
    :text(text) | :loose_punctuation(text) => timed_characters(text, brief(timed.active))
    else => []
  })
}

test "normalized TTML keeps every text, sung or not, with its times rounded once" (draw: Draw) {
  sample = draw.sample()
  body = Parsed(normalize.write(sample.parse().song()).text).song().body
  var written = if model.is_exported_with_times(sample) {
    written_characters(body)
  } else {
    characters(body)
  }

  for placed in model.pieces(sample) {
    for (char, times) in timed_characters(
      placed.piece.text,
      exported(placed.active(), sample.tick),
    ) {
      next = written.remove(0)
      expect next.0 == char
      if not placed.is_loose { expect next.1 == times }
    }
  }

  expect written.is_empty()
}

test "normalized TTML lists whatever doesn't read back, and no loss that can't be" (draw: Draw) {
  sample = draw.sample()
  normalized = normalize.write(sample.parse().song())
  body = Parsed(normalized.text).song().body
  pieces = model.pieces(sample)

  var missing = pieces.flat_map(placed => lost_from_ttml(placed, sample.tick, body))

  // An export with no times lists the marks that would stay loose if it had them.
  var with_times = copy sample
  if not model.is_exported_with_times(sample) { with_times.group.begin = 0 }
  timed_export = Parsed(normalize.write(with_times.parse().song()).text).song()
  written_lines = nodes(timed_export.body).filter(timed => timed.node.kind is :container(:line))
  for at, line in model.lines(sample) {
    if has_untimed_mark(written_lines[at]) {
      missing.push(("the times of loose punctuation", line.line))
    }
  }

  // The export chooses which containers and marks get times, so it may list these too.
  var possible = pieces.flat_map(placed => lost_by_rounding(placed, sample.tick))
    + pieces.filter(outlasts_texts).map(spare_time)
  for syllable in model.words(sample).flat_map(word => word.syllables) {
    for (what, _) in lost_by_rounding(syllable.owner, sample.tick) {
      possible.push((what, syllable.line))
    }
  }

  listed = normalized.lost.listed()
  expect missing.filter(loss => not listed.has(loss)) == []
  expect listed.filter(loss => not missing.has(loss) and not possible.has(loss)) == []

  // A container whose times aren't listed as dropped has kept them, and so has rounded them.
  for placed in pieces.filter(
    placed => outlasts_texts(placed) and not listed.has(spare_time(placed))
  ) {
    expect lost_by_rounding(placed, sample.tick).filter(loss => not listed.has(loss)) == []
  }

  for kept in ["style=", "x-translation", "x-roman", "ruby=", "<br", "<div"] {
    expect normalized.text.count(kept) == sample.source().count(kept)
  }
}

// An attribute can go at each @, a text at each $, and an element at each $ or #. The sheet has all
// of this song, so no other loss can stand in for theirs.
const skeleton = "#<head@>$<metadata@>$<ttm:title@>Song$</ttm:title></metadata></head>"
  + "<body@>#<p@>$<span@>la$</span></p></body>"

// Returns the skeleton with one thing added, in each of the ways that it can be.
fn skeleton_with_extra() -> Text {
  at = each(List.filled_by(skeleton.size, i => i).filter(i => skeleton[i] is '@' | '$' | '#'))
  extra = match skeleton[at] {
    '@' => each(" extra='1'", " ttm:extra='1'")
    '$' => each(" extra", "<ttm:extra/>")
    else => "<ttm:extra/>"
  }

  ttml("{skeleton[..at]}{extra}{skeleton[at..]}".replace("@", "").replace("$", "").replace("#", ""))
}

test "wherever something is added to a song, each export has it or lists a loss" {
  song = Parsed(skeleton_with_extra()).song()
  expect sheet.write(song).contains("extra") == sheet_losses.find(song).listed().is_empty()
  expect normalize.write(song).text.contains("extra")
}

test "wherever a comment or an instruction is, each export lists just that" {
  plain = ttml(skeleton.replace("@", "").replace("$", "").replace("#", ""))
  at = each(
    List
      .filled_by(plain.size + 1, i => i)
      .filter(i => i == 0 or plain[i - 1] == '>' or plain.get(i) == '<')
  )
  remark = each("<!-- note -->", "<?editor note?>", "<?xml-stylesheet href='a'?>")
  song = Parsed("{plain[..at]}{remark}{plain[at..]}").song()
  expected: List<Loss> = [("XML comments and processing instructions", 1 + plain[..at].count("\n"))]
  expect sheet_losses.find(song).listed() == expected
  expect normalize.write(song).lost.listed() == expected
}
