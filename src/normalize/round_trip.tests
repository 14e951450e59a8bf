// Normalizes generated songs, reads each export back, and compares it with its source.
import /src/composer { Draw }
import /src/document { Node }
import /src/helpers { Parsed, brief }
import /src/interval { Interval }
import /src/loss_model { Loss, exported, lost_by_rounding, outlasts_texts, spare_time }
import /src/losses { all_listed }
import /src/mistakes
import /src/model { Placed }
import /src/normalize
import /src/samples { Sample, Tick }
import /src/song { Song }
import /src/timing { Timed }
import /src/word_table

fn read_back(song: Song) -> Parsed { Parsed(normalize.write(song).text) }

fn summary(song: Song) -> List<List<Text>> {
  song.lines.map(line => line.words.map(word => {
    var described = List<Text>()
    for syllable in word.syllables {
      // Two loose commas become one text when the empty span between them is dropped.
      pieces: List<Text> = if syllable.kind is :loose_mark {
        syllable.text.chars.map(mark => "{mark}")
      } else {
        [syllable.text]
      }

      for piece in pieces {
        described.push("{piece} {brief(syllable.active)} {syllable.voice}")
      }
    }

    described.join("|")
  }))
}

test "normalized TTML has the same syllables, whichever way its times are read" (draw: Draw) {
  sample = Sample { ..draw.sample(), tick: :second }  // Then nothing is rounded.
  song = sample.parse().song()
  normalized = read_back(song).document
  expect summary(Song(normalized)) == summary(song)
  expect summary(Song(normalized, :absolute)) == summary(song)
}

// Returns the table of words without their states, since normalizing leaves nothing to cut off.
fn stateless_words(song: Song) -> Text {
  word_table.write(song.lines, is_exact: false).replace("cut", "whole")
}

// A timed mark that's never active is written with no duration, so it stops adding its singers.
fn words_to_read_back(song: Song) -> Text {
  var rows: List<Text> = stateless_words(song).lines().map(row => "{row}\n")
  for at, word in song.lines.flat_map(line => line.words) {
    if not word.is_sung() { continue }
    left = word.counted().filter(syllable => syllable.kind is :sung or syllable.active is not none)
    names = samples.singers.filter(name => left.any(syllable => syllable.voice.singers.has(name)))
    var cells: List<Text> = rows[at + 1].split('\t').map(cell => "{cell}")
    cells[3] = if names.is_empty() { "-" } else { names.join(" ") }
    rows[at + 1] = cells.join("\t")
  }

  rows.join("")
}

test "normalized TTML has the same words, and no more mistakes" (draw: Draw) {
  // A shorter tick can round a word away. Another test checks that it's listed then.
  var sample = draw.sample()
  if sample.tick is :quarter_millisecond { sample.tick = :quarter_hundredth }
  song = sample.parse().song()
  normalized = read_back(song).song()
  expect stateless_words(normalized) == words_to_read_back(song)

  // An export that has any times gives them to every line, so that any of them can overlap.
  instant = if model.is_exported_with_times(sample) { "<span dur='0t'/>" } else { "" }
  timed = Parsed(sample.source().replace("</p>", "{instant}</p>"), sample.chosen).song()
  expect mistakes.find(normalized).size <= mistakes.find(timed).size
}

test "any song with no times and no sequence is normalized without times" (draw: Draw) {
  var source = draw.sample().source()
  for name in ["begin", "end", "dur", "timeContainer"] {
    source = source.replace(" {name}=", " old-{name}=")
  }

  song = Parsed(source).song()
  written = normalize.write(song).text
  expect not [" begin=", " end=", " dur="].any(name => written.contains(name))

  normalized = Parsed(written).song()
  expect summary(normalized) == summary(song)
  expect stateless_words(normalized) == stateless_words(song)
  expect mistakes.find(normalized).map(mistake => mistake.message)
    == mistakes.find(song).map(mistake => mistake.message)
}

fn nodes(timed: Timed) -> List<Timed> { [timed] + timed.children.flat_map(child => nodes(child)) }

// Returns each character that isn't a space, with its times.
fn timed_characters(text: Str, times: Str) -> List<(Char, Text)> {
  text.chars.filter(char => char != ' ').map(char => (char, "{times}"))
}

fn has_text_with_no_end(timed: Timed) -> Bool {
  not timed.node.timing.has_end() and timed.children.any(child => child.node.kind is :text(_))
}

// Unsung text with no end can't keep its line open, so the line may read back cutting it short. All
// that's in such a span is taken by the times that are written on it.
fn has_open_unsung_text(timed: Timed) -> Bool {
  timed.node.extra == :unsung_text and nodes(timed).any(has_text_with_no_end)
}

fn written_times(timed: Timed) -> Interval? {
  interval.between(try timed.node.timing.begin, timed.node.timing.end)
}

fn written_characters(timed: Timed, is_outer_as_written: Bool = false) -> List<(Char, Text)> {
  is_as_written = is_outer_as_written or has_open_unsung_text(timed)
  written = written_times(timed)
  timed.children.flat_map(child => match child.node.kind {
    :text(text) | :loose_punctuation(text) =>
      timed_characters(text, brief(if is_as_written { written } else { child.active }))
    else => written_characters(child, is_as_written)
  })
}

// An export with no times has none written, so every text is taken by when it's active.
fn characters(body: Timed) -> List<(Char, Text)> {
  nodes(body).flat_map(timed => match timed.node.kind {
    :text(text) | :loose_punctuation(text) => timed_characters(text, brief(timed.active))
    else => []
  })
}

test "normalized TTML keeps every text, sung or not, with its times rounded once" (draw: Draw) {
  sample = draw.sample()
  body = Parsed(normalize.write(sample.parse().song()).text).song().body
  var written = if model.is_exported_with_times(sample) {
    written_characters(body)
  } else {
    characters(body)
  }

  for placed in model.pieces(sample) {
    for (char, times) in timed_characters(
      placed.piece.text,
      exported(placed.active(), sample.tick),
    ) {
      next = written.remove(0)
      expect next.0 == char
      if not placed.is_loose { expect next.1 == times }
    }
  }

  expect written.is_empty()
}

fn has_element(timed: Timed, name: Str, times: Str, is_outer_as_written: Bool = false) -> Bool {
  :container(level) = timed.node.kind else return false
  is_as_written = is_outer_as_written or has_open_unsung_text(timed)
  own = brief(if is_as_written { written_times(timed) } else { timed.active })
  (level.element == name and timed.node.timing.has_times() and own == times)
    or timed.children.any(child => has_element(child, name, times, is_as_written))
}

// Returns what the export, which reads back as `written`, doesn't have of this element or text.
fn lost_from_ttml(placed: Placed, tick: Tick, written: Timed) -> List<Loss> {
  piece = placed.piece
  if piece.kind is :set { return [("animations", piece.line)] }
  if not (piece.text.is_blank() or placed.is_loose) { return lost_by_rounding(placed, tick) }
  is_kept = has_element(written, piece.kind.name, exported(placed.active(), tick))
  if outlasts_texts(placed) and not is_kept { [spare_time(placed)] } else { [] }
}

// In a line of plain text, a loose mark has the line's times in any player.
fn has_mark_left_loose(line: Timed) -> Bool {
  line.children.any(child => child.node.kind is :container(_))
    and nodes(line).any(timed => timed.node.kind is :loose_punctuation(_))
}

test "normalized TTML lists whatever doesn't read back, and no loss that can't be" (draw: Draw) {
  sample = draw.sample()
  normalized = normalize.write(sample.parse().song())
  body = Parsed(normalized.text).song().body
  pieces = model.pieces(sample)

  var missing = pieces.flat_map(placed => lost_from_ttml(placed, sample.tick, body))

  // An export with no times lists the marks that would stay loose if it had them.
  var with_times = copy sample
  if not model.is_exported_with_times(sample) { with_times.group.begin = 0 }
  timed_export = read_back(with_times.parse().song()).song()
  written_lines = nodes(timed_export.body).filter(timed => timed.node.kind is :container(:line))
  for at, line in model.lines(sample) {
    if has_mark_left_loose(written_lines[at]) {
      missing.push(("the times of loose punctuation", line.line))
    }
  }

  // The export chooses which containers and marks get times, so it may list these too.
  var possible = pieces.flat_map(placed => lost_by_rounding(placed, sample.tick))
    + pieces.filter(outlasts_texts).map(spare_time)
  for syllable in model.words(sample).flat_map(word => word.syllables) {
    for (what, _) in lost_by_rounding(syllable.owner, sample.tick) {
      possible.push((what, syllable.line))
    }
  }

  listed = all_listed(normalized.lost)
  expect missing.filter(loss => not listed.has(loss)) == []
  expect listed.filter(loss => not missing.has(loss) and not possible.has(loss)) == []

  // A container whose times aren't listed as dropped has kept them, and so has rounded them.
  for placed in pieces.filter(
    placed => outlasts_texts(placed) and not listed.has(spare_time(placed))
  ) {
    expect lost_by_rounding(placed, sample.tick).filter(loss => not listed.has(loss)) == []
  }

  for kept in ["style=", "x-translation", "x-roman", "ruby=", "<br", "<div"] {
    expect normalized.text.count(kept) == sample.source().count(kept)
  }
}

// Returns the letters in a node, with brackets around each element that has metadata.
fn described(node: Node) -> Text {
  if node.kind is :text(text) { return "x".repeat(text.count("x")) }
  inner = node.children.map(child => described(child)).join("")
  count = node.children.count(child => child.kind is :other(other) and other.own_text() == "note")
  "(".repeat(count) + inner + ")".repeat(count)
}

test "metadata describes the same text once it's normalized" (draw: Draw) {
  sample = draw.sample()
  source = sample.source().replace("</span>", "<ttm:desc>note</ttm:desc></span>")
  song = Parsed(source, sample.chosen).song()
  expect described(read_back(song).document.body) == described(song.document.body)
}
