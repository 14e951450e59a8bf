// Checks on generated songs that each export lists what it leaves out, and where.
import ./composer { Draw }
import ./helpers { Parsed, brief, ttml }
import ./loss_model { Loss, exported, lost_by_rounding, outlasts_texts, spare_time }
import ./model { Placed, rounded }
import ./normalize
import ./samples { Tick }
import ./sheet
import ./sheet_losses

// Unlike the report, this has every place.
pub fn all_listed(lost: Losses) -> List<Loss> {
  var listed = List<Loss>()
  for what, places in lost.places {
    for (line, _) in places { listed.push((what, line)) }
  }

  listed.sorted()
}

fn nodes(timed: Timed) -> List<Timed> { [timed] + timed.children.flat_map(child => nodes(child)) }

// Returns what the export, which reads back as `written`, doesn't have of this element or text.
fn lost_from_ttml(placed: Placed, tick: Tick, written: Timed) -> List<Loss> {
  piece = placed.piece
  if piece.kind is :set { return [("animations", piece.line)] }
  if not (piece.text.is_blank() or placed.is_loose) { return lost_by_rounding(placed, tick) }
  is_kept = has_element(written, piece.kind.name, exported(placed.active(), tick))
  if outlasts_texts(placed) and not is_kept { [spare_time(placed)] } else { [] }
}

// In a line of plain text, a loose mark has the line's times in any player.
fn has_untimed_mark(line: Timed) -> Bool {
  line.children.any(child => child.node.kind is :container(_))
    and nodes(line).any(timed => timed.node.kind is :loose_punctuation(_))
}

// Returns each character that isn't a space, with its times.
fn timed_characters(text: Str, times: Str) -> List<(Char, Text)> {
  text.chars.filter(char => char != ' ').map(char => (char, "{times}"))
}

fn has_text_with_no_end(timed: Timed) -> Bool {
  not timed.node.timing.has_end() and timed.children.any(child => child.node.kind is :text(_))
}

// An endless translation can't keep its line open, so what it holds has the times that are written.
fn is_endless_aside(timed: Timed) -> Bool {
  timed.node.is_aside and nodes(timed).any(has_text_with_no_end)
}

fn written_times(timed: Timed) -> Interval? {
  interval.between(try timed.node.timing.begin, timed.node.timing.end)
}

fn has_element(timed: Timed, name: Str, times: Str, is_in_endless_aside: Bool = false) -> Bool {
  :container(level) = timed.node.kind else return false
  is_as_written = is_in_endless_aside or is_endless_aside(timed)
  own = brief(if is_as_written { written_times(timed) } else { timed.active })
  (level.element == name and timed.node.timing.has_times() and own == times)
    or timed.children.any(child => has_element(child, name, times, is_as_written))
}

fn written_characters(timed: Timed, is_in_endless_aside: Bool = false) -> List<(Char, Text)> {
  is_as_written = is_in_endless_aside or is_endless_aside(timed)
  written = written_times(timed)
  timed.children.flat_map(child => match child.node.kind {
    :text(text) | :loose_punctuation(text) =>
      timed_characters(text, brief(if is_as_written { written } else { child.active }))
    else => written_characters(child, is_as_written)
  })
}

// An export with no times has none written, so every text is taken by when it's active.
fn characters(body: Timed) -> List<(Char, Text)> {
  nodes(body).flat_map(timed => match timed.node.kind {
    :text(text) | :loose_punctuation(text) => timed_characters(text, brief(timed.active))
    else => []
  })
}

test "normalized TTML keeps every text, sung or not, with its times rounded once" (draw: Draw) {
  sample = draw.sample()
  body = Parsed(normalize.write(sample.parse().song()).text).song().body
  var written = if model.is_exported_with_times(sample) {
    written_characters(body)
  } else {
    characters(body)
  }

  for placed in model.pieces(sample) {
    for (char, times) in timed_characters(
      placed.piece.text,
      exported(placed.active(), sample.tick),
    ) {
      next = written.remove(0)
      expect next.0 == char
      if not placed.is_loose { expect next.1 == times }
    }
  }

  expect written.is_empty()
}

test "normalized TTML lists whatever doesn't read back, and no loss that can't be" (draw: Draw) {
  sample = draw.sample()
  normalized = normalize.write(sample.parse().song())
  body = Parsed(normalized.text).song().body
  pieces = model.pieces(sample)

  var missing = pieces.flat_map(placed => lost_from_ttml(placed, sample.tick, body))

  // An export with no times lists the marks that would stay loose if it had them.
  var with_times = copy sample
  if not model.is_exported_with_times(sample) { with_times.group.begin = 0 }
  timed_export = Parsed(normalize.write(with_times.parse().song()).text).song()
  written_lines = nodes(timed_export.body).filter(timed => timed.node.kind is :container(:line))
  for at, line in model.lines(sample) {
    if has_untimed_mark(written_lines[at]) {
      missing.push(("the times of loose punctuation", line.line))
    }
  }

  // The export chooses which containers and marks get times, so it may list these too.
  var possible = pieces.flat_map(placed => lost_by_rounding(placed, sample.tick))
    + pieces.filter(outlasts_texts).map(spare_time)
  for syllable in model.words(sample).flat_map(word => word.syllables) {
    for (what, _) in lost_by_rounding(syllable.owner, sample.tick) {
      possible.push((what, syllable.line))
    }
  }

  listed = all_listed(normalized.lost)
  expect missing.filter(loss => not listed.has(loss)) == []
  expect listed.filter(loss => not missing.has(loss) and not possible.has(loss)) == []

  // A container whose times aren't listed as dropped has kept them, and so has rounded them.
  for placed in pieces.filter(
    placed => outlasts_texts(placed) and not listed.has(spare_time(placed))
  ) {
    expect lost_by_rounding(placed, sample.tick).filter(loss => not listed.has(loss)) == []
  }

  for kept in ["style=", "x-translation", "x-roman", "ruby=", "<br", "<div"] {
    expect normalized.text.count(kept) == sample.source().count(kept)
  }
}

// An attribute can go at each @, a text at each $, and an element at each $ or #. The sheet has all
// of this song, so no other loss can stand in for theirs.
const skeleton = "#<head@>$<metadata@>$<ttm:title@>Song$</ttm:title></metadata></head>"
  + "<body@>#<p@>$<span@>la$</span></p></body>"

// Returns the skeleton with one thing added, in each of the ways that it can be.
fn skeleton_with_extra() -> Text {
  at = each(List.filled_by(skeleton.size, i => i).filter(i => skeleton[i] is '@' | '$' | '#'))
  extra = match skeleton[at] {
    '@' => each(" extra='1'", " ttm:extra='1'")
    '$' => each(" extra", "<ttm:extra/>")
    else => "<ttm:extra/>"
  }

  ttml("{skeleton[..at]}{extra}{skeleton[at..]}".replace("@", "").replace("$", "").replace("#", ""))
}

test "wherever something is added to a song, each export has it or lists a loss" {
  song = Parsed(skeleton_with_extra()).song()
  expect sheet.write(song).contains("extra") == all_listed(sheet_losses.find(song)).is_empty()
  expect normalize.write(song).text.contains("extra")
}

test "wherever a comment or an instruction is, each export lists just that" {
  plain = ttml(skeleton.replace("@", "").replace("$", "").replace("#", ""))
  at = each(
    List
      .filled_by(plain.size + 1, i => i)
      .filter(i => i == 0 or plain[i - 1] == '>' or plain.get(i) == '<')
  )
  remark = each("<!-- note -->", "<?editor note?>", "<?xml-stylesheet href='a'?>")
  song = Parsed("{plain[..at]}{remark}{plain[at..]}").song()
  expected: List<Loss> = [("XML comments and processing instructions", 1 + plain[..at].count("\n"))]
  expect all_listed(sheet_losses.find(song)) == expected
  expect all_listed(normalize.write(song).lost) == expected
}
