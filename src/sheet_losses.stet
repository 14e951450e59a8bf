// Works out what a song has that its sheet doesn't. The list has each kind of loss in the order in
// which it's first recorded.
import scan { Position }
import ./document { Document, background_role, ttm }
import ./interval { ends_before }
import ./losses { Losses }
import ./lyrics { Line }
import ./metadata
import ./parts { Part }
import ./seconds { Seconds, hundredths }
import ./sheet { Row }
import ./song { Song }
import ./stamps { Piece, Unit }
import ./timing { Timed }
import ./words { Word }
import ./xml { Attribute, Element }

pub fn find(song: Song, unit: Unit? = none, singer: Str? = none) -> Losses {
  // The words that aren't on the sheet are all listed.
  claim every line in song.lines { lists_inactive(result, line.words) }
  claim if singer is some(id) { lists_others(result, song.parts, id) }

  var lost = Losses()
  for line in song.lines { record_line(line, edit lost) }
  prove every line in song.lines { lists_inactive(lost, line.words) }

  // This goes by the parts, so that what's left out is listed in the full sheet's order too.
  var written = List<Row>()
  for at, part in song.parts {
    invariant if singer is some(id) { lists_others(lost, song.parts[..at], id) }

    if part.is_for(singer) {
      row = Row(part, unit)
      record_written(part, row.pieces, edit lost)
      written.push(row)
    } else {
      record_left_out(part, edit lost)
    }
  }

  record_ends(sheet.with_blank_rows(written), edit lost)
  record_markup(
    song.body,
    Set.of(song.lines.flat_map(line => line.wholly_uncounted_places())),
    edit lost,
  )
  record_head(song.document, edit lost)
  lost.add_remarks(song.document.remarks)
  lost
}

spec fn lists_inactive(lost: Losses, words: [Word]) -> Bool {
  every word in words {
    word.active is not none or any what: Text {
      what.ends_with("which is never active") and lost.lists(what, word.syllables[0].position)
    }
  }
}

spec fn lists_others(lost: Losses, parts: [Part], singer: Str) -> Bool {
  every part in parts {
    part.voice.singers.has(singer) or lost.lists("what others sing", part.position)
  }
}

fn record_line(line: Line, edit lost: Losses) {
  claim lists_inactive(lost, line.words) and lost.includes(old lost)

  var voices = Set<document.Voice>()
  for word in line.words {
    if word.active is none {
      lost.add("the word \"{word.text()}\", which is never active", word.position())
    } else {
      voices.add(word.voice)
    }
  }

  if voices.size > 1 { lost.add("which voices share a line", line.position) }
}

fn record_written(part: Part, pieces: List<Piece>?, edit lost: Losses) {
  claim lost.includes(old lost)

  if pieces is some(stamped) { record_pieces(stamped, part.position, edit lost) }
  for word in part.words {
    if pieces is none and not word.is_timed_only_as(part.active) {
      lost.add("the times of words and syllables", part.position)
    }

    record_singers(word, edit lost)
  }

  lost.add_rounding(part.active, hundredths, part.position)
}

fn record_left_out(part: Part, edit lost: Losses) {
  claim lost.lists("what others sing", part.position) and lost.includes(old lost)

  lost.add("what others sing", part.position)
  for word in part.words { record_singers(word, edit lost) }
}

fn record_singers(word: Word, edit lost: Losses) {
  if word.is_shared() {
    lost.add("who sings which syllable of \"{word.text()}\"", word.position())
  }
}

fn record_pieces(pieces: [Piece], position: Position, edit lost: Losses) {
  claim lost.includes(old lost)

  for index, piece in pieces {
    overlaps_next = pieces.get(index + 1) is some(next) and ends_before(next.begin, piece.end)
    if overlaps_next {
      lost.add("the end of a word or syllable that overlaps the next", position)
    }

    for active in piece.held {
      if not piece.has_times_of(active) {
        lost.add("the times of syllables", position)
      } else if overlaps_next {
        lost.add_rounded_time(active.begin, hundredths, position)
      } else {
        // If its end has no stamp, the next piece's begin stands for it.
        lost.add_rounding(active, hundredths, position)
      }
    }
  }
}

// On a sheet, a row lasts until the next later one begins, unless its last stamp gives its end.
fn record_ends(rows: [Row], edit lost: Losses) {
  claim lost.includes(old lost)

  var implied_end: Seconds? = none
  for index, row in reverse rows {
    if rows.get(index + 1) is some(next) and next.time != row.time { implied_end = next.time }
    part = row.part else continue
    end = part.active.end.map(stamps.rounded)
    is_stamped = end is not none and row.pieces?.last()?.end == end
    if end != implied_end and not is_stamped {
      lost.add("the end of a row that doesn't stop where the next begins", part.position)
    }
  }
}

fn record_markup(timed: Timed, uncounted: Set<Position>, edit lost: Losses) {
  claim lost.includes(old lost)

  node = timed.node
  match node.kind {
    :container(:verse) => lost.add("the grouping of lines into verses", node.position)
    :text(_) if node.voice.layer is :unsung => lost.add("translations and readings", node.position)
    :line_break => lost.add("breaks within a line", node.position)
    :other(element) => lost.add("the element <{element.tag.name}>", node.position)
    :container(_) | :text(_) | :loose_punctuation(_) | :space(_) | :layout(_) => {}
  }

  // A translation is lost whole, so its times aren't listed too.
  if node.voice.layer is not :unsung { lost.add_container_times(timed, skipped: uncounted) }
  for attribute in node.attributes {
    if not is_in_caption(attribute) { lost.add("the attribute {attribute.name}", node.position) }
  }

  for child in timed.children { record_markup(child, uncounted, edit lost) }
}

fn is_in_caption(attribute: Attribute) -> Bool {
  attribute.name.matches(ttm, "agent")
    or (attribute.name.matches(ttm, "role") and attribute.value == background_role)
}

fn record_head(source: Document, edit lost: Losses) {
  claim lost.includes(old lost)

  for attribute in source.root.attributes {
    if not document.is_time_setting(attribute.name) {
      lost.add("the attribute {attribute.name}", source.root.position)
    }
  }

  for section in source.preamble { record_wrappers(section, edit lost) }

  var has_title = false
  for item in metadata.items(source) {
    tag = item.tag
    if tag.name.matches(ttm, "title") and not has_title {
      has_title = true
      record_attributes(item, edit lost)
      for inner in item.elements() {
        lost.add("the element <{inner.tag.name}>", inner.tag.position)
      }
    } else if tag.name.matches(ttm, "agent") {
      lost.add("the list of singers, apart from the names on the rows", tag.position)
    } else {
      lost.add("the element <{tag.name}>", tag.position)
    }
  }
}

// The head and its <metadata> may have attributes and text, as well as their items.
fn record_wrappers(element: Element, edit lost: Losses) {
  claim lost.includes(old lost)

  if not metadata.is_wrapper(element) { return }
  record_attributes(element, edit lost)
  if not element.own_text().is_blank() {
    lost.add("the text in <{element.tag.name}>", element.tag.position)
  }

  for inner in element.elements() { record_wrappers(inner, edit lost) }
}

fn record_attributes(element: Element, edit lost: Losses) {
  for attribute in element.tag.attributes {
    lost.add("the attribute {attribute.name}", element.tag.position)
  }
}
