// Finds a song's timing mistakes.
import scan { Position }
import ./lyrics { Line }
import ./overlaps { Clash }
import ./song { Song }
import ./syllables { Syllable }
import ./timing { Site, is_whole }
import ./words { Word }
import ./xml

const quoted_bytes = 60

pub data Mistake { position: Position, message: Text }

// Returns the mistakes in the order of the source.
pub fn find(song: Song) -> List<Mistake> {
  // There's a report at each untimed line, each syllable that's cut off and each overlap, and
  // there's no other.
  claim if not song.has_no_times() and overlaps.find(song.lines) returns clashes {
    is_permutation(
      places_of(result),
      untimed_places(song.lines)
        + song.lines.flat_map(cut_places_in)
        + clash_places(clashes, song.lines),
    )
  }

  // A song with no times has a first report at its body, and none for its lines or for overlaps.
  claim if song.has_no_times() {
    result.first()?.position == song.document.body.position
      and is_permutation(places_of(result[1..]), song.lines.flat_map(cut_places_in))
  }

  // A song that has an untimed line never passes.
  claim if any line in song.lines { line.is_untimed } { not result.is_empty() }

  cuts = cuts_in_lines(song.lines)
  if not song.has_no_times() {
    return in_order(untimed_lines(song.lines) + cuts + overlapping_lines(song.lines))
  }

  var mistakes = in_order(cuts)
  mistakes.insert(0, Mistake {
    position: song.document.body.position,
    message: "the song has no times",
  })

  mistakes
}

fn in_order(take mistakes: List<Mistake>) -> List<Mistake> {
  claim is_permutation(places_of(result), places_of(old mistakes))

  mistakes.sort_by(mistake => (mistake.position.line, mistake.position.column))
  mistakes
}

fn untimed_lines(lines: [Line]) -> List<Mistake> {
  claim places_of(result) == untimed_places(lines)

  lines.filter_map(line => if line.is_untimed {
    Mistake { position: line.position, message: "this line has no times" }
  } else {
    none
  })
}

fn cuts_in_lines(lines: [Line]) -> List<Mistake> {
  claim places_of(result) == lines.flat_map(cut_places_in)

  lines.flat_map(cuts_in_line)
}

fn overlapping_lines(lines: [Line]) -> List<Mistake> {
  claim if overlaps.find(lines) returns clashes {
    places_of(result) == clash_places(clashes, lines)
  }

  overlaps.find(lines).map(clash => describe_clash(clash, lines))
}

spec fn places_of(mistakes: [Mistake]) -> [Position] { mistakes.map(mistake => mistake.position) }

spec fn untimed_places(lines: [Line]) -> [Position] {
  lines.filter(line => line.is_untimed).map(line => line.position)
}

spec fn clash_places(clashes: [Clash], lines: [Line]) -> [Position] {
  clashes.filter_map(clash => lines.get(clash.later)?.position)
}

spec fn cut_places_in(line: Line) -> [Position] { line.words.flat_map(cut_places) }

spec fn cut_places(word: Word) -> [Position] {
  words.counted_in(word)
    .filter(syllable => not is_whole(syllable.wanted, syllable.active))
    .map(syllable => syllable.position)
}

fn cuts_in_line(line: Line) -> List<Mistake> {
  claim places_of(result) == cut_places_in(line)

  line.words.flat_map(cuts_in)
}

fn cuts_in(word: Word) -> List<Mistake> {
  claim places_of(result) == cut_places(word)

  // A word that's cut off is reported, even if only a timed mark in it is cut.
  claim every syllable in word.syllables {
    if syllable.kind is :sung | :timed_mark and syllable.active != syllable.wanted {
      places_of(result).has(syllable.position)
    }
  }

  context = if word.syllables.size > 1 { " in \"{abridged(word.text())}\"" } else { "" }
  var cut = word.counted()
  cut.retain(syllable => syllable.fault is not none)
  cut.map(syllable => Mistake {
    position: syllable.position,
    message: "\"{syllable.text}\"{context} {describe_fault(syllable)}",
  })
}

// In a script that has no spaces, a word is a whole line.
fn abridged(word: Str) -> Text {
  if word.size <= quoted_bytes { word } else { "{word.first_bytes(quoted_bytes)}…" }
}

fn describe_fault(syllable: Syllable) -> Text {
  fault = syllable.fault else panic("only a syllable with a fault is reported")
  culprit = describe_site(fault.site)
  match fault.cause {
    :has_no_duration => "is never active: {culprit} has no duration"
    :never_starts => "is never active: {culprit} follows something that never ends"
    :cuts_off => {
      wanted = syllable.wanted else panic("what's cut off had some time to lose")
      outcome = if syllable.active is some(active) { "active {active}" } else { "never active" }
      "is cut off by {culprit}: timed {wanted}, but {outcome}"
    }
  }
}

fn describe_site(site: Site) -> Text {
  level = site.level else return "its text"
  "the {level.name} at {xml.place(site.position)}"
}

fn describe_clash(clash: Clash, lines: [Line]) -> Mistake {
  Mistake {
    position: lines[clash.later].position,
    message: "this line overlaps the line at {xml.place(lines[clash.earlier].position)}"
      + " {clash.shared}, and both are sung by {clash.voice.singers.join(" & ")}",
  }
}
