// Finds a song's timing mistakes.
import scan { Position }
import ./lyrics { Line, Syllable, Word }
import ./overlaps { Clash }
import ./song { Song }
import ./timing { Site, is_whole }
import ./xml

const quoted_bytes = 60

pub data Mistake { position: Position, message: Text }

// Returns the mistakes in the order of the source.
pub fn find(song: Song) -> List<Mistake> {
  // There's a report at each syllable that's cut off and at each overlap, and there's no other.
  claim if not is_untimed(song) and overlaps.find(song.lines) returns clashes {
    is_permutation(
      places_of(result),
      song.lines.flat_map(cut_places_in) + clash_places(clashes, song.lines),
    )
  }

  // A song with no times has a first report at its body, and none for overlaps.
  claim if is_untimed(song) {
    result.first()?.position == song.document.body.position
      and is_permutation(places_of(result[1..]), song.lines.flat_map(cut_places_in))
  }

  if not is_untimed(song) {
    return cuts_and_clashes(song.lines, overlaps.find(song.lines))
  }

  var mistakes = cuts_and_clashes(song.lines, [])
  mistakes.insert(0, Mistake {
    position: song.document.body.position,
    message: "the song has no times",
  })

  mistakes
}

// The body's own times don't count, since they only give the song's length.
fn is_untimed(song: Song) -> Bool {
  not song.document.body.children.any(child => child.holds_times())
    and song.lines.any(line => not line.words.is_empty())
}

fn cuts_and_clashes(lines: [Line], clashes: [Clash]) -> List<Mistake> {
  claim is_permutation(
    places_of(result),
    lines.flat_map(cut_places_in) + clash_places(clashes, lines),
  )

  cuts = lines.flat_map(cuts_in_line)
  overlapping = clashes.map(clash => describe_clash(clash, lines))
  prove places_of(cuts) == lines.flat_map(cut_places_in)
  prove places_of(overlapping) == clash_places(clashes, lines)
  var mistakes = cuts + overlapping
  mistakes.sort_by(mistake => (mistake.position.line, mistake.position.column))
  mistakes
}

spec fn places_of(mistakes: [Mistake]) -> [Position] { mistakes.map(mistake => mistake.position) }

spec fn clash_places(clashes: [Clash], lines: [Line]) -> [Position] {
  clashes.filter_map(clash => lines.get(clash.later)?.position)
}

spec fn cut_places_in(line: Line) -> [Position] { line.words.flat_map(cut_places) }

spec fn cut_places(word: Word) -> [Position] {
  lyrics.performed_in(word)
    .filter(syllable => not is_whole(syllable.wanted, syllable.active))
    .map(syllable => syllable.position)
}

fn cuts_in_line(line: Line) -> List<Mistake> {
  claim places_of(result) == cut_places_in(line)

  line.words.flat_map(cuts_in)
}

fn cuts_in(word: Word) -> List<Mistake> {
  claim places_of(result) == cut_places(word)

  // A word that's cut off is reported, even if only a timed mark in it is cut.
  claim every syllable in word.syllables {
    if (syllable.is_sung or syllable.is_timed_mark) and syllable.active != syllable.wanted {
      places_of(result).has(syllable.position)
    }
  }

  context = if word.syllables.size > 1 { " in \"{abridged(word.text())}\"" } else { "" }
  var cut = word.performed()
  cut.retain(syllable => syllable.fault is not none)
  cut.map(syllable => Mistake {
    position: syllable.position,
    message: "\"{syllable.text}\"{context} {describe_fault(syllable)}",
  })
}

// In a script that has no spaces, a word is a whole line.
fn abridged(word: Str) -> Text {
  if word.size <= quoted_bytes { word } else { "{word.first_bytes(quoted_bytes)}…" }
}

fn describe_fault(syllable: Syllable) -> Text {
  fault = syllable.fault else panic("only a syllable with a fault is reported")
  culprit = describe_site(fault.site)
  match fault.cause {
    :has_no_duration => "is never active: {culprit} has no duration"
    :never_starts => "is never active: {culprit} follows something that never ends"
    :cuts_off => {
      wanted = syllable.wanted else panic("what's cut off had some time to lose")
      outcome = if syllable.active is some(active) { "active {active}" } else { "never active" }
      "is cut off by {culprit}: timed {wanted}, but {outcome}"
    }
  }
}

fn describe_site(site: Site) -> Text {
  level = site.level else return "its text"
  "the {level.name} at {xml.place(site.position)}"
}

fn describe_clash(clash: Clash, lines: [Line]) -> Mistake {
  Mistake {
    position: lines[clash.later].position,
    message: "this line overlaps the line at {xml.place(lines[clash.earlier].position)}"
      + " {clash.shared}, and both are sung by {clash.voice.singers.join(" & ")}",
  }
}
