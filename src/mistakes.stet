// Finds a song's timing mistakes.
import scan { Position }
import ./document { Voice }
import ./interval { Interval, ends_before, hull, intersection }
import ./lyrics { Line, Syllable }
import ./song { Song }
import ./timing { Fault, Site }
import ./xml

const quoted_bytes = 60

pub data Mistake { position: Position, message: Text }

// Returns the mistakes in the order of the source.
pub fn find(song: Song) -> List<Mistake> {
  var mistakes = List<Mistake>()
  for line in song.lines {
    for word in line.words {
      context = if word.syllables.size > 1 { " in \"{abridged(word.text())}\"" } else { "" }
      for syllable in lyrics.sounded(word.syllables) {
        if syllable.is_loose { continue }
        fault = syllable.fault else continue
        message = "\"{syllable.text}\"{context} {describe_fault(syllable, fault)}"
        mistakes.push(Mistake { position: syllable.position, message })
      }
    }
  }

  for clash in clashes(turns_of(song.lines)) { mistakes.push(describe_clash(clash)) }
  mistakes.sort_by(mistake => (mistake.position.line, mistake.position.column))
  mistakes
}

// In a script that has no spaces, a word is a whole line.
fn abridged(word: Str) -> Text {
  if word.size <= quoted_bytes { word } else { "{word.first_bytes(quoted_bytes)}…" }
}

fn describe_fault(syllable: Syllable, fault: Fault) -> Text {
  culprit = describe_site(fault.site)
  match fault.cause {
    :has_no_duration => "is never active: {culprit} has no duration"
    :never_starts => "is never active: {culprit} follows something that never ends"
    :cuts_off => {
      wanted = syllable.wanted else panic("what's cut off had some time to lose")
      outcome = if syllable.active is some(active) { "active {active}" } else { "never active" }
      "is cut off by {culprit}: timed {wanted}, but {outcome}"
    }
  }
}

fn describe_site(site: Site) -> Text {
  level = site.level else return "its text"
  "the {level.name} at {xml.place(site.position)}"
}

// When one voice is singing the line at `position`, from its first word to its last. Unlike a row
// of the sheet, it leaves out the words that are just loose punctuation.
data Turn { position: Position, voice: Voice, active: Interval }

// Returns the turns in the order in which they begin, and then in that of the source.
fn turns_of(lines: [Line]) -> List<Turn> {
  var turns = lines.flat_map(turns_in)
  turns.sort_with((a, b) => a.active.begin.is_before(b.active.begin))
  turns
}

fn turns_in(line: Line) -> List<Turn> {
  var by_voice = Map<Voice, Interval>()
  for word in line.words {
    if word.is_loose() { continue }
    covered = hull(by_voice.get(word.voice), word.active) else continue
    by_voice[word.voice] = covered
  }

  by_voice.map((voice, active) => Turn { position: line.position, voice, active })
}

// Two lines that the same singers would have to sing at once.
data Clash { earlier: Turn, later: Turn }

// `turns` are in the order in which they begin. Each is compared with the one before it, in the
// same voice, that lasts the longest.
fn clashes(turns: [Turn]) -> List<Clash> {
  // Lines from different singers are never reported, and nor are lines that may be.
  claim every clash in result { has_same_singers(clash) }

  var found = List<Clash>(), longest = Map<Voice, Size>()
  for index, later in turns {
    invariant every voice, at in longest { at < turns.size and turns[at].voice == voice }

    if later.voice.singers.is_empty() or later.voice.layer is not :lead { continue }
    if longest.get(later.voice) is some(at) {
      earlier = turns[at]
      if intersection(earlier.active, later.active) is not none {
        found.push(Clash { earlier, later })
      }

      if not ends_before(earlier.active.end, later.active.end) { continue }
    }

    longest[later.voice] = index
  }

  found
}

spec fn has_same_singers(clash: Clash) -> Bool {
  clash.earlier.voice.singers == clash.later.voice.singers
    and not clash.later.voice.singers.is_empty()
}

fn describe_clash(clash: Clash) -> Mistake {
  shared = intersection(clash.earlier.active, clash.later.active) else panic("a clash overlaps")
  Mistake {
    position: clash.later.position,
    message: "this line overlaps the line at {xml.place(clash.earlier.position)} {shared},"
      + " and both are sung by {clash.later.voice.singers.join(" & ")}",
  }
}
