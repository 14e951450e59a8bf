// Finds a song's timing mistakes.
import scan { Position }
import ./lyrics { Line, Syllable }
import ./overlaps { Clash }
import ./song { Song }
import ./timing { Fault, Site }
import ./xml

const quoted_bytes = 60

pub data Mistake { position: Position, message: Text }

// Returns the mistakes in the order of the source.
pub fn find(song: Song) -> List<Mistake> {
  var mistakes = List<Mistake>()
  for line in song.lines {
    for word in line.words {
      context = if word.syllables.size > 1 { " in \"{abridged(word.text())}\"" } else { "" }
      for syllable in lyrics.sounded(word.syllables) {
        if syllable.is_loose { continue }
        fault = syllable.fault else continue
        message = "\"{syllable.text}\"{context} {describe_fault(syllable, fault)}"
        mistakes.push(Mistake { position: syllable.position, message })
      }
    }
  }

  for clash in overlaps.find(song.lines) { mistakes.push(describe_clash(clash, song.lines)) }
  mistakes.sort_by(mistake => (mistake.position.line, mistake.position.column))
  mistakes
}

// In a script that has no spaces, a word is a whole line.
fn abridged(word: Str) -> Text {
  if word.size <= quoted_bytes { word } else { "{word.first_bytes(quoted_bytes)}…" }
}

fn describe_fault(syllable: Syllable, fault: Fault) -> Text {
  culprit = describe_site(fault.site)
  match fault.cause {
    :has_no_duration => "is never active: {culprit} has no duration"
    :never_starts => "is never active: {culprit} follows something that never ends"
    :cuts_off => {
      wanted = syllable.wanted else panic("what's cut off had some time to lose")
      outcome = if syllable.active is some(active) { "active {active}" } else { "never active" }
      "is cut off by {culprit}: timed {wanted}, but {outcome}"
    }
  }
}

fn describe_site(site: Site) -> Text {
  level = site.level else return "its text"
  "the {level.name} at {xml.place(site.position)}"
}

fn describe_clash(clash: Clash, lines: [Line]) -> Mistake {
  Mistake {
    position: lines[clash.later].position,
    message: "this line overlaps the line at {xml.place(lines[clash.earlier].position)}"
      + " {clash.shared}, and both are sung by {clash.voice.singers.join(" & ")}",
  }
}
