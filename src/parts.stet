// Splits lines by who sings them.
import scan { Position }
import ./document { Voice }
import ./interval { Interval, hull }
import ./lyrics { Line, Word }

// What one voice sings of the line at `position`. It's active from its first word to its last.
pub type Part {
  pub readonly position: Position,
  pub readonly voice: Voice,
  pub readonly words: List<Word>,
  pub readonly active: Interval,
}
  // Singers and background vocals are kept apart.
  claim every word in @words { word.voice == @voice }

// Returns the parts in the order in which they begin, without the words that are never active.
pub fn split(lines: [Line]) -> List<Part> {
  var parts = lines.flat_map(split_line)
  parts.sort_with((a, b) => a.active.begin.is_before(b.active.begin))
  parts
}

fn split_line(line: Line) -> List<Part> {
  var by_voice = Map<Voice, Part>()
  for word in line.words {
    invariant every key, part in by_voice { part.voice == key }

    active = word.active else continue
    edit part = by_voice.get_or_insert_by(word.voice, () => Part {
      position: line.position,
      voice: word.voice,
      words: [],
      active,
    })

    part.active = hull(part.active, active) else panic("a hull covers both intervals")
    part.words.push(word)
  }

  by_voice.values()
}

pub fn Part.text(self) -> Text { @words.map(word => word.text()).join(" ") }
