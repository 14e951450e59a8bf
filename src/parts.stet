// Splits lines by who sings them.
import scan { Position }
import ./document { Voice }
import ./interval { Interval, hull }
import ./lyrics { Line }
import ./words { Word }

// What one voice sings of the line at `position`. It's active from its first word to its last.
pub type Part {
  pub readonly position: Position,
  pub readonly voice: Voice,
  pub readonly words: List<Word>,
  pub readonly active: Interval,
}
  // Singers and background vocals are kept apart.
  claim every word in @words { word.voice == @voice }

  // A row never begins after one of its words does, or ends before.
  claim every word in @words { interval.is_within(word.active, @active) }

// Returns the parts in the order in which they begin, without the words that are never active.
pub fn split(lines: [Line]) -> List<Part> {
  // Every active word is in a part of its own line.
  claim every line in lines { has_active_words(result, line.position, line.words) }

  var parts = lines.flat_map(split_line)
  parts.sort_with((a, b) => a.active.begin.is_before(b.active.begin))
  parts
}

pub spec fn has_active_words(parts: [Part], position: Position, words: [Word]) -> Bool {
  every word in words {
    word.active is none or any part in parts { part.position == position and part.words.has(word) }
  }
}

fn split_line(line: Line) -> List<Part> {
  claim has_active_words(result, line.position, line.words)

  var by_voice = Map<Voice, Part>()
  for at, word in line.words {
    invariant every key, part in by_voice { part.voice == key and part.position == line.position }
    invariant every done in line.words[..at] {
      done.active is none or (by_voice.get(done.voice) is some(part) and part.words.has(done))
    }

    active = word.active else continue
    edit part = by_voice.get_or_insert_by(word.voice, () => Part {
      position: line.position,
      voice: word.voice,
      words: [],
      active,
    })

    part.add(word)
  }

  by_voice.values()
}

fn Part.add(edit self, word: Word) {
  proved require word.voice == @voice
  claim @words == old @words + [word] and @voice == old @voice and @position == old @position

  @active = hull(@active, word.active) else panic("a hull covers both intervals")
  @words.push(word)
}

pub fn Part.text(self) -> Text { @words.map(word => word.text()).join(" ") }

// Whether it's on this singer's sheet. With no singer that's the full sheet, which has every part.
// A shared word goes whole to each of its singers, since syllables that touch remain one word.
pub fn Part.is_for(self, singer: Str?) -> Bool {
  id = singer else return true
  @voice.singers.has(id)
}
