// Flattens a resolved document into lines of words.
import scan { Position }
import unicode
import ./document { Voice }
import ./interval { Interval, hull, is_within }
import ./timing { Fault, Timed }

// A run of text with no space or tag in it. Its times and its fault are those of its `Timed`.
pub data Syllable {
  text: Text,
  follows_space: Bool,
  voice: Voice,
  position: Position,
  wanted: Interval?,
  active: Interval?,
  fault: Fault?,
}

pub type Syllables = List<Syllable> where it.size > 0
pub data Word { syllables: Syllables, active: Interval? }

pub type Line {
  pub readonly position: Position,
  pub readonly active: Interval?,
  pub readonly words: List<Word>,
}
  // No word is active outside its line, however deeply its syllables are nested.
  claim every word in @words { is_within(word.active, @active) }

// Returns the lines in the order of the source.
pub fn flatten(timed: Timed) -> List<Line> {
  if timed.node.kind is :container(:line) { return [line_of(timed)] }
  timed.children.flat_map(child => flatten(child))
}

fn line_of(timed: Timed) -> Line {
  var syllables = List<Syllable>(), follows_space = true
  collect(timed, edit syllables, edit follows_space)
  Line { position: timed.node.position, active: timed.active, words: join(syllables).map(word_of) }
}

// Adds the syllables that are sung in `timed`. `follows_space` says whether there has been a space
// since the last one.
fn collect(timed: Timed, edit syllables: List<Syllable>, edit follows_space: Bool) {
  claim every outer: Interval? {
    if is_within(timed.active, outer) and are_within(old syllables, outer) {
      are_within(syllables, outer)
    }
  }

  node = timed.node
  match node.kind {
    :container(_) => for child in timed.children {
      collect(child, edit syllables, edit follows_space)
    }
    :text(text) => for index, piece in split_at_spaces(text) {
      if index > 0 { follows_space = true }
      if piece.is_empty() or node.voice.layer is :annotation { continue }
      syllables.push(Syllable {
        text: piece,
        follows_space,
        voice: node.voice,
        position: node.position,
        wanted: timed.wanted,
        active: timed.active,
        fault: timed.fault,
      })

      follows_space = false
    }
    :space(_) | :line_break => follows_space = true
    :other(_) => {}
  }
}

spec fn are_within(syllables: [Syllable], outer: Interval?) -> Bool {
  every syllable in syllables { is_within(syllable.active, outer) }
}

// A space at either end leaves an empty piece there.
fn split_at_spaces(text: Str) -> List<Str> { unicode.split_where(text, char => char.is_space()) }

fn join(syllables: [Syllable]) -> List<Syllables> {
  // No syllable is lost, repeated or moved.
  claim result.flat_map(word => word) == syllables
  claim every word in result {
    every syllable in word { syllables.has(syllable) }
  }

  // A word goes on for just as long as its syllables touch.
  claim every word in result {
    every i in 1..word.size { touch(word[i - 1], word[i]) }
  }

  claim every i in 1..result.size {
    not touch(result[i - 1][result[i - 1].size - 1], result[i][0])
  }

  var words = List<Syllables>()
  for at, syllable in syllables {
    invariant words.flat_map(word => word) == syllables[..at]

    if not syllable.follows_space
        and words.last() is some(word)
        and word[word.size - 1].voice.layer == syllable.voice.layer {
      words[words.size - 1].push(syllable)
    } else {
      words.push([syllable])
    }
  }

  words
}

spec fn touch(first: Syllable, second: Syllable) -> Bool {
  not second.follows_space and first.voice.layer == second.voice.layer
}

fn word_of(syllables: Syllables) -> Word {
  claim every outer: Interval? {
    if are_within(syllables, outer) { is_within(result.active, outer) }
  }

  var active: Interval? = none
  for syllable in sounded(syllables) { active = hull(active, syllable.active) }
  Word { syllables, active }
}

// Returns the syllables that give a word its time. A comma after a timed span lasts for the whole
// line, and mustn't stretch the word that it touches.
pub fn sounded(syllables: [Syllable]) -> List<Syllable> {
  spoken = syllables.filter(syllable => syllable.text.chars.any(is_spoken))
  if spoken.is_empty() { syllables } else { spoken }
}

fn is_spoken(char: Char) -> Bool { unicode.is_letter(char) or unicode.is_digit(char) }

pub fn Word.text(self) -> Text { @syllables.map(syllable => syllable.text).join("") }

pub fn Word.position(self) -> Position { @syllables[0].position }

// A word that's shared between singers belongs to them all.
pub fn Word.voice(self) -> Voice {
  var singers = @syllables.flat_map(syllable => syllable.voice.singers).sorted()
  singers.dedup()
  Voice { singers, layer: @syllables[0].voice.layer }
}

pub fn Word.is_whole(self) -> Bool { sounded(@syllables).all(syllable => syllable.fault is none) }
