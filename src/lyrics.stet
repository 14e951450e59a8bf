// Flattens a resolved document into lines of words.
import scan { Position }
import unicode
import ./document { Voice, has_letter_or_digit }
import ./interval { Interval, hull, is_within }
import ./timing { Fault, Timed }

// A run of text with no space or tag in it. Its voice, times and fault are those of its `Timed`,
// or for a piece of loose punctuation, those of the syllable that it belongs to.
pub data Syllable {
  text: Text,
  follows_space: Bool,
  is_sung: Bool,  // It has a letter or a digit. A timed ♪ is neither sung nor loose.
  is_loose: Bool,
  voice: Voice,
  position: Position,
  wanted: Interval?,
  active: Interval?,
  fault: Fault?,
}

pub type Syllables = List<Syllable> where it.size > 0
pub data Word { syllables: Syllables, voice: Voice, active: Interval? }

pub type Line {
  pub readonly position: Position,
  pub readonly active: Interval?,
  pub readonly words: List<Word>,
}
  // No word is active outside its line, however deeply its syllables are nested.
  claim every word in @words { is_within(word.active, @active) }

// Returns the lines in the order of the source.
pub fn flatten(timed: Timed) -> List<Line> {
  if timed.node.kind is :container(:line) { return [line_of(timed)] }
  timed.children.flat_map(child => flatten(child))
}

fn line_of(timed: Timed) -> Line {
  var syllables = List<Syllable>(), follows_space = true
  collect(timed, edit syllables, edit follows_space)
  Line { position: timed.node.position, active: timed.active, words: join(syllables).map(word_of) }
}

// Adds the syllables that are sung in `timed`. `follows_space` says whether there has been a space
// since the last one.
fn collect(timed: Timed, edit syllables: List<Syllable>, edit follows_space: Bool) {
  claim every outer: Interval? {
    if is_within(timed.active, outer) and are_within(old syllables, outer) {
      are_within(syllables, outer)
    }
  }

  node = timed.node
  match node.kind {
    :container(_) => {
      start = syllables.size
      var own_marks = List<Size>()
      for child in timed.children {
        child_start = syllables.size
        collect(child, edit syllables, edit follows_space)
        if child.node.kind is :loose_punctuation(_) {
          for at in child_start..syllables.size { own_marks.push(at - start) }
        }
      }

      if not own_marks.is_empty() { attach(own_marks, edit syllables[start..]) }
    }
    :text(text) | :loose_punctuation(text) => for index, piece in split_at_spaces(text) {
      if index > 0 { follows_space = true }
      if piece.is_empty() or node.voice.layer is :annotation { continue }
      syllables.push(Syllable {
        text: piece,
        follows_space,
        is_sung: has_letter_or_digit(piece),
        is_loose: node.kind is :loose_punctuation(_),
        voice: node.voice,
        position: node.position,
        wanted: timed.wanted,
        active: timed.active,
        fault: timed.fault,
      })

      follows_space = false
    }
    :space(_) | :line_break => follows_space = true
    :other(_) => {}
  }
}

// Gives the loose mark at each of these indexes the voice and timing of the syllable that it
// belongs to. `syllables` are all those in the marks' own element.
fn attach(marks: [Size], edit syllables: [Syllable]) {
  claim every outer: Interval? {
    if are_within(old syllables, outer) { are_within(syllables, outer) }
  }

  owners = find_owners(syllables)
  for at in marks {
    owner = syllables[owners[at]]
    syllables[at] = Syllable {
      ..syllables[at],
      voice: owner.voice,
      wanted: owner.wanted,
      active: owner.active,
      fault: owner.fault,
    }
  }
}

// Returns, for each index, the index of the syllable that a loose mark there belongs to.
fn find_owners(syllables: [Syllable]) -> List<Size> {
  var touched_after = List<Size?>.filled(syllables.size, none), next: Size? = none
  for at, syllable in reverse syllables {
    if not syllable.is_loose { next = at }
    touched_after[at] = next
    if syllable.follows_space { next = none }
  }

  var nearest = syllables.find_where(syllable => syllable.is_sung)
    else panic("loose punctuation is beside singing")
  var owners = List<Size>(), touched_before: Size? = none
  for at, syllable in syllables {
    if syllable.follows_space { touched_before = none }
    if not syllable.is_loose { touched_before = at }
    if syllable.is_sung { nearest = at }

    // Brackets around a timed ♪ touch nothing that's sung, but are in one word with it.
    touched = [touched_before, touched_after[at]].filter_map(index => index)
    owners.push(
      touched.first_where(index => syllables[index].is_sung) else touched.first() else nearest
    )
  }

  owners
}

spec fn are_within(syllables: [Syllable], outer: Interval?) -> Bool {
  every syllable in syllables { is_within(syllable.active, outer) }
}

// A space at either end leaves an empty piece there.
fn split_at_spaces(text: Str) -> List<Str> { unicode.split_where(text, char => char.is_space()) }

fn join(syllables: [Syllable]) -> List<Syllables> {
  // No syllable is lost, repeated or moved.
  claim result.flat_map(word => word) == syllables
  claim every word in result {
    every syllable in word { syllables.has(syllable) }
  }

  // A word goes on for just as long as its syllables touch.
  claim every word in result {
    every i in 1..word.size { touch(word[i - 1], word[i]) }
  }

  claim every i in 1..result.size {
    not touch(result[i - 1][result[i - 1].size - 1], result[i][0])
  }

  var words = List<Syllables>()
  for at, syllable in syllables {
    invariant words.flat_map(word => word) == syllables[..at]

    if not syllable.follows_space
        and words.last() is some(word)
        and word[word.size - 1].voice.layer == syllable.voice.layer {
      words[words.size - 1].push(syllable)
    } else {
      words.push([syllable])
    }
  }

  words
}

spec fn touch(first: Syllable, second: Syllable) -> Bool {
  not second.follows_space and first.voice.layer == second.voice.layer
}

fn word_of(syllables: Syllables) -> Word {
  claim every outer: Interval? {
    if are_within(syllables, outer) { is_within(result.active, outer) }
  }

  var active: Interval? = none
  for syllable in sounded(syllables) { active = hull(active, syllable.active) }
  Word { voice: voice_of(syllables), syllables, active }
}

// A word that's shared between singers belongs to them all. Its loose punctuation adds none, though
// a mark at the edge of a span may belong to another word.
fn voice_of(syllables: Syllables) -> Voice {
  is_loose = syllables.all(syllable => syllable.is_loose)
  var singers = List<Text>()
  for syllable in syllables {
    if is_loose or not syllable.is_loose { singers.extend(syllable.voice.singers) }
  }

  singers.sort()
  singers.dedup()
  Voice { singers, layer: syllables[0].voice.layer }
}

// Returns the syllables that give a word its time. A comma in an untimed span lasts for the whole
// line, and mustn't stretch the word that it touches.
pub fn sounded(syllables: [Syllable]) -> List<Syllable> {
  sung = syllables.filter(syllable => syllable.is_sung)
  if not sung.is_empty() { return sung }
  timed = syllables.filter(syllable => not syllable.is_loose)
  if timed.is_empty() { syllables } else { timed }
}

// Whether this is just loose punctuation, such as a dash between spaces.
pub fn Word.is_loose(self) -> Bool { @syllables.all(syllable => syllable.is_loose) }

pub fn Word.text(self) -> Text { @syllables.map(syllable => syllable.text).join("") }

pub fn Word.position(self) -> Position { @syllables[0].position }

pub fn Word.is_whole(self) -> Bool { sounded(@syllables).all(syllable => syllable.fault is none) }
