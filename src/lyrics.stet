// Flattens a resolved document into lines of words.
import scan { Position }
import unicode
import ./document { Node, Voice, has_letter_or_digit }
import ./interval { Interval, has_begun, hull, is_unfinished, is_within }
import ./seconds { Seconds }
import ./timing { Fault, Timed, TimedText, timed_texts }

// A run of text with no space or tag in it. Its voice, times and fault are those of its `Timed`,
// or for a piece of loose punctuation, those of the syllable that it belongs to.
pub type Syllable {
  pub readonly text: Text,
  pub readonly follows_space: Bool,
  pub readonly is_sung: Bool,  // It has a letter or a digit. A timed ♪ is neither sung nor loose.
  pub readonly is_timed_mark: Bool,
  pub readonly is_loose: Bool,
  pub readonly voice: Voice,
  pub readonly position: Position,
  pub readonly wanted: Interval?,
  pub readonly active: Interval?,
  pub readonly fault: Fault?,
}
  claim not ((@is_sung or @is_timed_mark) and @is_loose)
  claim (@fault is none) == timing.is_whole(@wanted, @active)

pub fn Syllable.is_untimed_mark(self) -> Bool { not (@is_sung or @is_timed_mark) }

pub type Syllables = List<Syllable> where it.size > 0

pub type Word {
  pub readonly syllables: Syllables,
  pub readonly voice: Voice,
  pub readonly active: Interval?,
}
  // Loose punctuation adds no singer to a word, and no time. Nor does an untimed mark to a sung
  // one.
  claim has_singers_of(@voice, @syllables)
  claim has_time_of(@active, @syllables)

  // A word never ends before a held note does.
  claim every syllable in @syllables {
    if syllable.is_sung or syllable.is_timed_mark { is_within(syllable.active, @active) }
  }

  // Nobody is credited with a sung word for an untimed mark.
  claim if any syllable in @syllables { syllable.is_sung } {
    every singer in @voice.singers {
      any each in @syllables {
        (each.is_sung or each.is_timed_mark) and each.voice.singers.has(singer)
      }
    }
  }

  // No background syllable is in a lead word, and no lead one in a background word.
  claim every syllable in @syllables { syllable.voice.layer == @voice.layer }

// A loose mark only counts in a word that has nothing else.
spec fn is_sounded_in(word: [Syllable], syllable: Syllable) -> Bool {
  if any other in word { other.is_sung } { return syllable.is_sung or syllable.is_timed_mark }
  not syllable.is_loose or every other in word { other.is_loose }
}

// Nobody sings loose punctuation, or an untimed mark in a word that has a letter.
pub spec fn performed_in(word: Word) -> [Syllable] {
  word.syllables
    .filter(syllable => is_sounded_in(word.syllables, syllable))
    .filter(syllable => not syllable.is_loose)
}

spec fn has_singers_of(voice: Voice, word: [Syllable]) -> Bool {
  every singer: Text {
    voice.singers.has(singer) == any syllable in word {
      is_sounded_in(word, syllable) and syllable.voice.singers.has(singer)
    }
  }
}

// Whether `active` runs from the word's earliest sounded syllable to its latest.
spec fn has_time_of(active: Interval?, word: [Syllable]) -> Bool {
  every moment: Seconds {
    some_begun = any each in word { is_sounded_in(word, each) and has_begun(each.active, moment) }
    some_left = any each in word {
      is_sounded_in(word, each) and is_unfinished(each.active, moment)
    }

    has_begun(active, moment) == some_begun and is_unfinished(active, moment) == some_left
  }
}

pub type Line {
  pub readonly position: Position,
  pub readonly active: Interval?,
  pub readonly words: List<Word>,
  pub readonly is_untimed: Bool,  // It has a word, and nothing says when that's sung.
}
  // No word is active outside its line, however deeply its syllables are nested.
  claim every word in @words { is_within(word.active, @active) }

// Returns the lines in the order of the source. `is_scheduled` says whether an element around
// `timed` gives them their times.
pub fn flatten(timed: Timed, is_scheduled: Bool = false) -> List<Line> {
  if timed.node.kind is :container(:line) { return [line_of(timed, is_scheduled)] }
  timed.children.flat_map(child => flatten(child, is_scheduled or schedules_lines(timed.node)))
}

fn schedules_lines(node: Node) -> Bool { node.timing.is_sequence() or node.times_lyrics() }

fn line_of(timed: Timed, is_scheduled: Bool) -> Line {
  // Whatever loose marks it has, its other syllables are just the pieces of its texts.
  claim own_texts(result.words.flat_map(word => word.syllables))
    == timed_texts(timed).flat_map(pieces_of)

  var syllables = List<Syllable>(), follows_space = true
  collect(timed, edit syllables, edit follows_space, is_timed_mark: false)
  Line {
    position: timed.node.position,
    active: timed.active,
    words: words_of(syllables),
    is_untimed: not (syllables.is_empty() or is_scheduled or timed.node.holds_lyric_times()),
  }
}

fn words_of(syllables: [Syllable]) -> List<Word> {
  claim result.flat_map(word => word.syllables) == syllables
  claim every outer: Interval? {
    if are_within(syllables, outer) {
      every word in result { is_within(word.active, outer) }
    }
  }

  groups = join(syllables)
  var words = List<Word>()
  for at, group in groups {
    invariant words.flat_map(word => word.syllables) == groups[..at].flat_map(word => word)

    words.push(word_of(group))
  }

  words
}

spec fn own_texts(syllables: [Syllable]) -> [TimedText] { syllables.flat_map(own_text) }

spec fn own_text(syllable: Syllable) -> [TimedText] {
  Syllable { text, voice, wanted, active, .. } = syllable
  if syllable.is_loose { [] } else { [TimedText { text, voice, wanted, active }] }
}

spec fn pieces_of(whole: TimedText) -> [TimedText] {
  split_at_spaces(whole.text).flat_map(text => piece_of(whole, text))
}

spec fn piece_of(whole: TimedText, text: Str) -> [TimedText] {
  if text.is_empty() or whole.voice.layer is :unsung { [] } else { [TimedText { ..whole, text }] }
}

// Adds the syllables that are sung in `timed`. `follows_space` says whether there has been a space
// since the last one. `is_timed_mark` only matters for a text.
fn collect(
  timed: Timed,
  edit syllables: List<Syllable>,
  edit follows_space: Bool,
  is_timed_mark: Bool,
) {
  claim every outer: Interval? {
    if is_within(timed.active, outer) and are_within(old syllables, outer) {
      are_within(syllables, outer)
    }
  }

  claim own_texts(syllables) == own_texts(old syllables) + timed_texts(timed).flat_map(pieces_of)
  claim (old syllables).is_prefix_of(syllables)
  claim if timed.node.kind is :loose_punctuation(_) {
    every at in (old syllables).size..syllables.size { syllables[at].is_loose }
  }

  node = timed.node
  had_space = follows_space
  match node.kind {
    :container(_) => {
      start = syllables.size
      var own_marks = List<Size>()
      for index, child in timed.children {
        invariant (old syllables).is_prefix_of(syllables)
        invariant own_texts(syllables)
          == own_texts(old syllables)
            + timed.children[..index].flat_map(each => timed_texts(each)).flat_map(pieces_of)
        invariant every at in own_marks {
          start + at < syllables.size and syllables[start + at].is_loose
        }

        child_start = syllables.size
        collect(child, edit syllables, edit follows_space, times_its_marks(timed))

        // A loose mark finds its syllable in the nearest element that holds singing.
        if node.holds_singing and not child.node.holds_singing {
          for at in child_start..syllables.size {
            if syllables[at].is_loose { own_marks.push(at - start) }
          }
        }
      }

      spec unattached = syllables
      if not own_marks.is_empty() { attach(own_marks, edit syllables[start..]) }
      prove every at, syllable in syllables { own_text(syllable) == own_text(unattached[at]) }
      prove own_texts(syllables) == own_texts(unattached)
    }
    :text(text) | :loose_punctuation(text) => for index, piece in split_at_spaces(text) {
      invariant own_texts(syllables)
        == own_texts(old syllables) + timed_texts(timed)
          .flat_map(whole => split_at_spaces(text)[..index].flat_map(each => piece_of(whole, each)))

      if index > 0 { follows_space = true }
      if piece.is_empty() or node.voice.layer is :unsung { continue }
      syllables.push(Syllable {
        text: piece,
        follows_space,
        is_sung: node.kind is :text(_) and has_letter_or_digit(piece),
        is_timed_mark: node.kind is :text(_) and is_timed_mark,
        is_loose: node.kind is :loose_punctuation(_),
        voice: node.voice,
        position: node.position,
        wanted: timed.wanted,
        active: timed.active,
        fault: timed.fault,
      })

      follows_space = false
    }
    :space(_) | :line_break => follows_space = true
    :layout(_) | :other(_) => {}
  }

  // The spaces between a translation's own words don't part the syllables around it.
  if node.voice.layer is :unsung { follows_space = had_space or has_space_at_edge(node) }
}

// Whether the texts directly in this element are timed marks. In a sequence they have no duration.
fn times_its_marks(timed: Timed) -> Bool {
  node = timed.node
  node.kind is :container(:span)
    and not node.holds_singing
    and node.timing.has_end()
    and not node.timing.is_sequence()
    and timed.wanted is not none
}

fn has_space_at_edge(node: Node) -> Bool {
  text = all_text(node)
  unicode.trim(text).size < text.size
}

fn all_text(node: Node) -> Text {
  match node.kind {
    :text(text) | :loose_punctuation(text) | :space(text) => text
    :line_break => "\n"
    :container(_) => node.children.map(child => all_text(child)).join("")
    :layout(_) | :other(_) => ""
  }
}

// Gives the loose mark at each of these indexes the voice and timing of the syllable that it
// belongs to. `syllables` are all those in the nearest element around the marks that holds singing.
fn attach(marks: [Size], edit syllables: [Syllable]) {
  proved require every at in marks { at < syllables.size and syllables[at].is_loose }
  claim every outer: Interval? {
    if are_within(old syllables, outer) { are_within(syllables, outer) }
  }

  // Only loose marks change, and they stay loose.
  claim every at, was in old syllables {
    if was.is_loose { syllables[at].is_loose } else { syllables[at] == was }
  }

  owners = find_owners(syllables)
  for at in marks {
    owner = syllables[owners[at]]
    syllables[at] = Syllable {
      ..syllables[at],
      voice: owner.voice,
      wanted: owner.wanted,
      active: owner.active,
      fault: owner.fault,
    }
  }
}

// Returns, for each index, the index of the syllable that a loose mark there belongs to.
fn find_owners(syllables: [Syllable]) -> List<Size> {
  var touched_after = List<Size?>.filled(syllables.size, none), next: Size? = none
  for at, syllable in reverse syllables {
    if not syllable.is_loose { next = at }
    touched_after[at] = next
    if syllable.follows_space { next = none }
  }

  var nearest = syllables.find_where(syllable => syllable.is_sung)
    else panic("loose punctuation is beside singing")
  var owners = List<Size>(), touched_before: Size? = none
  for at, syllable in syllables {
    if syllable.follows_space { touched_before = none }
    if not syllable.is_loose { touched_before = at }
    if syllable.is_sung { nearest = at }

    // Brackets around a timed ♪ touch nothing that's sung, but are in one word with it.
    touched = [touched_before, touched_after[at]].filter_map(index => index)
    owners.push(
      touched.first_where(index => syllables[index].is_sung) else touched.first() else nearest
    )
  }

  owners
}

spec fn are_within(syllables: [Syllable], outer: Interval?) -> Bool {
  every syllable in syllables { is_within(syllable.active, outer) }
}

// A space at either end leaves an empty piece there.
fn split_at_spaces(text: Str) -> List<Str> { unicode.split_where(text, char => char.is_space()) }

fn join(syllables: [Syllable]) -> List<Syllables> {
  // No syllable is lost, repeated or moved.
  claim result.flat_map(word => word) == syllables
  claim every word in result {
    every syllable in word { syllables.has(syllable) }
  }

  claim every word in result { is_one_layer(word) }

  // A word goes on for just as long as its syllables touch.
  claim every word in result {
    every i in 1..word.size { touch(word[i - 1], word[i]) }
  }

  claim every i in 1..result.size {
    not touch(result[i - 1][result[i - 1].size - 1], result[i][0])
  }

  var words = List<Syllables>()
  for at, syllable in syllables {
    invariant words.flat_map(word => word) == syllables[..at]

    if not syllable.follows_space
        and words.last() is some(word)
        and word[word.size - 1].voice.layer == syllable.voice.layer {
      words[words.size - 1].push(syllable)
    } else {
      words.push([syllable])
    }
  }

  words
}

spec fn is_one_layer(word: [Syllable]) -> Bool {
  every syllable in word { syllable.voice.layer == word[0].voice.layer }
}

spec fn touch(first: Syllable, second: Syllable) -> Bool {
  not second.follows_space and first.voice.layer == second.voice.layer
}

fn word_of(syllables: Syllables) -> Word {
  proved require is_one_layer(syllables)
  claim every outer: Interval? {
    if are_within(syllables, outer) { is_within(result.active, outer) }
  }

  claim result.syllables == syllables

  var active: Interval? = none
  timekeepers = sounded(syllables)
  for at, syllable in timekeepers {
    invariant every moment: Seconds {
      has_begun(active, moment) == any each in timekeepers[..at] { has_begun(each.active, moment) }
    }

    invariant every moment: Seconds {
      is_unfinished(active, moment)
        == any each in timekeepers[..at] { is_unfinished(each.active, moment) }
    }

    active = hull(active, syllable.active)
  }

  voice = Voice { singers: singers_of(timekeepers), layer: syllables[0].voice.layer }
  Word { voice, syllables, active }
}

// A word that's shared between singers belongs to them all.
fn singers_of(syllables: [Syllable]) -> List<Text> {
  claim every singer: Text {
    result.has(singer) == any syllable in syllables { syllable.voice.singers.has(singer) }
  }

  var singers = List<Text>()
  for syllable in syllables { singers.extend(syllable.voice.singers) }
  singers.sort()
  singers.dedup()
  singers
}

// Returns the syllables that give a word its time and its singers. A comma in an untimed span has
// those of the whole line, and mustn't add them to the word that it touches.
fn sounded(syllables: [Syllable]) -> List<Syllable> {
  claim result == syllables.filter(syllable => is_sounded_in(syllables, syllable))

  if syllables.any(syllable => syllable.is_sung) {
    return syllables.filter(syllable => not syllable.is_untimed_mark())
  }

  own = syllables.filter(syllable => not syllable.is_loose)
  if own.is_empty() { syllables } else { own }
}

// Returns the syllables that can be cut off, or overlap.
pub fn Word.performed(self) -> List<Syllable> {
  claim result == performed_in(self)

  sounded(@syllables).filter(syllable => not syllable.is_loose)
}

// Returns when each syllable is active, or none for one that isn't performed.
pub fn Word.performed_times(self) -> List<Interval?> {
  claim result.size == @syllables.size
  claim every at, syllable in @syllables {
    result[at] == if performed_in(self).has(syllable) { syllable.active } else { none }
  }

  is_sung = @is_sung()
  @syllables.map(syllable => {
    if syllable.is_loose or (is_sung and syllable.is_untimed_mark()) { return none }
    syllable.active
  })
}

pub fn Word.is_sung(self) -> Bool { @syllables.any(syllable => syllable.is_sung) }

pub fn Word.text(self) -> Text { @syllables.map(syllable => syllable.text).join("") }

pub fn Word.position(self) -> Position { @syllables[0].position }

pub fn Word.is_whole(self) -> Bool { sounded(@syllables).all(syllable => syllable.fault is none) }

// Whether every syllable that gives the word its time is active for just this interval.
pub fn Word.is_timed_only_as(self, active: Interval) -> Bool {
  sounded(@syllables).all(syllable => syllable.active == active)
}

// Returns the places of the marks that add no time to this word, though they aren't loose.
pub fn Word.untimed_mark_places(self) -> List<Position> {
  if not @is_sung() { return [] }
  @syllables
    .filter(syllable => syllable.is_untimed_mark() and not syllable.is_loose)
    .map(mark => mark.position)
}
