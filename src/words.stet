// Joins syllables into words, and says which of a word's syllables count.
import scan { Position }
import ./document { Voice }
import ./interval { Interval, has_begun, hull, is_unfinished, is_within }
import ./seconds { Seconds }
import ./syllables { Syllable, are_within }

pub type Syllables = List<Syllable> where it.size > 0

pub type Word {
  pub readonly syllables: Syllables,
  pub readonly voice: Voice,
  pub readonly active: Interval?,
}
  // Loose punctuation adds no singer to a word, and no time. Nor does an untimed mark to a sung
  // one.
  claim has_singers_of(@voice, @syllables)
  claim has_time_of(@active, @syllables)

  // A word never ends before a held note does.
  claim every syllable in @syllables {
    if syllable.kind is :sung | :timed_mark { is_within(syllable.active, @active) }
  }

  // Nobody is credited with a sung word for an untimed mark.
  claim if any syllable in @syllables { syllable.kind is :sung } {
    every singer in @voice.singers {
      any each in @syllables {
        each.kind is :sung | :timed_mark and each.voice.singers.has(singer)
      }
    }
  }

  // No background syllable is in a lead word, and no lead one in a background word.
  claim every syllable in @syllables { syllable.voice.layer == @voice.layer }

// A loose mark only counts in a word that has nothing else.
spec fn is_sounded_in(word: [Syllable], syllable: Syllable) -> Bool {
  if any other in word { other.kind is :sung } { return syllable.kind is :sung | :timed_mark }
  syllable.kind is not :loose_mark or every other in word { other.kind is :loose_mark }
}

// Nobody sings loose punctuation, or an untimed mark in a word that has a letter.
pub spec fn performed_in(word: Word) -> [Syllable] {
  word.syllables
    .filter(syllable => is_sounded_in(word.syllables, syllable))
    .filter(syllable => syllable.kind is not :loose_mark)
}

spec fn has_singers_of(voice: Voice, word: [Syllable]) -> Bool {
  every singer: Text {
    voice.singers.has(singer) == any syllable in word {
      is_sounded_in(word, syllable) and syllable.voice.singers.has(singer)
    }
  }
}

// Whether `active` runs from the word's earliest sounded syllable to its latest.
spec fn has_time_of(active: Interval?, word: [Syllable]) -> Bool {
  every moment: Seconds {
    some_begun = any each in word { is_sounded_in(word, each) and has_begun(each.active, moment) }
    some_left = any each in word {
      is_sounded_in(word, each) and is_unfinished(each.active, moment)
    }

    has_begun(active, moment) == some_begun and is_unfinished(active, moment) == some_left
  }
}

// Returns the syllables that give a word its time and its singers. A comma in an untimed span has
// those of the whole line, and mustn't add them to the word that it touches.
fn sounded(syllables: [Syllable]) -> List<Syllable> {
  claim result == syllables.filter(syllable => is_sounded_in(syllables, syllable))

  if syllables.any(syllable => syllable.kind is :sung) {
    return syllables.filter(syllable => syllable.kind is :sung | :timed_mark)
  }

  own = syllables.filter(syllable => syllable.kind is not :loose_mark)
  if own.is_empty() { syllables } else { own }
}

// Returns the syllables that can be cut off, or overlap.
pub fn Word.performed(self) -> List<Syllable> {
  claim result == performed_in(self)

  sounded(@syllables).filter(syllable => syllable.kind is not :loose_mark)
}

// Returns when each syllable is active, or none for one that isn't performed.
pub fn Word.performed_times(self) -> List<Interval?> {
  claim result.size == @syllables.size
  claim every at, syllable in @syllables {
    result[at] == if performed_in(self).has(syllable) { syllable.active } else { none }
  }

  is_sung = @is_sung()
  @syllables.map(syllable => {
    if syllable.kind is :loose_mark or (is_sung and syllable.kind is :untimed_mark) { return none }
    syllable.active
  })
}

// Returns the places of the marks that add no time to this word, though they aren't loose.
pub fn Word.untimed_mark_places(self) -> List<Position> {
  if not @is_sung() { return [] }
  @syllables.filter(syllable => syllable.kind is :untimed_mark).map(mark => mark.position)
}

pub fn Word.is_sung(self) -> Bool { @syllables.any(syllable => syllable.kind is :sung) }

pub fn Word.text(self) -> Text { @syllables.map(syllable => syllable.text).join("") }

pub fn Word.position(self) -> Position { @syllables[0].position }

pub fn Word.is_whole(self) -> Bool { sounded(@syllables).all(syllable => syllable.fault is none) }

// Whether every syllable that gives the word its time is active for just this interval.
pub fn Word.is_timed_only_as(self, active: Interval) -> Bool {
  sounded(@syllables).all(syllable => syllable.active == active)
}

pub fn words_of(syllables: [Syllable]) -> List<Word> {
  claim result.flat_map(word => word.syllables) == syllables
  claim every outer: Interval? {
    if are_within(syllables, outer) {
      every word in result { is_within(word.active, outer) }
    }
  }

  groups = join(syllables)
  var words = List<Word>()
  for at, group in groups {
    invariant words.flat_map(word => word.syllables) == groups[..at].flat_map(word => word)

    words.push(word_of(group))
  }

  words
}

fn join(syllables: [Syllable]) -> List<Syllables> {
  // No syllable is lost, repeated or moved.
  claim result.flat_map(word => word) == syllables
  claim every word in result {
    every syllable in word { syllables.has(syllable) }
  }

  claim every word in result { is_one_layer(word) }

  // A word goes on for just as long as its syllables touch.
  claim every word in result {
    every i in 1..word.size { touch(word[i - 1], word[i]) }
  }

  claim every i in 1..result.size {
    not touch(result[i - 1][result[i - 1].size - 1], result[i][0])
  }

  var words = List<Syllables>()
  for at, syllable in syllables {
    invariant words.flat_map(word => word) == syllables[..at]

    if not syllable.follows_space
        and words.last() is some(word)
        and word[word.size - 1].voice.layer == syllable.voice.layer {
      words[words.size - 1].push(syllable)
    } else {
      words.push([syllable])
    }
  }

  words
}

spec fn is_one_layer(word: [Syllable]) -> Bool {
  every syllable in word { syllable.voice.layer == word[0].voice.layer }
}

spec fn touch(first: Syllable, second: Syllable) -> Bool {
  not second.follows_space and first.voice.layer == second.voice.layer
}

fn word_of(syllables: Syllables) -> Word {
  proved require is_one_layer(syllables)
  claim every outer: Interval? {
    if are_within(syllables, outer) { is_within(result.active, outer) }
  }

  claim result.syllables == syllables

  var active: Interval? = none
  timekeepers = sounded(syllables)
  for at, syllable in timekeepers {
    invariant every moment: Seconds {
      has_begun(active, moment) == any each in timekeepers[..at] { has_begun(each.active, moment) }
    }

    invariant every moment: Seconds {
      is_unfinished(active, moment)
        == any each in timekeepers[..at] { is_unfinished(each.active, moment) }
    }

    active = hull(active, syllable.active)
  }

  voice = Voice { singers: singers_of(timekeepers), layer: syllables[0].voice.layer }
  Word { voice, syllables, active }
}

// A word that's shared between singers belongs to them all.
fn singers_of(syllables: [Syllable]) -> List<Text> {
  claim every singer: Text {
    result.has(singer) == any syllable in syllables { syllable.voice.singers.has(singer) }
  }

  var singers = List<Text>()
  for syllable in syllables { singers.extend(syllable.voice.singers) }
  singers.sort()
  singers.dedup()
  singers
}
