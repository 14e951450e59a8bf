// Joins syllables into words, and says which of a word's syllables count.
import scan { Position }
import ./document { Voice }
import ./interval { Interval, has_begun, hull, is_unfinished, is_within }
import ./seconds { Seconds }
import ./syllables { Kind, Syllable, are_within }

pub type Syllables = List<Syllable> where it.size > 0

pub type Word {
  pub readonly syllables: Syllables,
  pub readonly voice: Voice,
  pub readonly active: Interval?,
}
  // Loose punctuation adds no singer to a word, and no time. Nor does an untimed mark to a sung
  // one.
  claim has_singers_of(@voice, @syllables)
  claim has_time_of(@active, @syllables)

  // A word never ends before a held note does.
  claim every syllable in @syllables {
    if syllable.kind is :sung | :timed_mark { is_within(syllable.active, @active) }
  }

  // Nobody is credited with a sung word for an untimed mark.
  claim if any syllable in @syllables { syllable.kind is :sung } {
    every singer in @voice.singers {
      any each in @syllables {
        each.kind is :sung | :timed_mark and each.voice.singers.has(singer)
      }
    }
  }

  // No background syllable is in a lead word, and no lead one in a background word.
  claim every syllable in @syllables { syllable.voice.layer == @voice.layer }

// Every syllable counts but a loose mark, or an untimed mark in a word that has a letter or digit.
spec fn counts_in(word: [Syllable], syllable: Syllable) -> Bool {
  if any other in word { other.kind is :sung } { return syllable.kind is :sung | :timed_mark }
  syllable.kind is not :loose_mark
}

pub spec fn counted_in(word: Word) -> [Syllable] {
  word.syllables.filter(syllable => counts_in(word.syllables, syllable))
}

// Whether the word gets time and singers from it. A word of only loose marks has no other source.
spec fn stands_for(word: [Syllable], syllable: Syllable) -> Bool {
  counts_in(word, syllable) or every other in word { other.kind is :loose_mark }
}

spec fn has_singers_of(voice: Voice, word: [Syllable]) -> Bool {
  every singer: Text {
    voice.singers.has(singer) == any syllable in word {
      stands_for(word, syllable) and syllable.voice.singers.has(singer)
    }
  }
}

// Whether `active` runs from the earliest syllable that stands for the word to the latest.
spec fn has_time_of(active: Interval?, word: [Syllable]) -> Bool {
  every moment: Seconds {
    some_begun = any each in word { stands_for(word, each) and has_begun(each.active, moment) }
    some_left = any each in word {
      stands_for(word, each) and is_unfinished(each.active, moment)
    }

    has_begun(active, moment) == some_begun and is_unfinished(active, moment) == some_left
  }
}

// A syllable that counts gives its word time and singers, gets stamps, and can be cut off or
// overlap. A comma in an untimed span has the time and singers of its whole line, and mustn't add
// them to the word that it touches.
table counts(kind: Kind, is_word_sung: Bool) -> Bool {
  :sung or :timed_mark | _     => true
  :untimed_mark        | false => true
  :untimed_mark        | true  => false
  :loose_mark          | _     => false
}

fn has_singing(syllables: [Syllable]) -> Bool { syllables.any(syllable => syllable.kind is :sung) }

fn counted(syllables: [Syllable]) -> List<Syllable> {
  claim result == syllables.filter(syllable => counts_in(syllables, syllable))

  is_sung = has_singing(syllables)
  syllables.filter(syllable => counts(syllable.kind, is_sung))
}

// Nothing counts in a word of only loose marks, but it still has their time, singers and state.
fn counted_or_all(syllables: [Syllable]) -> List<Syllable> {
  claim result == syllables.filter(syllable => stands_for(syllables, syllable))

  if syllables.all(syllable => syllable.kind is :loose_mark) { return syllables }
  counted(syllables)
}

pub fn Word.counted(self) -> List<Syllable> {
  claim result == counted_in(self)

  counted(@syllables)
}

// Returns when each syllable is active, or none for one that doesn't count.
pub fn Word.counted_times(self) -> List<Interval?> {
  claim result.size == @syllables.size
  claim every at, syllable in @syllables {
    result[at] == if counted_in(self).has(syllable) { syllable.active } else { none }
  }

  is_sung = @is_sung()
  @syllables.map(syllable => if counts(syllable.kind, is_sung) { syllable.active } else { none })
}

// Returns where its syllables have times of their own that don't count. A loose mark has none of
// its own, so it's left out.
pub fn Word.uncounted_time_places(self) -> List<Position> {
  is_sung = @is_sung()
  @syllables
    .filter(syllable => not counts(syllable.kind, is_sung) and syllable.kind is not :loose_mark)
    .map(mark => mark.position)
}

// Whether a syllable's voice differs from the word's. In a sung word it has to be one that counts,
// but in a word of only marks, even a loose one will do.
pub fn Word.is_shared(self) -> Bool {
  is_sung = @is_sung()
  @syllables.any(each => each.voice != @voice and (counts(each.kind, is_sung) or not is_sung))
}

pub fn Word.is_whole(self) -> Bool {
  counted_or_all(@syllables).all(syllable => syllable.fault is none)
}

// Whether every syllable that gives the word its time is active for just this interval.
pub fn Word.is_timed_only_as(self, active: Interval) -> Bool {
  counted_or_all(@syllables).all(syllable => syllable.active == active)
}

pub fn Word.is_sung(self) -> Bool { has_singing(@syllables) }

pub fn Word.loose_marks(self) -> List<Syllable> {
  @syllables.filter(syllable => syllable.kind is :loose_mark)
}

pub fn Word.text(self) -> Text { @syllables.map(syllable => syllable.text).join("") }

pub fn Word.position(self) -> Position { @syllables[0].position }

pub fn words_of(syllables: [Syllable]) -> List<Word> {
  claim result.flat_map(word => word.syllables) == syllables
  claim every outer: Interval? {
    if are_within(syllables, outer) {
      every word in result { is_within(word.active, outer) }
    }
  }

  groups = join(syllables)
  var words = List<Word>()
  for at, group in groups {
    invariant words.flat_map(word => word.syllables) == groups[..at].flat_map(word => word)

    words.push(word_of(group))
  }

  words
}

fn join(syllables: [Syllable]) -> List<Syllables> {
  // No syllable is lost, repeated or moved.
  claim result.flat_map(word => word) == syllables
  claim every word in result {
    every syllable in word { syllables.has(syllable) }
  }

  claim every word in result { is_one_layer(word) }

  // A word goes on for just as long as its syllables touch.
  claim every word in result {
    every i in 1..word.size { touch(word[i - 1], word[i]) }
  }

  claim every i in 1..result.size {
    not touch(result[i - 1][result[i - 1].size - 1], result[i][0])
  }

  var words = List<Syllables>()
  for at, syllable in syllables {
    invariant words.flat_map(word => word) == syllables[..at]

    if not syllable.follows_space
        and words.last() is some(word)
        and word[word.size - 1].voice.layer == syllable.voice.layer {
      words[words.size - 1].push(syllable)
    } else {
      words.push([syllable])
    }
  }

  words
}

spec fn is_one_layer(word: [Syllable]) -> Bool {
  every syllable in word { syllable.voice.layer == word[0].voice.layer }
}

spec fn touch(first: Syllable, second: Syllable) -> Bool {
  not second.follows_space and first.voice.layer == second.voice.layer
}

fn word_of(syllables: Syllables) -> Word {
  proved require is_one_layer(syllables)
  claim every outer: Interval? {
    if are_within(syllables, outer) { is_within(result.active, outer) }
  }

  claim result.syllables == syllables

  var active: Interval? = none
  sources = counted_or_all(syllables)
  for at, syllable in sources {
    invariant every moment: Seconds {
      has_begun(active, moment) == any each in sources[..at] { has_begun(each.active, moment) }
    }

    invariant every moment: Seconds {
      is_unfinished(active, moment)
        == any each in sources[..at] { is_unfinished(each.active, moment) }
    }

    active = hull(active, syllable.active)
  }

  voice = Voice { singers: singers_of(sources), layer: syllables[0].voice.layer }
  Word { voice, syllables, active }
}

// A word that's shared between singers belongs to them all.
fn singers_of(syllables: [Syllable]) -> List<Text> {
  claim every singer: Text {
    result.has(singer) == any syllable in syllables { syllable.voice.singers.has(singer) }
  }

  var singers = List<Text>()
  for syllable in syllables { singers.extend(syllable.voice.singers) }
  singers.sort()
  singers.dedup()
  singers
}
