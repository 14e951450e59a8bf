// Flattens a resolved document into lines of words.
import scan { Position }
import ./document { Node }
import ./interval { Interval, is_within }
import ./syllables { Syllable, collect, own_texts, pieces_of }
import ./timing { Timed, timed_texts }
import ./words { Word, words_of }

pub type Line {
  pub readonly position: Position,
  pub readonly active: Interval?,
  pub readonly words: List<Word>,
  pub readonly is_untimed: Bool,  // It has a word, and nothing says when that's sung.
}
  // No word is active outside its line, however deeply its syllables are nested.
  claim every word in @words { is_within(word.active, @active) }

// Returns the places of the elements that directly hold a mark whose own time doesn't count.
pub fn Line.uncounted_time_places(self) -> List<Position> {
  @words.flat_map(word => word.uncounted_time_places())
}

// Of those elements, returns the ones that don't also hold a syllable that counts.
pub fn Line.wholly_uncounted_places(self) -> List<Position> {
  uncounted = @uncounted_time_places()
  if uncounted.is_empty() { return [] }

  counted = Set.of(@words.flat_map(word => word.counted()).map(syllable => syllable.position))
  uncounted.filter(place => not counted.has(place))
}

// Returns the lines in the order of the source. `is_scheduled` says whether an element around
// `timed` gives them their times.
pub fn flatten(timed: Timed, is_scheduled: Bool = false) -> List<Line> {
  if timed.node.kind is :container(:line) { return [line_of(timed, is_scheduled)] }
  timed.children.flat_map(child => flatten(child, is_scheduled or schedules_lines(timed.node)))
}

fn schedules_lines(node: Node) -> Bool { node.timing.is_sequence() or node.times_lyrics() }

fn line_of(timed: Timed, is_scheduled: Bool) -> Line {
  // Whatever loose marks it has, its other syllables are just the pieces of its texts.
  claim own_texts(result.words.flat_map(word => word.syllables))
    == timed_texts(timed).flat_map(pieces_of)

  var syllables = List<Syllable>(), follows_space = true
  collect(timed, edit syllables, edit follows_space, is_timed_mark: false)
  Line {
    position: timed.node.position,
    active: timed.active,
    words: words_of(syllables),
    is_untimed: not (syllables.is_empty() or is_scheduled or timed.node.holds_lyric_times()),
  }
}
