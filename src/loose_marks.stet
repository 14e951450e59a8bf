// Finds the syllable that each piece of loose punctuation belongs to.
import ./syllables { Syllable, are_within }
import ./interval

// Gives the loose mark at each of these indexes the voice and timing of the syllable that it
// belongs to. `syllables` are all those in the nearest element around the marks that holds singing.
pub fn attach(marks: [Size], edit syllables: [Syllable]) {
  proved require every at in marks { at < syllables.size and syllables[at].is_loose }
  claim every outer: interval.Interval? {
    if are_within(old syllables, outer) { are_within(syllables, outer) }
  }

  // Only loose marks change, and they stay loose.
  claim every at, was in old syllables {
    if was.is_loose { syllables[at].is_loose } else { syllables[at] == was }
  }

  owners = find_owners(syllables)
  for at in marks {
    syllables[at] = syllables[at].attached_to(syllables[owners[at]])
  }
}

// Returns, for each index, the index of the syllable that a loose mark there belongs to.
fn find_owners(syllables: [Syllable]) -> List<Size> {
  var touched_after = List<Size?>.filled(syllables.size, none), next: Size? = none
  for at, syllable in reverse syllables {
    if not syllable.is_loose { next = at }
    touched_after[at] = next
    if syllable.follows_space { next = none }
  }

  var nearest = syllables.find_where(syllable => syllable.is_sung)
    else panic("loose punctuation is beside singing")
  var owners = List<Size>(), touched_before: Size? = none
  for at, syllable in syllables {
    if syllable.follows_space { touched_before = none }
    if not syllable.is_loose { touched_before = at }
    if syllable.is_sung { nearest = at }

    // Brackets around a timed ♪ touch nothing that's sung, but are in one word with it.
    touched = [touched_before, touched_after[at]].filter_map(index => index)
    owners.push(
      touched.first_where(index => syllables[index].is_sung) else touched.first() else nearest
    )
  }

  owners
}
