// Finds the syllable that each piece of loose punctuation belongs to.
import ./syllables { Syllable, are_within }
import ./interval { Interval }

// Gives the loose mark at each of these indexes the voice and timing of the syllable that it
// belongs to. `syllables` are all those in the nearest element around the marks that holds singing.
pub fn attach(marks: [Size], edit syllables: [Syllable]) {
  proved require every at in marks { at < syllables.size and syllables[at].kind is :loose_mark }
  claim every outer: Interval? {
    if are_within(old syllables, outer) { are_within(syllables, outer) }
  }

  // Only loose marks change, and they stay loose.
  claim every at, was in old syllables {
    if was.kind is :loose_mark { syllables[at].kind is :loose_mark } else { syllables[at] == was }
  }

  owners = find_owners(syllables)
  for at in marks {
    syllables[at] = syllables[at].attached_to(syllables[owners[at]])
  }
}

// Returns, for each index, the index of the syllable that a loose mark there belongs to.
fn find_owners(syllables: [Syllable]) -> List<Size> {
  var touched_after = List<Size?>.filled(syllables.size, none), next: Size? = none
  for at, syllable in reverse syllables {
    if syllable.kind is not :loose_mark { next = at }
    touched_after[at] = next
    if syllable.follows_space { next = none }
  }

  var nearest = syllables.find_where(syllable => syllable.kind is :sung)
    else panic("loose punctuation is beside singing")
  var owners = List<Size>(), touched_before: Size? = none
  for at, syllable in syllables {
    if syllable.follows_space { touched_before = none }
    if syllable.kind is not :loose_mark { touched_before = at }
    if syllable.kind is :sung { nearest = at }

    // Brackets around a timed ♪ touch nothing that's sung, but are in one word with it.
    touched = [touched_before, touched_after[at]].filter_map(index => index)
    owners.push(
      touched.first_where(index => syllables[index].kind is :sung) else touched.first() else nearest
    )
  }

  owners
}
