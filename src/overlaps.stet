// Finds the lines that the same singers would have to sing at once.
part proofs/overlaps

import ./document { Voice }
import ./interval {
  Interval, ends_before, has_begun, hull, intersection, is_active_at, is_unfinished,
}
import ./lyrics { Line }
import ./seconds { Seconds, precedes }
import ./syllables { Syllable }
import ./words { counted_in }

// The indexes of two lines that one voice would have to sing at once, and when.
pub data Clash { earlier: Size, later: Size, voice: Voice, shared: Interval }

pub fn find(lines: [Line]) -> List<Clash> {
  // Lines from different singers are never reported, and nor are lines that may be. The same named
  // leads are singing both lines for all of the time that's reported, and at no other.
  claim every clash in result {
    is_named_lead(clash.voice)
      and clash.earlier != clash.later
      and clash.earlier < lines.size
      and clash.later < lines.size
      and every moment: Seconds {
        is_active_at(clash.shared, moment)
          == (is_singing(clash.voice, lines[clash.earlier], moment)
            and is_singing(clash.voice, lines[clash.later], moment))
      }
  }

  // Whenever they're singing two lines at once, one of the two is reported.
  claim every i in 0..lines.size {
    every j in 0..lines.size {
      every voice: Voice {
        every moment: Seconds {
          if i != j
              and is_named_lead(voice)
              and is_singing(voice, lines[i], moment)
              and is_singing(voice, lines[j], moment) {
            reports(result, i, voice) or reports(result, j, voice)
          }
        }
      }
    }
  }

  turns = turns_of(lines)
  prove every i in 0..lines.size {
    every voice: Voice {
      every moment: Seconds {
        if is_singing(voice, lines[i], moment) {
          any at in 0..turns.size {
            turns[at].line == i
              and turns[at].voice == voice
              and is_active_at(turns[at].active, moment)
          }
        }
      }
    }
  }

  clashes(turns)
}

spec fn is_named_lead(voice: Voice) -> Bool { voice.singers.size > 0 and voice.layer is :lead }

spec fn reports(found: [Clash], line: Int, voice: Voice) -> Bool {
  any clash in found { clash.later == line and clash.voice == voice }
}

// A voice sings a line from its first syllable to its last, pauses and all.
spec fn is_singing(voice: Voice, line: Line, moment: Seconds) -> Bool {
  (any syllable in counted_in_line(line) { has_begun(sung_by(voice, syllable), moment) })
    and any syllable in counted_in_line(line) { is_unfinished(sung_by(voice, syllable), moment) }
}

// An untimed line takes no part in overlaps.
spec fn counted_in_line(line: Line) -> [Syllable] {
  if line.is_untimed { [] } else { line.words.flat_map(counted_in) }
}

spec fn sung_by(voice: Voice, syllable: Syllable) -> Interval? {
  if syllable.voice == voice { syllable.active } else { none }
}

// When one voice is singing the line that has this index. Unlike a row of the sheet, it leaves out
// punctuation, and has just that voice's syllables of a shared word.
data Turn { line: Size, voice: Voice, active: Interval }

// Returns the turns in the order in which they begin, and then in that of the source.
fn turns_of(lines: [Line]) -> List<Turn> {
  claim are_distinct(result) and are_in_order(result)
  claim every i, line in lines { has_all_voices(result, i, counted_in_line(line)) }
  claim every turn in result {
    turn.line < lines.size and spans(turn.active, turn.voice, counted_in_line(lines[turn.line]))
  }

  var turns = List<Turn>()
  for index, line in lines {
    invariant are_distinct(turns)
    invariant every i in 0..index { has_all_voices(turns, i, counted_in_line(lines[i])) }
    invariant every turn in turns {
      turn.line < index and spans(turn.active, turn.voice, counted_in_line(lines[turn.line]))
    }

    turns.append(time_by_voice(line).map((voice, active) => Turn { line: index, voice, active }))
  }

  sort_by_begin(edit turns)
  turns
}

fn sort_by_begin(edit turns: [Turn]) {
  claim is_permutation(turns, old turns) and are_in_order(turns)

  turns.sort_with((a, b) => a.active.begin.is_before(b.active.begin))

  // The sort's order isn't proved for a comparison that could run out of memory, so it's checked.
  for at in 1..turns.size {
    if turns[at].active.begin.is_before(turns[at - 1].active.begin) {
      panic("the turns are sorted")
    }
  }
}

fn time_by_voice(line: Line) -> Map<Voice, Interval> {
  claim every voice: Voice { spans(result.get(voice), voice, counted_in_line(line)) }

  if line.is_untimed { return Map() }

  syllables = line.words.flat_map(word => word.counted())
  var by_voice = Map<Voice, Interval>()
  for at, syllable in syllables {
    invariant every voice: Voice { spans(by_voice.get(voice), voice, syllables[..at]) }

    covered = hull(by_voice.get(syllable.voice), syllable.active) else continue
    by_voice[syllable.voice] = covered
  }

  by_voice
}

// Compares each turn with the one before it, in the same voice, that lasts the longest.
fn clashes(turns: [Turn]) -> List<Clash> {
  proved require are_in_order(turns)
  claim every clash in result {
    any j, later in turns {
      any i in 0..j { is_clash_of(clash, turns[i], later) }
    }
  }

  claim every j, later in turns {
    every i in 0..j {
      every moment: Seconds {
        if later.voice == turns[i].voice
            and is_named_lead(later.voice)
            and is_active_at(later.active, moment)
            and is_active_at(turns[i].active, moment) {
          reports(result, later.line, later.voice)
        }
      }
    }
  }

  var found = List<Clash>(), longest = Map<Voice, Size>()
  for index, later in turns {
    invariant every voice, at in longest { at < index and turns[at].voice == voice }
    invariant every clash in found {
      any j, second in turns {
        any i in 0..j { is_clash_of(clash, turns[i], second) }
      }
    }

    invariant every i in 0..index {
      if is_named_lead(turns[i].voice) {
        longest.get(turns[i].voice) is some(at) and every moment: Seconds {
          if is_unfinished(turns[i].active, moment) { is_unfinished(turns[at].active, moment) }
        }
      }
    }

    invariant every j in 0..index {
      every i in 0..j {
        if interrupts(turns[j], turns[i]) { reports(found, turns[j].line, turns[j].voice) }
      }
    }

    if later.voice.singers.is_empty() or later.voice.layer is not :lead { continue }
    if longest.get(later.voice) is some(at) {
      earlier = turns[at]
      if intersection(earlier.active, later.active) is some(shared) {
        found.push(Clash { earlier: earlier.line, later: later.line, voice: later.voice, shared })
      }

      if not ends_before(earlier.active.end, later.active.end) { continue }
    }

    longest[later.voice] = index
  }

  found
}
