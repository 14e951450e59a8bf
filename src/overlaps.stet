// Finds the lines that the same singers would have to sing at once.
import ./document { Voice }
import ./interval {
  Interval, ends_before, has_begun, hull, intersection, is_active_at, is_unfinished,
}
import ./lyrics { Line, Word }
import ./seconds { Seconds }

// The indexes of two lines that one voice would have to sing at once, and when.
pub data Clash { earlier: Size, later: Size, voice: Voice, shared: Interval }

pub fn find(lines: [Line]) -> List<Clash> {
  // Lines from different singers are never reported, and nor are lines that may be. The same named
  // leads are singing both lines for all of the time that's reported, and at no other.
  claim every clash in result {
    is_named_lead(clash.voice)
      and clash.earlier != clash.later
      and clash.earlier < lines.size
      and clash.later < lines.size
      and every moment: Seconds {
        is_active_at(clash.shared, moment)
          == (is_singing(clash.voice, lines[clash.earlier].words, moment)
            and is_singing(clash.voice, lines[clash.later].words, moment))
      }
  }

  clashes(turns_of(lines))
}

spec fn is_named_lead(voice: Voice) -> Bool { voice.singers.size > 0 and voice.layer is :lead }

// A voice sings a line from its first word to its last, pauses and all.
spec fn is_singing(voice: Voice, words: [Word], moment: Seconds) -> Bool {
  (any word in words { has_begun(sung_by(voice, word), moment) })
    and any word in words { is_unfinished(sung_by(voice, word), moment) }
}

// Nobody sings loose punctuation.
spec fn sung_by(voice: Voice, word: Word) -> Interval? {
  is_sung = any syllable in word.syllables { not syllable.is_loose }
  if is_sung and word.voice == voice { word.active } else { none }
}

// When one voice is singing the line that has this index. Unlike a row of the sheet, it leaves out
// the words that are just loose punctuation.
data Turn { line: Size, voice: Voice, active: Interval }

spec fn are_distinct(turns: [Turn]) -> Bool {
  every i, a in turns {
    every j, b in turns { i == j or a.line != b.line or a.voice != b.voice }
  }
}

spec fn spans(active: Interval?, voice: Voice, words: [Word]) -> Bool {
  every moment: Seconds {
    has_begun(active, moment) == (any word in words { has_begun(sung_by(voice, word), moment) })
      and is_unfinished(active, moment)
        == any word in words { is_unfinished(sung_by(voice, word), moment) }
  }
}

// Returns the turns in the order in which they begin, and then in that of the source.
fn turns_of(lines: [Line]) -> List<Turn> {
  claim are_distinct(result)
  claim every turn in result {
    turn.line < lines.size and spans(turn.active, turn.voice, lines[turn.line].words)
  }

  var turns = List<Turn>()
  for index, line in lines {
    invariant are_distinct(turns)
    invariant every turn in turns {
      turn.line < index and spans(turn.active, turn.voice, lines[turn.line].words)
    }

    turns.append(time_by_voice(line.words)
      .map((voice, active) => Turn { line: index, voice, active }))
  }

  turns.sort_with((a, b) => a.active.begin.is_before(b.active.begin))
  turns
}

fn time_by_voice(words: [Word]) -> Map<Voice, Interval> {
  claim every voice: Voice { spans(result.get(voice), voice, words) }

  var by_voice = Map<Voice, Interval>()
  for at, word in words {
    invariant every voice: Voice { spans(by_voice.get(voice), voice, words[..at]) }

    if word.is_loose() { continue }
    covered = hull(by_voice.get(word.voice), word.active) else continue
    by_voice[word.voice] = covered
  }

  by_voice
}

// `turns` are in the order in which they begin. Each is compared with the one before it, in the
// same voice, that lasts the longest.
fn clashes(turns: [Turn]) -> List<Clash> {
  claim every clash in result {
    any j, later in turns {
      any i in 0..j { is_clash_of(clash, turns[i], later) }
    }
  }

  var found = List<Clash>(), longest = Map<Voice, Size>()
  for index, later in turns {
    invariant every voice, at in longest { at < index and turns[at].voice == voice }
    invariant every clash in found {
      any j, second in turns {
        any i in 0..j { is_clash_of(clash, turns[i], second) }
      }
    }

    if later.voice.singers.is_empty() or later.voice.layer is not :lead { continue }
    if longest.get(later.voice) is some(at) {
      earlier = turns[at]
      if intersection(earlier.active, later.active) is some(shared) {
        found.push(Clash { earlier: earlier.line, later: later.line, voice: later.voice, shared })
      }

      if not ends_before(earlier.active.end, later.active.end) { continue }
    }

    longest[later.voice] = index
  }

  found
}

spec fn is_clash_of(clash: Clash, earlier: Turn, later: Turn) -> Bool {
  clash.earlier == earlier.line
    and clash.later == later.line
    and clash.voice == earlier.voice
    and clash.voice == later.voice
    and is_named_lead(clash.voice)
    and every moment: Seconds {
      is_active_at(clash.shared, moment)
        == (is_active_at(earlier.active, moment) and is_active_at(later.active, moment))
    }
}
