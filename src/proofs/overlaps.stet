// The terms that only the proofs about turns use.
part of overlaps

spec fn are_distinct(turns: [Turn]) -> Bool {
  every i, a in turns {
    every j, b in turns { i == j or a.line != b.line or a.voice != b.voice }
  }
}

// Whether `active` runs from the first of these syllables that the voice sings to the last.
spec fn spans(active: Interval?, voice: Voice, syllables: [Syllable]) -> Bool {
  every moment: Seconds {
    has_begun(active, moment) == (any each in syllables { has_begun(sung_by(voice, each), moment) })
      and is_unfinished(active, moment)
        == any each in syllables { is_unfinished(sung_by(voice, each), moment) }
  }
}

spec fn are_in_order(turns: [Turn]) -> Bool {
  every j, later in turns {
    every i in 0..j { not precedes(later.active.begin, turns[i].active.begin) }
  }
}

spec fn has_all_voices(turns: [Turn], line: Int, syllables: [Syllable]) -> Bool {
  every voice: Voice {
    spans(none, voice, syllables) or any turn in turns { turn.line == line and turn.voice == voice }
  }
}

spec fn interrupts(later: Turn, earlier: Turn) -> Bool {
  later.voice == earlier.voice
    and is_named_lead(later.voice)
    and is_unfinished(earlier.active, later.active.begin)
}

spec fn is_clash_of(clash: Clash, earlier: Turn, later: Turn) -> Bool {
  clash.earlier == earlier.line
    and clash.later == later.line
    and clash.voice == earlier.voice
    and clash.voice == later.voice
    and is_named_lead(clash.voice)
    and every moment: Seconds {
      is_active_at(clash.shared, moment)
        == (is_active_at(earlier.active, moment) and is_active_at(later.active, moment))
    }
}
