// Why choosing a singer's rows by their voice misses none of their syllables.
part of sheet

proof fn credits_singer(word: Word, singer: Text) {
  claim if is_active_for(word, singer) {
    word.active is not none and word.voice.singers.has(singer)
  }
}

// This is what `parts.split` claims of `sung`, and `rows` of `own`.
spec fn are_chosen_from(own: [Row], sung: [Part], lines: [Line], singer: Text) -> Bool {
  own.filter_map(row => row.part) == sung.filter(part => part.voice.singers.has(singer))
    and every line in lines { parts.has_active_words(sung, line.position, line.words) }
}

proof fn keeps_singing(lines: [Line], sung: [Part], own: [Row], singer: Text) {
  require are_chosen_from(own, sung, lines, singer)
  claim has_singing(own, lines, singer)

  prove every part in sung {
    if part.voice.singers.has(singer) {
      any row in own { row.part is some(kept) and kept == part }
    }
  }

  prove every word: Word {
    if is_active_for(word, singer) { word.active is not none and word.voice.singers.has(singer) }
  } by {
    credits_singer(word, singer)
  }
}
