# Notes

README.md explains the terms that these rules use.

## Rules that must always hold
1. A word is never active outside its parent's interval.
2. Times stay exact until export, which rounds each one once, to the nearest.
3. Syllables that touch in the source remain one word.
4. Each row of the sheet is in one voice: all of its words have the same singers, and are all lead or all background.
5. Overlapping lines from different singers are never reported as a timing mistake.
6. Nothing is lost silently. Every word that's cut off is reported, even if only a timed mark in it is cut. An export lists what it leaves out, and a mark that adds no time to its word never hides a lost time from the sheet's list.
7. Loose punctuation never changes when a sung syllable is active or who sings it, and never causes a timing mistake. Putting it in a styling span changes no word's times or singers, and adds no mistake.
8. A mark that isn't timed adds no time or singer to a word that has a letter or digit.
9. Deleting the stamps gives exactly the sheet that's written without `--stamps`.
10. Every stamp is the active begin or end of the piece beside it, rounded once from its exact time. Within a row, the stamps never go backwards, and none is earlier than the row's own time.
11. Every active syllable that a singer sings is on their own sheet.
12. `check` never passes a song that has an untimed line.

## Other rules
### Reading
- Text outside a `<p>`, an unknown or misplaced TTML element, and a malformed time are refused. An element with no namespace counts as TTML's.
- `1:02.5` and `62.5` are accepted as times. The times of regions and animations don't affect words.
- The nearest `ttm:agent` replaces those around it.
- A letter is any alphabetic character in Unicode, which includes vowel signs and numerals such as 〇.
- Text is unsung if it has the role `x-translation` or `x-roman`, or is a ruby reading. `tts:ruby` may come from a style in the head.

### Timing
- With both `end` and `dur`, the earlier wins. An end before the begin means no duration, and its words are reported as never active.
- Apart from loose punctuation, text with no end lasts as long as its container, and that doesn't count as being cut off. Directly in a sequence it has no duration.
- A span of unsung text that would never end takes no time, if the line or span directly around it holds a sung letter or digit. It doesn't keep that element open or delay its next sibling, but it lasts as any text with no end does.
- Spaces and `<br/>` take no time, so a line with no end of its own ends with its last word.

### Words and marks
- Any Unicode space, or a `<br/>`, ends a word, unless it's in the middle of unsung text. A word lasts from its earliest active syllable to its latest.
- A text of only ordinary spaces, tabs and newlines, directly inside a ruby `container`, `baseContainer` or `textContainer`, is layout and doesn't end a word, even under `xml:space="preserve"`.
- A word whose singer changes stays whole, and is credited to all of its singers. A lead and a background syllable are never joined.
- A mark that never starts, after something endless in a sequence, isn't timed, even if its span has a `dur`.
- A mark in a ruby reading or delimiter is part of that reading, and isn't loose, even in a styling span.
- A span that styles just loose punctuation is timed as that punctuation is. So an untimed span of text still has no duration in a sequence if it holds one, though any other span inside it, even an empty one, makes it endless.
- A loose mark that touches a word outside its own element is printed with that word, unless their layers differ, and changes neither its times nor its singers.

### Mistakes
- A cut is blamed on the nearest container whose own begin or end makes it, and on the begin if both ends are cut.
- For overlaps, each syllable of a shared word counts for its own singers. Singing one line during a pause in another is an overlap, even while someone else has the words between.
- `the song has no times` is reported at the body, and an untimed line before the other mistakes at the same place.

### Output
- `words` rounds to milliseconds by default. It prints `-` for no singer, no end, or no time at all. A word's state is `whole`, `cut` or `never`.
- A tie rounds to the later time. Messages are never rounded.
- A container's time before or after its words is only listed as lost if it has a `begin`, `end` or `dur` of its own. The sheet doesn't list a label that applies to no word, such as that of an untimed mark in a word that has a letter.
- Both exports drop XML comments and processing instructions, and list them.
- Each kind of loss is listed once, with its first three places and a count of the rest. An export exits with 0 whatever it lists.
- `--out` is written whole or not at all, and can't be the input file, even if that's redirected to standard input. A file that's piped in can't be recognized.

### Normalized TTML
- Normalized TTML rounds to milliseconds, and keeps the head, the other attributes and the metadata, but no animations.
- Normalized TTML declares each namespace on its root, in order of first use, by a name or by a kept attribute's value that begins with a declared prefix and a colon. It drops other declarations. A prefix's first use fixes its meaning. A later name gets another prefix, and a later value is listed, as in `the namespace prefix dcterms`.
- If the source's root has TTML's namespace, an element with none keeps none in normalized TTML, at any depth inside `<metadata>`. Anywhere else it's written as TTML's.
- In normalized TTML only the element directly around a text has times, since a container's begin would shift them. In Apple's files containers keep theirs too. Text that's never active is kept, with no duration.
- If no body, verse, line or span has a time or is a sequence, normalized TTML has no times either. Its list of losses is the same as if it had them. So are its spans, except where a mark could read back in another voice: a line's marks stay loose if one's word touches another word, or is only marks and follows another voice's, and a span of marks that has no label keeps `timeContainer="par"`.
- An untimed mark in a word that has a letter is written in a bare span inside the one with its times, so that it stays untimed. A timed mark that's written with no duration stops counting.
- In a ruby container, normalized TTML puts a space that ends a word in a bare span. It keeps the layout, unless the container has text of its own.
- Normalized TTML puts each loose mark in a span with its syllable's times and labels, except in a line of plain text. Where that could change a word or add a mistake, as with a shared word, a mark that has another word's times, or a spaced mark that's never active, the line's marks stay loose, and their times are listed as lost.
- A span that styles a loose mark stays around the mark's timed span, and has no times itself, even in Apple's files.
- Normalized TTML is never too deep to read back. A span that won't fit is merged with its parent, whose times are listed as lost. If it's a loose mark's, the line's marks stay loose.

### The sheet
- The sheet rounds to hundredths. A row begins with its earliest word, and rows are in order of time.
- The sheet prints a word whole if any of it is active, and otherwise leaves it out and lists it. That goes for a spaced mark too.
- A spaced mark beside a shared word has only its own syllable's singers, so it's on their row of the sheet.
- On the sheet's list, the time of a container's words, or of a row's, is that of the syllables that count. So a span that has a time, and holds only an untimed mark of a sung word, is listed.

### Stamps
These rules compare rounded times, within one row.
- With `words`, each word is a *piece*, with its active times. A word of only loose marks is no piece.
- With `syllables`, a word is divided just before each active syllable that counts for its times, except the first, and each piece has that syllable's active times. Any other syllable stays in the piece before it, or else the first.
- A piece's stamps go directly before and after it. Successive pieces with the same begin and end become one, with whatever is between them.
- A row is out of order if a piece would begin earlier than the one before it.
- Text looks like a stamp if it has `<`, then digits 0 to 9, then a colon, even if its row has no stamps or the colon is the caption's own. The refusal has the line of the first such row. Only a row that's written is refused, and the title is no row.
- `the times of words and syllables` is listed only for a row whose words are out of order, and not for a row of only loose marks, though neither has stamps.
- `the times of syllables` is listed if a piece holds an active syllable that counts for its word's times, and whose times differ from the piece's.
- A row's end isn't listed if its last stamp gives it. Rounding is listed if it changes a time that a stamp stands for.
- A stamp stands for every time that a player gets from it: those of all the words and syllables in its piece that round to the piece's, and an end that has no stamp because the next piece begins then.

### A singer's own sheet
- The ID of `--singer` is compared exactly, and is never a list. The `-` that `words` prints for no singer is no id.
- A singer gets each word that `words` credits to them, even if their own syllable is never active. Nobody gets a word for a mark that adds no singer to it.
- If they sing nothing, nothing is written, and no mistakes or losses are listed.
- `what others sing` is listed at each line that has a row left out, even one with no singer or of only loose marks.
- A row's times, ends and rounding are listed only if it's written, going by this sheet's own rows. Every other loss is the full sheet's, including who sings which syllable of a word that's left out, and a container's time before or after its words.
