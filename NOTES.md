# Notes

## Open questions
- **Do syllables that touch stay one word when the voice changes between them?** If the singer changes, they do, and the word is credited to all of its singers. A lead and a background syllable are never joined, since files often have no space before a background vocal.
- **Which overlaps are mistakes?** Only those between the lead vocals of two lines that name exactly the same singers. Lines with no label may have different singers, so they aren't reported.
- **Does a space between timed words keep a line open?** Read strictly, TTML says that it does, so a line with no end of its own would never end. Here spaces and `<br/>` take no time, and such a line ends with its last word.

## Rules that must always hold
1. A word is never active outside its parent's interval.
2. Times stay exact until export, which rounds each one once, to the nearest.
3. Syllables that touch in the source remain one word.
4. Different singers, and lead and background vocals, never share a row of the sheet.
5. Overlapping lines from different singers are never reported as a timing mistake.
6. Nothing is lost silently: every word that's cut off is reported, and an export lists what it leaves out.
