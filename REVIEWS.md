# Reviews

## 2027-01-08, at 3e169d2
I read all of the code, and ran the built tool on:
- 110,000 random songs that mix timing, singers, layers, ruby and marks. I compared `words` and `check` before and after `ttml`, stamped sheets with plain ones, and a singer's sheet with the full one. The differences that I looked at are all in NOTES.md.
- odd times, every allowed character below U+FFFE as a mark, and text that looks like a stamp or a tag
- files that are empty, cut short, doubled or piped in, and `--out` to a link, a device, a folder and a full disk
- files of up to 30,000 lines or singers, 250 levels, or 5,000 digits in a time. Each took under a second.

Nothing panicked, and I found one bug, which is small.

### Bug: an untimed mark hides a lost time from the sheet's list
    <tt><body><p begin="10s" end="20s"><span begin="4s" end="5s">Hello</span><span>!</span></p></body></tt>

- **Right:** the line lasts from 10 s to 20 s, and its only word from 14 s to 15 s, as `words` says. The sheet has just the word's times, so it should list `the time that a line lasts before or after its words`. An export lists what it leaves out (NOTES.md, rule 6), and this mark adds no time to its word (rule 8). With a bare `!` in place of `<span>!</span>`, the sheet is the same and that loss is listed.
- **Seen:** `sheet --stamps words` and `--stamps syllables` list no loss at all. Plain `sheet` leaves that loss out too, and lists `the times of words and syllables`, although the row has exactly its one word's times.
- A verse's own times, and a span's, go unlisted in the same way. In the held note under 3 below, with the line ending at 20 s, the stamped sheet stops at 11 s and lists only the `style`.

### For the owner to decide
README.md or NOTES.md allows each of these, but each could hurt a user.
1. **`--singer` keeps others' syllables in a shared word, which the ticket says to leave out.** This is NOTES.md's open question, and it reaches further than "together".
   - In a script with no spaces, a line is one word. If v1 sings `君が好き` and v2 goes on with `僕も好き`, each one's sheet has `v1 & v2: 君が好き僕も好き`. So does `Wait—no`, with a singer on each side of the dash. The list has `who sings which syllable`, but the sheet doesn't show whose turn it is.
   - If v2's only syllable is never active, `--singer v2` gives the word at v1's times, and not `sings nothing`.
2. **A group's lines aren't on its members' sheets.** If a chorus is labelled with a group's id, such as `v1000`, and not `v1 v2`, `--singer v1` leaves it out, and lists it only as `what others sing`.
3. **A held note in a styling span isn't timed.** In `<p begin="10s" end="14s"><span end="1s">あ</span><span begin="1s" end="10s"><span style="s">〜</span></span></p>`, the line cuts six seconds off the `〜`. `check` passes, and `words` has the word as `whole`, ending at 11 s.
4. **`check` passes some lines that one person can't sing.** A `v1` line from 5 s to 8 s during a `v1 v2` line from 4 s to 8 s isn't reported, and nor is any overlap of unlabelled lines.
5. **A line with no times, in a song that has them, passes `check`.** If no container has times either, it's on the sheet at `[00:00.00]` and never ends, so that the sheet has no blank rows at all.
6. **Words in an element of another namespace vanish.** With XHTML's `Stay <h:i>with</h:i> me`, `words` has just "Stay" and "me", with no warning, and `check` passes. The sheet lists only `the element <h:i>`.

## 2027-01-08, a second look, at 9200b93
The code hasn't changed since the review above, so its findings stand. I read the program again, and tried what that review didn't:
- 20,000 random songs against a separate model of TTML's timing, in Python. They had nested sequences, frames, sub-frames, ticks and Apple's times, but no marks or translations. The exact word times, the full sheet, a singer's sheet, and the words after `ttml` once and twice all agreed.
- 30,000 mutations of one file against Python's XML parser. Wherever both read it, the export was well-formed, and had the same words, and the same head apart from gap 6 below. The tool also accepts some malformed XML, such as a damaged declaration or DOCTYPE.
- one word or line of 20,000 syllables, marks or ruby pairs, and 20,000 tied lines. Each took half a second at most, and ties kept their order.
- closed standard streams, a slow pipe, `--out` to a FIFO or a private file, odd file names, and misplaced options
- hand-written files with Apple's and other metadata, timed ruby, and misspelled attributes

Nothing panicked, and I found one bug, which is small.

### Bug: normalized TTML drops a namespace that its metadata needs
    <tt xmlns:dc="http://purl.org/dc/elements/1.1/" xmlns:dcterms="http://purl.org/dc/terms/"
        xmlns:xsi="http://www.w3.org/2001/XMLSchema-instance">
      <head><metadata><dc:date xsi:type="dcterms:W3CDTF">2020</dc:date></metadata></head>
      <body><p begin="1s" end="2s">Hi</p></body>
    </tt>

- **Right:** `ttml` keeps `xmlns:dcterms`, or lists it as lost. This is Dublin Core's usual way to give a date's format, and the value means nothing without its prefix. NOTES.md says that the export keeps the head and the metadata, and lists what it leaves out (rule 6).
- **Seen:** the export has `xsi:type="dcterms:W3CDTF"`, but doesn't declare `dcterms`. It lists no loss, and exits with 0. The words and times are right.

### For the owner to decide
An owner could have wanted each of these, but each could hurt a user.
1. **A singer's sheet has no blank row for a rest inside a line.** If one line has v1's "A" until 1 s, v2's "B" until 30 s, and v1's "C" until 40 s, `--singer v1` gives `[00:00.00]v1: A C`, and then `[00:40.00]`. The ticket wants a blank row "where everything that's kept has stopped, even if someone else is still singing". NOTES.md takes that to mean rows, though what the ticket keeps is syllables. Only `--stamps` shows the rest.
2. **The song's length alone hides `the song has no times`.** `<tt><body dur="180s"><p>Hello</p><p>there</p></body></tt>` passes `check`, and its sheet has every line at `[00:00.00]`, with no warning.
3. **Ruby that's timed only on its reading gets the whole line's times.** In a line from 10 s to 14 s, put an untimed base `空` after a timed `この`, and time its reading from 11 s to 16 s. `空` is stamped at 10 s, together with `この`, and `check` passes though the line cuts two seconds off the reading.
4. **A misspelled time is ignored.** In a line from 10 s to 20 s, `<span begin="2s" duration="1s">` lasts until 20 s. `check` and `words` give no warning, and the sheet lists it just as `the attribute duration`.
5. **A styled mark can make two singers' lines a mistake.** With v1 on the body and singing until 4 s, `<p begin="2s" end="6s"><span ttm:agent="v2">Go</span> <span tts:fontStyle="italic">…</span></p>` is reported as an overlap, "both are sung by v1". The sheet also gains the row `v1: …`.
6. **The exports make some small changes that they don't list.** The sheet turns ideographic and no-break spaces into ordinary ones. `ttml` moves metadata that's in no namespace, such as `<info xmlns="">`, into TTML's, which has no such element.
7. **A caption has a singer's first `ttm:name`, whatever its type.** With a family, a given and a full name in that order, Ann Lee's rows read `Lee:`. Neither README.md nor NOTES.md says so.
