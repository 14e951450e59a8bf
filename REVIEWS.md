# Reviews

## 2027-01-08, at 3e169d2
I read all of the code, and ran the built tool on:
- 110,000 random songs that mix timing, singers, layers, ruby and marks. I compared `words` and `check` before and after `ttml`, stamped sheets with plain ones, and a singer's sheet with the full one. The differences that I looked at are all in NOTES.md.
- odd times, every allowed character below U+FFFE as a mark, and text that looks like a stamp or a tag
- files that are empty, cut short, doubled or piped in, and `--out` to a link, a device, a folder and a full disk
- files of up to 30,000 lines or singers, 250 levels, or 5,000 digits in a time. Each took under a second.

Nothing panicked, and I found one bug, which is small.

### Bug: an untimed mark hides a lost time from the sheet's list
    <tt><body><p begin="10s" end="20s"><span begin="4s" end="5s">Hello</span><span>!</span></p></body></tt>

- **Right:** the line lasts from 10 s to 20 s, and its only word from 14 s to 15 s, as `words` says. The sheet has just the word's times, so it should list `the time that a line lasts before or after its words`. An export lists what it leaves out (NOTES.md, rule 6), and this mark adds no time to its word (rule 8). With a bare `!` in place of `<span>!</span>`, the sheet is the same and that loss is listed.
- **Seen:** `sheet --stamps words` and `--stamps syllables` list no loss at all. Plain `sheet` leaves that loss out too, and lists `the times of words and syllables`, although the row has exactly its one word's times.
- A verse's own times, and a span's, go unlisted in the same way. In the held note under 3 below, with the line ending at 20 s, the stamped sheet stops at 11 s and lists only the `style`.

### For the owner to decide
README.md or NOTES.md allows each of these, but each could hurt a user.
1. **`--singer` keeps others' syllables in a shared word, which the ticket says to leave out.** This is NOTES.md's open question, and it reaches further than "together".
   - In a script with no spaces, a line is one word. If v1 sings `君が好き` and v2 goes on with `僕も好き`, each one's sheet has `v1 & v2: 君が好き僕も好き`. So does `Wait—no`, with a singer on each side of the dash. The list has `who sings which syllable`, but the sheet doesn't show whose turn it is.
   - If v2's only syllable is never active, `--singer v2` gives the word at v1's times, and not `sings nothing`.
2. **A group's lines aren't on its members' sheets.** If a chorus is labelled with a group's id, such as `v1000`, and not `v1 v2`, `--singer v1` leaves it out, and lists it only as `what others sing`.
3. **A held note in a styling span isn't timed.** In `<p begin="10s" end="14s"><span end="1s">あ</span><span begin="1s" end="10s"><span style="s">〜</span></span></p>`, the line cuts six seconds off the `〜`. `check` passes, and `words` has the word as `whole`, ending at 11 s.
4. **`check` passes some lines that one person can't sing.** A `v1` line from 5 s to 8 s during a `v1 v2` line from 4 s to 8 s isn't reported, and nor is any overlap of unlabelled lines.
5. **A line with no times, in a song that has them, passes `check`.** If no container has times either, it's on the sheet at `[00:00.00]` and never ends, so that the sheet has no blank rows at all.
6. **Words in an element of another namespace vanish.** With XHTML's `Stay <h:i>with</h:i> me`, `words` has just "Stay" and "me", with no warning, and `check` passes. The sheet lists only `the element <h:i>`.
