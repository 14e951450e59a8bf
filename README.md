# lyricflat

Resolves the nested timing of TTML lyrics into absolute word times, finds words that their containers cut off, and exports normalized TTML or a simple timed sheet that keeps singers and background vocals apart.

    stet build -o tmp/lyricflat
    tmp/lyricflat check examples/duet.ttml                  # timing mistakes
    tmp/lyricflat words examples/duet.ttml --exact          # each word's times, tab-separated
    tmp/lyricflat ttml examples/duet.ttml -o tmp/flat.ttml  # normalized TTML
    tmp/lyricflat sheet examples/duet.ttml                  # an LRC sheet

The last of those prints:

    [ti:Harbor Lights]
    [00:10.00]Ann: Stay tonight
    [00:12.00]Ann (background): (stay)
    [00:12.50]Ben: Or forever
    [00:15.50]

Both exports list the mistakes, and what the export loses, on standard error, by line and column. Here that list begins:

    examples/duet.ttml:19:60: "ever" in "forever" is cut off by the line at 18:7: timed from 00:14+1/6 to 00:16+1/6, but active from 00:14+1/6 to 00:15.500
    lost: which voices share a line (at 12:7)
    lost: the times of words and syllables (at 12:7, 18:7)

- `begin`, `end`, `dur` and `timeContainer` work as in TTML, in clock times, offsets, frames or ticks. Singers come from `ttm:agent`, and background vocals from `ttm:role="x-bg"`.
- In Apple's lyric files, which have `itunes:timing`, every time counts from the start of the song. `--times absolute` or `--times relative` overrides that.
- A file named `-` is standard input.
- The exit code is 1 if `check` finds a mistake, 2 for bad input or options, and 3 if the output or an export's list can't be written.

## Lines with no times
A line with a word is *untimed* if neither it, any span in it, nor any verse around it has a `begin`, `end` or `dur`, and no verse or body around it is a sequence. It's reported as `this line has no times`, and takes no part in overlaps. If no verse, line or span has a time, the one report is `the song has no times`, even if the body has a length.

**A forgotten line in a timed verse or a sequence isn't found,** since it gets its times from there.

`words` and the exports still have an untimed line, for as long as the body lasts. Normalized TTML writes those times out, so run `check` on the source.

## Word and syllable times
For karaoke players, `sheet --stamps words` and `--stamps syllables` put *stamps* in each row (enhanced LRC). By syllable, the first row above is:

    [00:10.00]Ann: <00:10.00>Stay <00:11.00>to<00:11.33>night<00:13.00>

- Each begin is stamped, and so is an end that comes before a pause or is the row's last. Neighbors with the same times share their stamps. Loose punctuation gets none.
- A row whose syllables are out of order is stamped by word, and one whose words are has no stamps. The times that this loses are listed, as is an end that overlaps the next word or syllable.
- A song is refused if a row's own text or caption has what a player would take for a stamp, such as `<10:`.

NOTES.md has the exact rules.

## A sheet for each singer
`sheet --singer ID` keeps just the rows that one singer sings, as lead or background, alone or with others. ID is an id as `words` prints it, and not a name. With `--singer v1`, the sheet above is:

    [ti:Harbor Lights]
    [00:10.00]Ann: Stay tonight
    [00:12.00]Ann (background): (stay)
    [00:14.00]

- The title, the captions and the order are the full sheet's. A blank row marks where this sheet's rows have all stopped.
- **A word that's shared between singers is whole on each one's sheet,** since syllables that touch remain one word.
- The mistakes are the whole song's. The losses gain `what others sing`, and have a row's times only if it's written.
- A sheet with no rows is refused as bad input, with `ID sings nothing`.

## Held notes and other marks
A mark that touches a word is part of it. It's *timed* if the span directly around it holds no sung letter or digit, and that span's own `end` or `dur` gives it some duration before any cut. A timed mark, such as the `〜` that holds `あ〜`, counts like any other syllable. Any other mark adds no time or singer to a word that has a letter or digit, and isn't checked there.

## Loose punctuation
Files that time only their words leave commas, dashes and brackets outside the spans. A text between two tags is *loose punctuation* if it has no letter or digit, and the line or span directly around it holds a sung one elsewhere. Translations and readings aren't sung.

Spans that *only style* may stand between the two, as in `<span tts:fontStyle="italic">…</span>`. Such a span holds no sung letter or digit, and has no `begin`, `end`, `dur`, `timeContainer`, `ttm:agent` or `ttm:role`. It needn't have any attribute. Normalized TTML keeps its style.

Loose punctuation takes no time, and is never reported as a mistake. Each piece of it, between spaces, has the times, singers, layer and state of one sung syllable in the nearest line or span around it that holds any:
1. the one that it touches, directly or through other loose punctuation, or the earlier if it touches two
2. otherwise the nearest before it, or else the nearest after it

A spaced mark keeps its own row in `words`. A mark in a line of only marks, or in a span of them that does more than style, such as a timed `♪`, isn't loose. As a word by itself it has its own times and is checked, and loose marks that touch nothing else go with it.

**The rule is a guess,** from where a mark is and not from what it means. In `dit « oui »` the spaced `«` goes with "dit", though it opens "oui". To choose for yourself, put the mark inside its word's span.

## What's proved
The proofs begin once the file is parsed, and end before anything is printed. They don't cover normalized TTML. Every rule below also relies on these, which are only tested:
- inheriting singers, and telling lead vocals, background vocals and translations apart
- telling a letter from a mark, which marks are loose or timed, and which spans only style
- collecting every line from the verses, and passing each step's result on to the next

A syllable *counts* unless it's a loose mark, or an untimed mark in a word that has a letter or digit.

**Times**
- No span, line or verse is active outside its parent's interval, and no word outside its line's. Cutting an interval keeps just the moments that it shares with its parent's. Working out each element's own begin and end is only tested.
- Adding and scaling times is exact, and so is telling which is earlier. (That reducing a fraction leaves no remainder is checked on every call.) Recognizing two times as equal is only tested.
- Rounding is off by at most half a step, and never swaps two times.

**Words**
- Joining syllables loses and reorders none, and ends a word only at a space or between a lead and a background vocal. Finding the spaces in the source is only tested.
- A word that has a letter or digit has just the times and singers of its syllables that count. Whether it's called `whole` or `cut` is only tested.
- Adding, changing or removing loose punctuation, along with any spans that style just it, changes no other syllable's times, singers or layer, or whether it's cut off. A loose mark adds no time or singer to a word that has anything else in it. Which syllable a mark belongs to, and that it never joins or splits two words, are only tested.

**Mistakes**
- A line is reported as an overlap only if the same lead singers are singing it and another line at once. The time given is exactly the time that the two share. Whenever two lines overlap like that, at least one of them is reported. (That the lines are in order of time is checked on every call.)
  - The singers have to be named, and exactly the same, so `v1` never overlaps `v1 v2`.
  - They're singing a line from their first syllable in it that counts to their last, pauses and all. Nobody is singing an untimed line.
- Each syllable that counts has one report if it's cut off or never active, and each untimed line has one. Apart from overlaps, nothing else is reported, unless the song has no times. Then that's reported first, and untimed lines and overlaps aren't. Either way, a song with an untimed line has a mistake.
- Whether a song or a line has times, a report's wording, and which container it blames, are only tested.

**The sheet**
- Every active word is in a row of the full sheet. The place of every other word is on the list of losses, though the printed list shows just three places for each loss.
- A row's words all have the same singers, and their syllables are all lead or all background. The row's time covers each word. That it's no longer than its words, and that they're in order and not repeated, are only tested.
- A row's stamps never go backwards, and none is earlier than the row's own time. Each is the active begin or end of one of that row's words, or of a syllable that counts there, rounded once to the nearest hundredth. Where the stamps go in the text, which times get one, when a row falls back, and that stamps change nothing else on the sheet, are only tested.
- With `--singer`, the rows are just those of the full sheet that have that singer, in the same order. Each line that has a row left out is listed under `what others sing`, and `sings nothing` comes just when no row is theirs.
- Every active syllable of theirs that counts is in one of those rows, with its whole word. **Those rows can have other singers' syllables too.** Each word there has a syllable or a mark of theirs, but it may be one that's never active.
- The captions, the blank rows and every other kind of loss are only tested.

## What's only tested
Generated songs have relative or absolute times, several verses, duets, background vocals, translations, readings, indented ruby, line breaks, spaces inside texts, punctuation, styles and animations. On each of them:
- The table of words, the whole sheet and its list of losses (plain, and with each kind of stamps), and each mistake's place and active time are compared with a plain model.
- So are each singer's sheet and its losses. Its rows also have to be the full sheet's rows that name that singer.
- Deleting the stamps has to give the plain sheet, and the printed ones have to be in order.
- The container that's blamed for cutting a syllable short has to begin or end at the cut.
- Normalized TTML is read back and compared with its source. Whatever times it drops or rounds have to be on its list of losses, and metadata has to describe the same text. With the song's times and sequences taken out, the export has to have no times, and the same words and mistakes.
- The song is read with and without its loose punctuation, and has to have the same words and mistakes. The same goes for that punctuation in spans that only style, and for an endless translation or reading after each letter.
- A forgotten line has to add its own report, and change no other. An untimed mark at the end of a line's last word has to change nothing on a sheet's list.

Other tests add an attribute, an element, a text or a comment at each place in a small song, and each export has to keep it or list a loss. Finding ruby readings and containers is tested on generated styles. In generated metadata, each element has to keep its namespace, and each value's prefix has to keep its meaning or be listed. Reading and writing XML and times, the title, the singers' names and refusing text that looks like a stamp are tested by examples. A file of 3 MB and 30,000 lines takes about a second, and 350 to 600 MB of memory.
