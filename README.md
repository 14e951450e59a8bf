# lyricflat

lyricflat is a command for people who prepare timed song lyrics. It reads TTML, an XML format for timed text in which verses contain lines, and lines contain words or syllables. A TTML time can count from the element around it or follow the one before it, so it's hard to see when a word is sung, or that its line ends before it does.

lyricflat works out each word's time from the start of the song, and reports timing mistakes. It can then export the song as simpler TTML, or as LRC, a plain text format for music players in which each row begins with its time. An export lists what it loses.

## An example
This song is in examples/duet.ttml:

```xml
<?xml version="1.0" encoding="UTF-8"?>
<tt xmlns="http://www.w3.org/ns/ttml" xmlns:ttm="http://www.w3.org/ns/ttml#metadata" xml:lang="en">
  <head>
    <metadata>
      <ttm:title>Harbor Lights</ttm:title>
      <ttm:agent xml:id="v1" type="person"><ttm:name type="full">Ann</ttm:name></ttm:agent>
      <ttm:agent xml:id="v2" type="person"><ttm:name type="full">Ben</ttm:name></ttm:agent>
    </metadata>
  </head>
  <body ttm:agent="v1">
    <div begin="10s">
      <p dur="4s">
        <span timeContainer="seq">
          <span dur="1s">Stay</span> <span dur="10f">to</span><span dur="50f">night</span>
        </span>
        <span ttm:role="x-bg" begin="2s" end="4s">(stay)</span>
      </p>
      <p begin="2.5s" dur="3s" ttm:agent="v2" timeContainer="seq">
        <span dur="20f">Or</span> <span dur="1s">for</span><span dur="2s">ever</span>
      </p>
    </div>
  </body>
</tt>
```

A `<div>` is a verse, a `<p>` is a line, and a `<span>` is part of a line. These and the `<body>` are the *containers*. `begin`, `end` and `dur` (duration) give their times, here in seconds (`s`) and in frames (`f`) of 1/30 of a second. `timeContainer="seq"` makes a container a *sequence*, whose children follow one another. `ttm:agent` names the singers by their ids, and `ttm:role="x-bg"` marks a background vocal. Those two attributes are *labels*, which pass down to all that's inside the element.

Build the command from the top of the project, and list the song's words:

    $ stet build -o tmp/lyricflat
    $ tmp/lyricflat words examples/duet.ttml
    line	begin	end	singers	layer	state	word
    1	10.000	11.000	v1	lead	whole	Stay
    1	11.000	13.000	v1	lead	whole	tonight
    1	12.000	14.000	v1	background	whole	(stay)
    2	12.500	13.167	v2	lead	whole	Or
    2	13.167	15.500	v2	lead	cut	forever

The columns are separated by tabs, and the times are in seconds. A word's *layer* is lead or background, and its *state* says how much of its time it gets. A word is *active*, or being sung, only while every container around it is. Ben's line ends before "forever" does, so that word is *cut off*, which is a mistake:

    $ tmp/lyricflat check examples/duet.ttml
    examples/duet.ttml:19:60: "ever" in "forever" is cut off by the line at 18:7: timed from 00:14+1/6 to 00:16+1/6, but active from 00:14+1/6 to 00:15.500

`19:60` is a line and a column of the file. Times stay exact until they're exported, so `00:14+1/6` is a sixth of a second after 14 seconds.

The LRC export is called the *sheet*. It has a row for each *voice* in each line, where a voice is a set of singers, singing either lead or background. A row's *caption* names its voice, and a blank row marks where everyone stops.

    $ tmp/lyricflat sheet examples/duet.ttml 2> tmp/losses.txt
    [ti:Harbor Lights]
    [00:10.00]Ann: Stay tonight
    [00:12.00]Ann (background): (stay)
    [00:12.50]Ben: Or forever
    [00:15.50]

An export prints the song's mistakes on standard error, and then its *losses*, which are the things that it leaves out:

    $ grep lost: tmp/losses.txt
    lost: which voices share a line (at 12:7)
    lost: the times of words and syllables (at 12:7, 18:7)
    lost: the end of a row that doesn't stop where the next begins (at 12:7)
    lost: the grouping of lines into verses (at 11:5)
    lost: the attribute xml:lang (at 2:1)
    lost: the list of singers, apart from the names on the rows (at 6:7, 7:7)

## Commands and options
| Command | What it does |
|-|-|
| `check FILE` | It reports the timing mistakes. |
| `words FILE` | It lists each word's times, as exact fractions if you add `--exact`. |
| `sheet FILE` | It writes the sheet. `--stamps` and `--singer` are described below. |
| `ttml FILE` | It writes *normalized TTML*, in which every time counts from the start of the song, and every line names its singers. |

- A FILE of `-` is standard input, and `-o PATH` or `--out PATH` saves the output in a file.
- Times work as they do in TTML, and may be clock times, offsets, frames or ticks. In Apple's lyric files, which have the attribute `itunes:timing`, every time counts from the start of the song. `--times absolute` reads any file that way, and `--times relative` reads any file in the standard way.
- The exit code is 1 if `check` finds a mistake, 2 for bad input or options, and 3 if the output or an export's list can't be written.

### Word and syllable times
For karaoke players, `sheet --stamps words` and `--stamps syllables` put times called *stamps* inside each row. That format is known as enhanced LRC. By syllable, the first row above is:

    [00:10.00]Ann: <00:10.00>Stay <00:11.00>to<00:11.33>night<00:13.00>

Each begin is stamped, and so is an end that comes before a pause or is the row's last. Neighbors with the same times share their stamps. A row whose syllables are out of order is stamped by word, and one whose words are has no stamps. The times that this loses are listed, as is an end that overlaps the next word or syllable.

### A sheet for each singer
`sheet --singer ID` keeps just the rows that one singer sings, as lead or background, alone or with others. ID is an id as `words` prints it, and not a name. With `--singer v1`, the sheet above is:

    [ti:Harbor Lights]
    [00:10.00]Ann: Stay tonight
    [00:12.00]Ann (background): (stay)
    [00:14.00]

The title, the rows and their order are the full sheet's, but a blank row marks where this sheet's rows have all stopped. A word that's shared between singers is whole on each one's sheet. The mistakes are the whole song's, and the losses gain `what others sing`. A sheet with no rows is refused as bad input, with the message `ID sings nothing`.

## How lyrics are read
A *syllable* is a run of text with no space or tag in it, and syllables that touch make one *word*. Translations and readings (guides to pronunciation, such as the small *ruby* text above Japanese) are *unsung*, and aren't words. Any other syllable is *sung* if it has a letter or digit, and is otherwise a *mark*. A mark that touches a word is part of it. There are three kinds.

- **A timed mark** has a duration of its own, like the `〜` that holds the note in `あ〜`. The span directly around it holds no sung letter or digit, and that span's own `end` or `dur` gives it some duration before any cut.
- **A loose mark** is one that's left outside the words' spans, as commas and brackets often are. A text between two tags is *loose punctuation* if it has no letter or digit, and the line or span directly around it holds a sung one elsewhere. Only *styling spans* may stand between the two, as in `<span tts:fontStyle="italic">…</span>`. A styling span is any span that holds no sung letter or digit, and has no `begin`, `end`, `dur`, `timeContainer`, `ttm:agent` or `ttm:role`.
- **An untimed mark** is any other.

A syllable *counts* unless it's a loose mark, or an untimed mark in a word that has a letter or digit. Only syllables that count are checked, and a word gets its times and singers from them.

Loose punctuation takes no time. Each loose mark has the times, voice and state of one sung syllable in the nearest line or span around it that holds any. That's the one that it touches, directly or through other loose marks, or the earlier if it touches two. If it touches none, it's the nearest before it, or else the nearest after it. The exception is a loose mark that touches nothing sung, but does touch another kind of mark. It goes with that mark, so that `(♪)` stays one word. A mark with spaces around it is a word by itself, and has its own row in `words`.

## What `check` reports
- It reports each syllable that counts and is cut off or never active.
- It reports an *overlap*, where the same named lead singers would be singing two lines at once. Lines from different singers may overlap freely.
- It reports each *untimed line*, as `this line has no times`. A line with a word is untimed if neither it, any span in it, nor any verse around it has a `begin`, `end` or `dur`, and no verse or body around it is a sequence. It takes no part in overlaps.
- If a song has a word, but no verse, line or span has a time, it reports `the song has no times` in place of untimed lines and overlaps, even if the body has a length.

## Limits
**Input**
- A file has to be UTF-8, and on TTML's usual time base, `media`. It can't have DOCTYPE declarations.
- It may be at most 256 elements deep, a time may have at most 5,000 digits in a row, and a `ttm:agent` may name at most 64 different singers.
- Text in an element of another namespace, such as XHTML's, isn't read as lyrics.
- The whole file is held in memory. One of 3 MB and 30,000 lines takes about a second, and 350 to 600 MB.
- Which syllable a loose mark belongs to is a guess, from where it is and not from what it means. In `dit « oui »` the spaced `«` goes with "dit", though it opens "oui". To choose for yourself, put the mark inside its word's span.

**Mistakes that aren't found**
- A misspelled time attribute, such as `duration`, is ignored by `check`.
- A held note in a styling span inside its timed span is untimed, so a cut in it isn't reported.
- A line whose times were forgotten isn't found in a timed verse or a sequence, since it gets its times from there.
- `words` and the exports keep an untimed line, for as long as the body lasts. Normalized TTML writes those times out, so run `check` on the source.
- An overlap needs singers who are named, and exactly the same, so `v1` never overlaps `v1 v2`.

**The sheet**
- A caption has the singer's first `ttm:name`, even a family name.
- The sheet turns ideographic and no-break spaces into ordinary ones, and doesn't list that.
- With `--stamps`, a song is refused if a row's own text or caption has what a player would take for a stamp, such as `<10:`.

## What's proved
The program is written in Stet, whose compiler proves that the claims in the code hold for every input. The proofs begin once the file is parsed, and end before anything is printed. **They don't cover normalized TTML.** They also rely on these steps, which are only tested:
- The program inherits singers, and tells lead vocals, background vocals and unsung text apart.
- It tells a letter from a mark, and finds the loose marks, the timed marks and the styling spans.
- It collects every line from the verses, and passes each step's result on to the next.

| Subject | This is proved | This is only tested |
|-|-|-|
| Nesting | No span, line or verse is active outside its parent's time, and no word outside its line's. A cut keeps just the moments that the two share. | Each element's own begin and end are right. |
| Arithmetic | Adding and scaling times is exact, and so is telling which is earlier. Rounding is off by at most half of the unit that it rounds to, and never swaps two times. | Equal times are recognized as equal. |
| Joining words | No syllable is lost or reordered. A word ends only at a space, or between a lead and a background vocal. | The spaces in the source are found. |
| A word's times | A word that has a letter or digit has just the times and singers of its syllables that count. | It's rightly called `whole` or `cut`. |
| Loose punctuation | Adding, changing or removing it, along with any spans that style just it, changes no other syllable's times or voice, or whether it's cut off. A loose mark adds no time or singer to a word that has anything else in it. | A mark goes to the right syllable, and never joins or splits two words. |
| Overlaps | One is reported only if the same named lead singers are singing two lines at once, and it gives exactly the time that the two share. Of any two such lines, at least one is reported. Singers are singing a line from their first syllable that counts to their last, pauses and all, and nobody is singing an untimed line. | The report's wording is right. |
| Other mistakes | Each syllable that counts has one report if it's cut off or never active, and each untimed line has one. Apart from overlaps, nothing else is reported, unless the song has no times. Then that's reported first, and untimed lines and overlaps aren't. Either way, a song with an untimed line has a mistake. | Songs and lines with no times are recognized. A report has the right wording, and blames the right container. |
| The sheet's words | Every active word is in a row of the full sheet. The place of every other word is on the list of losses, though the printed list shows just three places for each loss. | The captions, the blank rows and the kinds of loss that this table doesn't name are right. |
| Rows | A row's words all have the same singers, and their syllables are all lead or all background. The row's time covers each word. | A row lasts no longer than its words, which are in order and not repeated. |
| Stamps | A row's stamps never go backwards, and none is earlier than the row's own time. Each is the active begin or end of one of the row's words, or of a syllable that counts there, rounded once to the nearest hundredth. | The right times get stamps, in the right places, even in a row that's out of order. Stamps change nothing else on the sheet. |
| A singer's rows | They're just the full sheet's rows that have that singer, in the same order. Each line that has a row left out is listed under `what others sing`, and `sings nothing` comes just when no row is theirs. | The rows are printed as they are on the full sheet. |
| A singer's words | Every active syllable of theirs that counts is in one of their rows, with its whole word. Those rows can have other singers' syllables too. Each word there has a syllable of theirs, but it may be a mark, or never active. | |

Two facts that the proofs use are checked on every call, and not proved: reducing a fraction leaves no remainder, and the lines that are searched for overlaps are in order of time.

## What's only tested
The tests generate songs with relative or absolute times, several verses, duets, background vocals, unsung text, indented ruby, line breaks, punctuation, styles and animations.

- **The answers are compared with a model,** which is a slow, plain version of the rules. That covers the table of words, each mistake's place and active time, and the full sheet and each singer's, with their losses and each kind of stamps.
- **Normalized TTML is read back and compared with its source.** Whatever times it drops or rounds have to be listed as lost, and metadata has to describe the same text. A song with no times or sequences has to be exported with no times, and keep its words and mistakes.
- **The answers have to agree with each other.** Deleting the stamps has to give the plain sheet, the printed stamps have to be in order, and a singer's rows have to be the full sheet's rows that name them. The container that's blamed for a cut has to begin or end there.
- **Small edits have to change only what they should.** Removing or styling loose punctuation, or adding endless unsung text, has to leave the singing and the mistakes alone. A forgotten line has to add just its own report. An untimed mark after a line's last word has to change nothing on a sheet's list.

Other tests add an attribute, an element, a text or a comment at each place in a small song, and each export has to keep it or list a loss. Finding ruby is tested on generated styles, and keeping namespaces on generated metadata. Reading and writing XML and times, the title, the singers' names and refusing text that looks like a stamp are tested by examples.

## Working on the code
Run `stet prove --thorough` and then `stet test --thorough --scripts`. SPEC.md is the brief, and NOTES.md has the rules that must always hold and the finer ones that this page leaves out.

In src/, a file passes through `document`, `timing`, `syllables`, `words`, `lyrics` and `parts` to become a `Song`. The four commands then use `mistakes`, `word_table`, `sheet` and `normalize`. A module's tests are beside it, those in src/commands/ run whole commands, and the scripts in test/ run the built program. Songs are generated by samples.tests and composer.tests, and the models are model.tests and loss_model.tests.
