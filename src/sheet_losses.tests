import ./composer { Draw }
import ./helpers { Parsed, span, ttml, units, with_body }
import ./loss_model { Loss, lost_from_every_sheet, rows_lost_from_sheet }
import ./losses { all_listed }
import ./samples { Group, Item, Paragraph, Sample }

fn lost_from(source: Str, unit: Unit? = none, singer: Str? = none) -> List<Text> {
  find(Parsed(source).song(), unit, singer).report().map(line => "{line.trim_prefix("lost: ")}")
}

fn lost(lines: [Str], unit: Unit? = none, singer: Str? = none) -> List<Text> {
  lost_from(with_body(lines), unit, singer)
}

test "plain timed lines lose nothing" {
  expect lost([
    "<p begin='1' end='2' ttm:agent='a'>one two</p>",
    "<p begin='1' end='2' ttm:role='x-bg'>ooh</p>",
    "<p begin='3.25'>three</p>",
  ]).is_empty()
}

test "lost words and voices are listed" {
  expect lost(["<p end='1'>a <span begin='1'>b</span></p>"])
    == [`the word "b", which is never active (at 3:14)`]
  expect lost(["<p>a <span ttm:role='x-bg'>b</span></p>"]) == ["which voices share a line (at 3:1)"]
  expect lost(["<p ttm:agent='a'>u<span ttm:agent='b'>s</span></p>"])
    == [`who sings which syllable of "us" (at 3:1)`]
}

test "lost times are listed" {
  expect lost(["<p>a<span begin='1'>b</span></p>"]) == ["the times of words and syllables (at 3:1)"]
  expect lost(["<p {each("begin", "end")}='1.005'>a</p>"])
    == ["exact times, which are rounded to 1/100 of a second (at 3:1)"]
  expect lost(["<p end='2'><span end='1'>a</span></p>", "<p dur='9'/>"])
    == ["the time that a line lasts before or after its words (at 3:1, 4:1)"]
  expect lost(["<p end='3'>a</p>", "<p begin='1' end='4'>b</p>"])
    == ["the end of a row that doesn't stop where the next begins (at 3:1)"]
}

test "loose punctuation has no times or singers of its own to lose" {
  word = "(<span begin='1' end='2' ttm:agent='a'>a</span>) !"
  expect lost(["<p>{word}</p>"]).is_empty()
  expect lost(["<p end='2'>{word}</p>"])
    == ["the time that a line lasts before or after its words (at 3:1)"]
}

test "a mark that adds no time to its word hides no container's time" {
  mark = each("!", "<span>!</span>", "<span ttm:agent='v2'>!</span>")
  word = "<span begin='4s' end='5s'>Hello</span>{mark}"
  spare = "lasts before or after its words"
  (line, listed): (Text, List<Text>) = match each(0..3) {
    0 => ("<p begin='10s' end='20s'>{word}</p>", ["the time that a line {spare} (at 3:1)"])
    1 => ("<p><span end='20s'>{word}</span></p>", ["the time that a span {spare} (at 3:4)"])
    else => (
      "<div end='20s'><p>{word}</p></div>",
      ["the grouping of lines into verses (at 3:1)", "the time that a verse {spare} (at 3:1)"],
    )
  }

  expect lost([line], each(units)) == listed
}

test "a mark that's a word by itself does have its own time" {
  line = "<p end='9s'><span end='1s'>a</span><span ttm:agent='b'>! ♪</span></p>"
  expect lost([line], :words) == ["which voices share a line (at 3:1)"]
}

test "a span's time is lost if it's around only an untimed mark" {
  line = "<p><span end='1s'>a</span><span begin='1s' end='9s'><span>~</span></span></p>"
  expect lost([line], each(units))
    == ["the time that a span lasts before or after its words (at 3:27)"]
}

test "a reading that's only a mark is listed as a reading" {
  expect lost(["<p>a<span tts:ruby='delimiter'>(</span></p>"])
    == ["the attribute tts:ruby (at 3:5)", "translations and readings (at 3:5)"]
}

test "lost markup is listed" {
  head = "<head><ttm:title>a</ttm:title>\n<ttm:title>b</ttm:title>\n<styling/></head>"
  line = "<p style='s'>a\n<br/>\n<set/>\n<span ttm:role='x-roman'>b</span></p>"
  source = ttml("{head}<body>\n<div>\n{line}</div></body>", "xml:lang='en' ttp:frameRate='25'")
  expect lost_from(source) == [
    "the grouping of lines into verses (at 5:1)",
    "the attribute style (at 6:1)",
    "breaks within a line (at 7:1)",
    "the element <set> (at 8:1)",
    "the attribute ttm:role (at 9:1)",
    "translations and readings (at 9:1)",
    "the attribute xml:lang (at 1:1)",
    "the element <ttm:title> (at 3:1)",
    "the element <styling> (at 4:1)",
  ]
}

test "what the head has around its items, or in the title, is listed" {
  title = "<ttm:title xml:lang='en'>a\n<ttm:desc/></ttm:title>"
  expect lost_from(ttml("<head>\n<metadata itunes:key='k'>by Jo\n{title}</metadata></head>")) == [
    "the attribute itunes:key (at 3:1)",
    "the text in <metadata> (at 3:1)",
    "the attribute xml:lang (at 4:1)",
    "the element <ttm:desc> (at 5:1)",
  ]
}

test "a common loss is counted" {
  expect lost(["<p>{"<br/>".repeat(5)}</p>"])
    == ["breaks within a line (at 3:4, 3:9, 3:14 and 2 more)"]
}

test "with stamps, only the syllables that share a piece lose their times" {
  line = "<p>{span("1", "2")}{span("2", "3")}<span>,</span></p>"
  expect lost([line], :words) == ["the times of syllables (at 3:1)"]
  expect lost([line], :syllables) == []
}

test "a row's end isn't lost if its last stamp gives it" {
  other = "<p begin='3' end='9'>b</p>"
  expect lost(["<p>{span("1", "2")} {span("2", "5")}</p>", other], :words) == []
  expect lost(["<p>{span("1", "5")} {span("2", "4")}</p>", other], :words) == [
    "the end of a word or syllable that overlaps the next (at 3:1)",
    "the end of a row that doesn't stop where the next begins (at 3:1)",
  ]
}

test "rounding is listed for each time that a stamp stands for" {
  middle = each(
    span("2.004", "3"),
    span("2", "2.501"),
    span("2", "2.996"),
    span("2", "3.004"),
    "{span("2", "3")} {span("2.001", "3")}",
    "{span("2", "3")}{span("2.001", "3")}",
  )
  expect lost(["<p>{span("1", "2")} {middle} {span("3", "4")}</p>"], each(Unit.all))
    == ["exact times, which are rounded to 1/100 of a second (at 3:1)"]
}

test "a time that no stamp stands for is lost, and not rounded" {
  expect lost(["<p>{span("1", "2.001")}{span("2.001", "3")}</p>"], :words)
    == ["the times of syllables (at 3:1)"]
  expect lost(["<p>{span("1", "2.501")} {span("2", "3")}</p>"], :words)
    == ["the end of a word or syllable that overlaps the next (at 3:1)"]
}

test "a row of only loose marks hasn't fallen back" {
  expect lost(["<p ttm:agent='a'>u<span ttm:agent='b'>s</span> !</p>"], each(Unit.all))
    == ["which voices share a line (at 3:1)", `who sings which syllable of "us" (at 3:1)`]
}

test "a singer's sheet lists each line that has something active left out" {
  lines = [
    "<p ttm:agent='a b'>ours</p>",
    "<p ttm:agent='b'>theirs</p>",
    "<p>nobody's</p>",
    "<p ttm:agent='b' end='0'>late</p>",
    "<p ttm:agent='a'>mine <span ttm:agent='b' ttm:role='x-bg'>ooh</span></p>",
  ]
  expect lost(lines, singer: "a") == [
    `the word "late", which is never active (at 6:1)`,
    "which voices share a line (at 7:1)",
    "what others sing (at 4:1, 5:1, 7:1)",
  ]
}

test "only a singer's own rows lose their times, ends and rounding" {
  lines = [
    "<p ttm:agent='a' end='3'>mine</p>",
    "<p ttm:agent='b'>{span("1.001", "2")}{span("2", "5")} {span("3", "4")}</p>",
  ]
  expect lost(lines, each(units), "a") == ["what others sing (at 4:1)"]
}

test "a row's end is lost if only another singer's row would have marked it" {
  lines = [
    "<p ttm:agent='a' end='5'>long</p>",
    "<p ttm:agent='a' ttm:role='x-bg' begin='1' end='2'>ooh</p>",
    "<p ttm:agent='b' begin='2' end='5'>theirs</p>",
  ]
  ends = "the end of a row that doesn't stop where the next begins"
  expect lost(lines) == ["{ends} (at 3:1)"]
  expect lost(lines, singer: "a") == ["what others sing (at 5:1)", "{ends} (at 3:1, 4:1)"]
}

test "shared words are listed in order, whether or not they're on the singer's sheet" {
  lines = [
    "<p ttm:agent='c'>the<span ttm:agent='b'>m</span></p>",
    "<p ttm:agent='a'>u<span ttm:agent='b'>s</span></p>",
  ]
  expect lost(lines, singer: "a") == [
    "what others sing (at 3:1)",
    `who sings which syllable of "them" (at 3:1)`,
    `who sings which syllable of "us" (at 4:1)`,
  ]
}

test "a sheet lists just what the model says that it loses" (draw: Draw) {
  sample = draw.sample()
  song = sample.parse().song()
  always_lost = lost_from_every_sheet(sample)
  for unit in units {
    expect all_listed(find(song, unit))
      == Set.of(always_lost + rows_lost_from_sheet(sample, unit)).keys().sorted()
  }
}

test "a singer's sheet lists just what the model says that it loses" (draw: Draw) {
  sample = draw.sample()
  song = sample.parse().song()
  always_lost = lost_from_every_sheet(sample)
  for singer in samples.singers {
    for unit in units {
      expect all_listed(find(song, unit, singer))
        == Set.of(always_lost + rows_lost_from_sheet(sample, unit, singer)).keys().sorted()
    }
  }
}

// Ends each line that has an end of its own, and isn't a sequence, with a syllable and a span.
fn with_last_span(sample: Sample, span: Item) -> Parsed {
  var longer = sample
  for edit section in longer.sections {
    match edit section {
      :line(line) => end_line(edit line, span)
      :verse(verse) => for edit line in verse.paragraphs { end_line(edit line, span) }
    }
  }

  longer.parse()
}

fn end_line(edit line: Paragraph, span: Item) {
  if line.group.is_sequence or (line.group.end is none and line.group.dur is none) { return }
  line.items.append([:leaf(Group { dur: 1 }, :letter), span])
}

// A loss may quote its word.
fn without_commas(lost: Losses) -> Set<Loss> {
  Set.of(all_listed(lost).map(((what, line)) => (what.replace(",", ""), line)))
}

// This doesn't depend on the model.
test "a mark that adds no time to its word changes nothing that a sheet lists" (draw: Draw) {
  sample = draw.sample()
  group = each(Group {}, Group { label: :ben }, Group { is_sequence: true })
  marked = with_last_span(sample, :leaf(group, :comma)).song()
  unmarked = with_last_span(sample, :span(group, [])).song()
  for unit in units {
    expect without_commas(find(marked, unit)) == without_commas(find(unmarked, unit))
  }
}
