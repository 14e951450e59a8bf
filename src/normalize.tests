import ./helpers { Parsed }
import ./word_table

pub fn normalized(source: Str) -> Normalized { write(Parsed(source).song()) }

// Normalizes a song of one line, and returns that line. Its times are cut to their seconds.
fn line(source: Str, attributes: Str = "") -> Text {
  text = normalized(helpers.song(source, attributes)).text
  text.lines()[4].trim().replace("00:00:0", "").replace(".000", "").replace("\"", "'")
}

fn lost(source: Str) -> List<Text> { normalized(helpers.song(source)).lost.report() }

fn words_of(source: Str) -> Text {
  word_table.write(Parsed(source).song().lines, is_exact: true)
}

// The spans in `content` are as deep as a file may be.
fn deepest_song(content: Str, dialect: Str = "") -> Text {
  nested = "<span style='s'>".repeat(251) + content + "</span>".repeat(251)
  helpers.song("<p end='5s'><span end='1s'>a</span>{nested}</p>", dialect)
}

test "a line of plain text keeps its own times" {
  expect line("<p begin='1s' dur='2s' xml:id='l1'>a &amp;\n b<br/>c</p>")
    == "<p begin='1' end='3' xml:id='l1'>a &amp; b<br/>c</p>"
}

test "only the span around a text is timed, and syllables still touch" {
  expect line(
    "<p begin='1s' end='4s'> <span begin='1s'>a<span end='9s'>b</span> </span> <br/>c</p>"
  )
    == "<p><span begin='2' end='4'>a</span><span begin='2' end='4'>b</span> "
      + "<span begin='1' end='4'><br/></span><span begin='1' end='4'>c</span></p>"
}

test "in Apple's dialect a line keeps its times" {
  source = "<p begin='1' end='4'><span begin='2' end='3'>a</span></p>"
  expect line(source, "itunes:timing='Word'") == source
}

test "a syllable that's never active stays in its word, with no duration" {
  expect line("<p end='1s'><span>for</span><span begin='2s'>ever</span></p>")
    == "<p><span begin='0' end='1'>for</span><span begin='1' end='1'>ever</span></p>"
}

test "texts that only an animation parted stay apart" {
  expect line("<p end='1s'>a<set/></p>") == "<p begin='0' end='1'>a</p>"
  expect line("<p end='1s'>a<set/>b</p>")
    == "<p><span begin='0' end='1'>a</span><span begin='0' end='1'>b</span></p>"
  expect line("<p end='0s'>a <set/>,</p>") == "<p><span begin='0' end='0'>a </span>,</p>"
}

test "an endless translation is kept, and lasts as long as its line" {
  expect line("<p begin='1s'><span dur='1s'>a</span><span ttm:role='x-roman'>b</span></p>")
    == "<p><span begin='1' end='2'>a</span><span begin='1' end='2' ttm:role='x-roman'>b</span></p>"
}

test "an endless reading keeps its times, even if its line will read back with an end" {
  reading = "<span begin='2' end='3'>b</span><span begin='0'>c</span>"
  source = "<p><span timeContainer='seq'>a</span><span tts:ruby='text'>{reading}</span></p>"
  expect line(source, "itunes:timing='Word'").contains(reading)
}

test "a span with no active text keeps its times in an endless reading too" {
  reading = "<span begin='2' end='3' timeContainer='seq' style='s'>b</span>c"
  source = "<p><span timeContainer='seq'>a</span><span tts:ruby='text'>{reading}</span></p>"
  expect line(source, "itunes:timing='Word'").contains("<span begin='2' end='3' style='s'>")
}

test "a break in a span of its own lasts as long as its line" {
  expect line("<p end='5s'><span>a</span><span style='s'><br/></span></p>")
    == "<p><span begin='0' end='5'>a</span><span begin='0' end='5' style='s'><br/></span></p>"
}

// Returns the times of each span that's around a space or a break.
fn times_around_gaps(timed: Timed, outer: [Text]) -> List<Text> {
  node = timed.node
  if node.kind is :space(_) | :line_break { return outer }
  is_timed_span = node.kind is :container(:span) and node.timing.has_times()
  own: List<Text> = if is_timed_span { [helpers.brief(timed.active)] } else { [] }
  timed.children.flat_map(child => times_around_gaps(child, outer + own))
}

// With the elements above and below them, these are as deep as a file may be.
type Wrappers = List<Bool> where it.size <= 251

test "untimed spans take no time from a space or a break" (styled: Wrappers, is_apple: Bool) {
  var gap: Text = each(" ", "<br/>", " <br/><span/>", "<metadata/> <set/>")
  for has_style in styled {
    gap = "<span{if has_style { " style='s'" } else { "" }}>{gap}</span>"
  }

  dialect = if is_apple { "itunes:timing='Word'" } else { "" }
  read_back =
    document.parse(normalized(helpers.song("<p begin='1' end='5'>a{gap}b</p>", dialect)).text)
  expect times_around_gaps(Song(read_back).body, []).filter(times => times != "1..5") == []
}

test "in a ruby container, layout stays layout and a space stays a space" {
  word = "<span begin='0' end='1'>a</span>"
  (content, written) = each(
    (" {word} {word} ", " {word} {word} "),
    ("<span>{word} {word}</span>", "{word}<span> </span>{word}"),
    ("{word}, {word}", "{word}<span begin='0' end='1'>,</span><span> </span>{word}"),
  )
  expect line("<p><span tts:ruby='container'>{content}</span></p>")
    == "<p><span tts:ruby='container'>{written}</span></p>"
}

test "layout isn't joined to a mark that stays loose" {
  start = "<p><span begin='0' ttm:agent='b'>a</span><span tts:ruby='container'>"
  rest = "-<span begin='0'>b</span></span></p>"
  expect line("{start} {each("<span/>", "<set/>")}{rest}") == start + rest
}

test "preserved spaces and metadata are kept" {
  expect line("<p xml:space='preserve'> <span>a  b</span><metadata>c</metadata></p>")
    == "<p xml:space='preserve'> <span>a  b</span><metadata>c</metadata></p>"
}

test "a span's metadata stays in its span" {
  source = "<p><span><metadata>soft</metadata><span begin='1' end='2'>a</span></span></p>"
  expect line(source) == source
}

test "a loose mark is written with its syllable's times, singers and layer" {
  expect line("<p end='9s'><span>« <span end='1s'>a</span></span> ! <span>b</span></p>")
    == "<p><span begin='0' end='1'>«</span> <span begin='0' end='1'>a</span>"
      + " <span begin='0' end='1'>!</span> <span begin='0' end='9'>b</span></p>"

  tag = "<span begin='1' end='2' ttm:agent='b' ttm:role='x-bg'>"
  expect line("<p ttm:agent='a'>({tag}oh</span>)</p>")
    == "<p ttm:agent='a'>{tag}(</span>{tag}oh</span>{tag})</span></p>"
}

test "loose punctuation needs no span in a line of plain text" {
  source = "<p begin='1' end='2'>a<br/>…</p>"
  expect line(source) == source
  expect lost(source).is_empty()
}

test "a styled mark keeps its style, in a span that has no times" {
  word = "<span begin='5' end='6'>a</span>"
  expect line("<p>{word}<span style='s'>! ?<br/></span></p>")
    == "<p>{word}<span style='s'><span begin='5' end='6'>!</span> <span begin='5' end='6'>?</span>"
      + "<span begin='0' end='6'><br/></span></span></p>"
  expect line("<p begin='1' end='9'>{word}<span style='s'>!</span></p>", "itunes:timing='Word'")
    == "<p begin='1' end='9'>{word}<span style='s'><span begin='5' end='6'>!</span></span></p>"
}

test "a line's marks stay loose if a span would change a word or be reported" {
  timed = "<span begin='1' end='2'>a</span>"
  content = each(
    "{timed}<span ttm:agent='b'>, {timed}</span>",
    "<span begin='0' end='1'>♪</span><span>, {timed}</span>",
    "<span begin='0' end='1'>b</span><span>, {timed}</span>",
    "<span ttm:agent='b'>{timed}</span>{timed} !",
    "{timed} <span begin='2' end='2'>b</span> !",
  )
  expect line("<p>{content}</p>") == "<p>{content}</p>"
  expect lost("<p>{content}</p>").has("lost: the times of loose punctuation (at 3:1)")
}

test "an untimed mark in a sung word is written so that it stays untimed" {
  word = "<span begin='0' end='1'>a</span>"
  expect line("<p end='9s'>{word}<span begin='0s'>,</span> <span begin='0s'>♪</span></p>")
    == "<p>{word}<span begin='0' end='9'><span>,</span></span> <span begin='0' end='9'>♪</span></p>"

  unchanged = "<p>{word}<span begin='1'{each("", " end='2'")}>~</span></p>"
  expect line(unchanged) == unchanged
}

test "a song with no times gets none, in either dialect" {
  source = each("<p>a<br/>b</p>", "<p><br/></p>", "<p><span>a</span> <span style='s'>b</span></p>")
  expect line(source, each("", "itunes:timing='None'")) == source
}

test "one time or one sequence anywhere gives every line its times" {
  other = each("<p begin='0s'/>", "<p><span dur='1s'/></p>", "<div timeContainer='seq'/>")
  expect line("<p>a</p>{other}") == "<p begin='0'>a</p>"
}

test "with no times, a mark is written so that it keeps its voice" {
  source = each(
    "<p><span ttm:agent='b'>a</span> <span>! <span>c</span></span></p>",
    "<p><span ttm:role='x-bg'>a</span><span>(<span>c</span></span></p>",
    "<p><span ttm:agent='b'>a</span> <span timeContainer='par'>!</span></p>",
  )
  expect line(source) == source
  expect lost(source).is_empty()
}

test "a break that's as deep as a file may be reads back" {
  source = deepest_song(" <br/><span/>")
  expect words_of(normalized(source).text) == words_of(source)
}

test "any two things that are as deep as a file may be read back as the same words" {
  set_time_limit(120s)
  items: List<Text> = ["", "<br/>", "<set/>"] + ["b", ",", " "].flat_map(text => {
    spans =
      ["", "end='2s'", "style='s' timeContainer='seq'"].map(own => "<span {own}>{text}</span>")
    spans + ["{text}"]
  })

  source = deepest_song(each(items) + each(items), each("", "itunes:timing='Word'"))
  expect words_of(normalized(source).text) == words_of(source)
}

test "styled marks that are as deep as a file may be stay loose" {
  source = deepest_song("<span style='t'>, !</span>", each("", "itunes:timing='Word'"))
  expect words_of(normalized(source).text) == words_of(source)
  expect normalized(source).lost.report().has("lost: the times of loose punctuation (at 3:1)")
}

test "what's lost is listed" {
  expect lost("<p begin='1s' end='2s'><span end='1s'>a</span></p>").is_empty()
  expect lost("<p end='2s'><span end='1s'>a</span></p>")
    == ["lost: the time that a line lasts before or after its words (at 3:1)"]
  expect lost("<p animate='x'>a<set begin='1s'/></p>") == ["lost: animations (at 3:1, 3:17)"]
  expect lost("<p end='0.4ms'>a</p>") == [
    "lost: exact times, which are rounded to 1/1000 of a second (at 3:1)",
    "lost: a duration so short that it rounds to nothing (at 3:1)",
  ]
}

test "a translation's own times are listed if they're lost" {
  expect lost("<p><span ttm:role='x-translation' end='1s'><span>a</span></span></p>").is_empty()
  expect lost("<p><span ttm:role='x-translation' end='9s'><span end='1s'>a</span></span></p>")
    == ["lost: the time that a span lasts before or after its words (at 3:4)"]
}

test "an endless line in Apple's dialect is listed if it would read back with an end" {
  unsung =
    each("", "<span ttm:role='x-roman'>c</span>", "<span><span tts:ruby='text'>c</span></span>")
  source = "<p begin='1'><span timeContainer='seq'>a</span><span end='2'>b</span>{unsung}</p>"
  expect normalized(helpers.song(source, "itunes:timing='Word'")).lost.report()
    == ["lost: the time that a line lasts before or after its words (at 3:1)"]
}
