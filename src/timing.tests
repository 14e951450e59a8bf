import ./helpers { brief, song, ttml }

fn texts(timed: Timed) -> List<Text> {
  :text(text) = timed.node.kind else return timed.children.flat_map(child => texts(child))
  fault = timed.fault else return ["{text} {brief(timed.active)}"]
  ["{text} {brief(timed.active)}, {fault.site.level?.name else "text"} {fault.cause.name}"]
}

fn resolved(source: Str, times: Times = :relative) -> Text {
  texts(resolve(document.parse(source).body, times)).join("; ")
}

test "begin and end count from the parent's begin" {
  source = ttml(`
    <body begin="100s"><div begin="10s">
    <p begin="1s" end="9s">a<span begin="2s" end="3s">b</span></p></div></body>
    `)
  expect resolved(source) == "a 111..119; b 113..114"
}

test "in a sequence they count from the previous sibling's end" {
  source = song(`
    <p begin="10s" timeContainer="seq"><span dur="1s">a</span> <br/>
    <span begin="1s" end="3s">b</span> <span dur="5s"/> <span dur="10f">c</span></p>
    `)
  expect resolved(source) == "a 10..11; b 12..14; c 19..58/3"
}

test "the earlier of end and dur wins" {
  expect resolved(
    song(`<p begin="1s" end="5s" dur="2s">a</p><p begin="1s" end="2s" dur="9s">b</p>`)
  ) == "a 1..3; b 1..2"
}

test "a line with no end lasts until its latest word ends" {
  source = ttml(`
    <body timeContainer="seq">
    <p> <span end="5s">a</span> <span end="2s">b</span> </p><p dur="1s">c</p></body>
    `)
  expect resolved(source) == "a 0..5; b 0..2; c 5..6"
}

test "a word with no end lasts as long as its line, and isn't cut off" {
  expect resolved(song(`<p end="4s"><span begin="1s">a</span></p><p begin="7s">b</p>`))
    == "a 1..4; b 7.."
}

test "a word is cut off at its line's end, and one that begins there is never active" {
  source = song(`
    <p end="4s"><span end="4s">a</span><span begin="3s" end="5s">b</span>
    <span begin="4s" end="5s">c</span><span begin="6s">d</span></p>
    `)
  expect resolved(source)
    == "a 0..4; b 3..4, line cuts_off; c never, line cuts_off; d never, line cuts_off"
}

test "the container that ends first is blamed" {
  source = ttml(`
    <body><div end="5s"><p end="8s">a<span end="9s">b</span><span end="1s">c</span></p>
    <p end="3s"><span end="9s">d</span></p></div></body>
    `)
  expect resolved(source)
    == "a 0..5, verse cuts_off; b 0..5, verse cuts_off; c 0..1; d 0..3, line cuts_off"
}

test "a line with no end isn't blamed for its verse's" {
  source = ttml(`<body><div end="5s"><p begin="1s">a<span end="9s">b</span></p></div></body>`)
  expect resolved(source) == "a 1..5; b 1..5, verse cuts_off"
}

test "a verse that begins late isn't blamed for a word's end" {
  source = ttml(`
    <body><div begin="10"><p begin="5" end="15">
    <span begin="7" end="20"><span begin="12" end="18">a</span></span></p></div></body>
    `)
  expect resolved(source, :absolute) == "a 12..15, line cuts_off"
}

test "in a sequence, untimed text and a backward span take no time" {
  source = song(`
    <p timeContainer="seq">a<span>b</span><span begin="2s" end="1s">c</span>
    <span dur="1s">d</span></p>
    `)
  expect resolved(source)
    == "a never, text has_no_duration; b never, span has_no_duration; "
      + "c never, span has_no_duration; d 2..3"
}

test "a span of plain text is still one if its loose punctuation is styled" {
  mark = each("!", "<span style='s'>!</span>", "<span><span>!</span> </span>")
  expect resolved(
    song("<p timeContainer='seq'><span>a<br/>{mark}</span><span dur='1s'>b</span></p>")
  ) == "a never, span has_no_duration; b 0..1"
}

test "nothing starts after a line that never ends" {
  expect resolved(ttml(`<body timeContainer="seq"><p>a</p><p dur="1s">b</p></body>`))
    == "a 0..; b never, line never_starts"
}

test "endless unsung text only takes no time if it's directly beside singing" {
  (content, next) = each(
    ("<span dur='1s'>a</span>#", "1..2"),
    ("<span timeContainer='seq'>#<span dur='1s'>a</span></span>", "1..2"),
    ("<span dur='1s'>a</span><span>#</span>", "never, line never_starts"),
    ("<span dur='1s'>♪</span>#", "never, line never_starts"),
  )
  line = content.replace("#", "<span ttm:role='x-roman' begin='3s'><span dur='4s'>b</span>c</span>")
  expect resolved(ttml("<body timeContainer='seq'><p>{line}</p><p dur='1s'>d</p></body>"))
    .ends_with("; d {next}")
}

test "absolute times count from the song's start, and are cut off at both ends" {
  source = song(`
    <p begin="10" end="14"><span begin="9" end="11">a</span>
    <span><span begin="12" end="13">b</span></span><span begin="13" dur="2">c</span></p>
    `)
  expect resolved(source, :absolute) == "a 10..11, line cuts_off; b 12..13; c 13..14, line cuts_off"
}

test "a wrapper with no times isn't blamed for a word that's timed before its line" {
  source = song(`
    <p begin="10" end="14"><span><span begin="9" end="11">a</span></span>
    <span><span begin="7" end="8">b</span></span></p>
    `)
  expect resolved(source, :absolute) == "a 10..11, line cuts_off; b never, line cuts_off"
}
