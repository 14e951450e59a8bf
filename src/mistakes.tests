import ./composer { Draw }
import ./helpers { Parsed, span }
import ./model
import ./samples { Sample }
import ./seconds { Seconds }
import ./word_table

fn found(lines: [Str]) -> List<Text> {
  song = Parsed(helpers.song(lines.join("\n"))).song()
  find(song).map(mistake => "{xml.place(mistake.position)}: {mistake.message}")
}

fn gist(message: Str) -> Text {
  if message.strip_prefix("this line overlaps the line at ") is some(rest) {
    return "{rest.cut(':').0} {rest.cut(' ').1 else ""}"
  }

  if not message.starts_with("\"") { return message }
  outcome = if message.contains("never active") {
    "never"
  } else {
    message.cut_text("but active ").1 else ""
  }

  "{message.trim_prefix("\"").cut('"').0} {outcome}"
}

test "the cut-off syllables and the overlaps match the model" (draw: Draw) {
  sample = draw.sample()
  found = find(sample.parse().song())
  expect found.map(mistake => (mistake.position.line, gist(mistake.message)))
    == model.mistakes(sample)
}

test "a word that's cut off is reported with its exact times" {
  expect found(["<p end='1s'>to<span end='31f'>night</span> <span begin='2s'>oh</span></p>"]) == [
    `3:15: "night" in "tonight" is cut off by the line at 3:1:`
      + " timed from 00:00.000 to 00:01+1/30, but active from 00:00.000 to 00:01.000",
    `3:44: "oh" is cut off by the line at 3:1: timed from 00:02.000 on, but never active`,
  ]
}

test "a vowel sign or a 〇 that's cut off is reported" {
  (first, last) = each(("क", "\u{940}"), ("二", "〇"))
  expect found(["<p end='3s'>{first}<span end='4s'>{last}</span></p>"]) == [
    "3:14: \"{last}\" in \"{first}{last}\" is cut off by the line at 3:1:"
      + " timed from 00:00.000 to 00:04.000, but active from 00:00.000 to 00:03.000",
  ]
}

test "a word that ends just as its line does isn't cut off" {
  third = "<span dur='10f'>la</span>"
  expect found(["<p dur='1s' timeContainer='seq'>{third.repeat(3)},</p>"]).is_empty()
}

test "a word that's never active is reported with the reason" {
  expect found(["<p timeContainer='seq'>a</p>", "<div timeContainer='seq'><p>b</p><p>c</p></div>"])
    == [
      "2:1: the song has no times",
      `3:1: "a" is never active: its text has no duration`,
      `4:34: "c" is never active: the line at 4:34 follows something that never ends`,
    ]
}

fn is_at(time: Seconds?, ticks: Int?, sample: Sample) -> Bool {
  ticks is some(count) and time == helpers.ratio(u64(count), u64(sample.tick.per_second))
}

test "a syllable is cut short just where the container that's blamed begins or ends" (draw: Draw) {
  sample = draw.sample()
  for word in sample.parse().song().lines.flat_map(line => line.words) {
    for syllable in word.syllables {
      (some(wanted), some(active), some(fault)) =
        (syllable.wanted, syllable.active, syllable.fault) else continue
      (begin, end) = model.own_edges(sample, fault.site.position.line)
      expect (active.begin != wanted.begin and is_at(active.begin, begin, sample))
        or (active.end != wanted.end and is_at(active.end, end, sample))
    }
  }
}

test "one time on any verse, line or span makes a song timed" {
  place = each(1..=7)
  var body: Text = "<body#1><div#2><p#3><span#4>♪</span><span#5 ttm:role='x-roman'/>"
    + "<set#6/></p></div><metadata#7/></body>"
  body = body.replace("#{place}", each(" begin='0s'", " end='1s'", " dur='1s'"))
  for other in 1..=7 { body = body.replace("#{other}", "") }
  song = Parsed(helpers.ttml(body)).song()
  expect find(song).size == if 2 <= place <= 5 { 0 } else { 1 }
}

test "a line that's a sequence is still untimed, and its words are still checked" {
  expect found(["<p end='1s'>a</p>", "<p timeContainer='seq'>b</p>"])
    == ["4:1: this line has no times", `4:1: "b" is never active: its text has no duration`]
}

test "a line is timed by any span in it, and by a verse or a sequence at any height" {
  line = each(
    "<p>b<span><span ttm:role='x-roman' dur='1s'/></span></p>",
    "<div end='9s'><div><p>b</p></div></div>",
    "<div timeContainer='seq'><div><p>b</p></div></div>",
  )
  expect found(["<p end='1s'>a</p>", line]) == []
}

test "any song that loses its times is told so first, and has no overlaps" (draw: Draw) {
  sample = draw.sample()
  var source = sample.source()
  for name in ["begin", "end", "dur"] { source = source.replace(" {name}=", " old-{name}=") }
  own = each("", " begin='1s'", " end='9s'", " dur='9s'")
  song = Parsed(source.replace("<body", "<body{own}"), sample.chosen).song()
  var found = find(song)
  if not model.words(sample).is_empty() {
    expect found.first()
      == Mistake { position: song.document.body.position, message: "the song has no times" }

    found.remove(0)
  }

  expect found.filter(mistake => not mistake.message.contains("is never active")) == []
}

// This doesn't depend on the model's mistakes.
test "a forgotten line never passes, and puts no blame on the others" (draw: Draw) {
  var sample = draw.sample()
  sample.group = samples.Group { label: sample.group.label, dur: each(none, samples.max_ticks) }
  source = sample.source().replace("</body>", "<p dur='1t'/>\n#</body>")
  forgotten =
    each("<p>x</p>", "<p ttm:agent='ann'><span>♪</span></p>", "<div><p ttm:agent='ben'>x</p></div>")
  with_line = Parsed(source.replace("\n#", "\n{forgotten}"), sample.chosen).song()
  without_line = Parsed(source.replace("\n#", ""), sample.chosen).song()
  expect find(with_line).map(mistake => mistake.message)
    == find(without_line).map(mistake => mistake.message) + ["this line has no times"]
}

test "one singer can't sing two lines at once" {
  expect found(["<p ttm:agent='a' begin='1s'>x</p>", "<p ttm:agent='a' end='2s'>y</p>"]) == [
    "3:1: this line overlaps the line at 4:1 from 00:01.000 to 00:02.000, and both are sung by a",
  ]
}

test "two singers who share words may overlap each other" {
  expect found([
    "<p>{span("0", "2", "我爱", "a")}{span("2", "4", "你", "b")}</p>",
    "<p>{span("3", "5", "永远", "a")}{span("5", "7", "不变", "b")}</p>",
  ]) == []
}

test "a comma's span doesn't make an overlap for the line's singer" {
  comma = each("<span>,</span>", "<span begin='0s'>,</span>")
  expect found([
    "<p ttm:agent='a'>{span("0", "2", "there", "b")}{comma}</p>",
    "<p ttm:agent='b'>{span("1", "3", "here", "a")}{comma}</p>",
  ]) == []
}

test "sharing a word doesn't hide one singer's overlap" {
  expect found([
    "<p>{span("0", "3", "toge", "a")}{span("3", "4", "ther", "b")}</p>",
    "<p>{span("1", "2", "x", "a")}</p>",
  ])
    == [
      "4:1: this line overlaps the line at 3:1 from 00:01.000 to 00:02.000, and both are sung by a",
    ]
}

test "a spaced mark after a shared word makes no overlap, and hides none" {
  shared = "<span end='1s' ttm:agent='b'>u</span><span end='2s'>s</span>{each("", " !")}"
  line = "<p ttm:agent='a'>{shared} <span begin='4s' end='6s'>me</span></p>"
  expect found([line, "<p ttm:agent='a' begin='1s' end='4s'>x</p>"]) == [
    "4:1: this line overlaps the line at 3:1 from 00:01.000 to 00:04.000, and both are sung by a",
  ]

  expect found([line, "<p ttm:agent='a' begin='1s' end='5s'>x</p>"]) == [
    "4:1: this line overlaps the line at 3:1 from 00:01.000 to 00:05.000, and both are sung by a",
  ]
}

test "a spaced mark doesn't change the order of a line's overlaps" {
  duet =
    "<p begin='0s'>{each("", "- ")}<span ttm:agent='a'>♪</span> <span ttm:agent='b'>x</span></p>"
  expect found(["<p ttm:agent='a' begin='0s'>x</p>", "<p ttm:agent='b' begin='0s'>x</p>", duet])
    == [
      "5:1: this line overlaps the line at 3:1 from 00:00.000 on, and both are sung by a",
      "5:1: this line overlaps the line at 4:1 from 00:00.000 on, and both are sung by b",
    ]
}

table Label | attributes: Str                 | is_known_lead: Bool {
  ann       | "ttm:agent='a'"                 | true
  ben       | "ttm:agent='b'"                 | true
  both      | "ttm:agent='a b'"               | true
  backing   | "ttm:agent='a' ttm:role='x-bg'" | false
  unknown   | ""                              | false
}

type Second = Int where 1 <= it <= 6
data Sung { label: Label, begin: Second, length: Second }

fn Sung.around(self, element: Str, content: Str) -> Text {
  "<{element} {@label.attributes} begin='{@begin}' dur='{@length}'>{content}</{element}>"
}

test "a line is reported just when it begins during another by the same lead" (lines: List<Sung>) {
  written = lines.map(line => line.around("p", "x"))
  song = Parsed(helpers.song(written.join("\n"))).song()

  var expected = List<Int>()
  for i, line in lines {
    for j, other in lines {
      is_during = (other.begin, j) < (line.begin, i) and line.begin < other.begin + other.length
      if is_during and other.label == line.label and line.label.is_known_lead {
        expected.push_unique(i + 3)
      }
    }
  }

  expect find(song).map(mistake => mistake.position.line) == expected
}

// Returns the words and the mistakes of a song whose first word ends with this syllable.
fn with_last_syllable(last: Str, held: Sung, line: Sung, other: Sung) -> List<Text> {
  lines = [
    line.around("p", "<span dur='1'>a</span>{held.around("span", last)}"),
    other.around("p", "b"),
  ]
  song = Parsed(helpers.song(lines.join("\n"))).song()
  [word_table.write(song.lines, is_exact: true)] + found(lines)
}

test "a timed mark counts just as a letter in its place would" (
  held: Sung,
  line: Sung,
  other: Sung,
) {
  mark = each("〜", "%", "♪")
  expect with_last_syllable(mark, held, line, other)
    == with_last_syllable("Z", held, line, other).map(text => text.replace("Z", mark))
}
