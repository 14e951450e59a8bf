import ./helpers { Parsed, span }
import ./word_table

fn found(lines: [Str]) -> List<Text> {
  song = Parsed(helpers.song(lines.join("\n"))).song()
  find(song).map(mistake => "{xml.place(mistake.position)}: {mistake.message}")
}

test "a word that's cut off is reported with its exact times" {
  expect found(["<p end='1s'>to<span end='31f'>night</span> <span begin='2s'>oh</span></p>"]) == [
    `3:15: "night" in "tonight" is cut off by the line at 3:1:`
      + " timed from 00:00.000 to 00:01+1/30, but active from 00:00.000 to 00:01.000",
    `3:44: "oh" is cut off by the line at 3:1: timed from 00:02.000 on, but never active`,
  ]
}

test "a vowel sign or a 〇 that's cut off is reported" {
  (first, last) = each(("क", "\u{940}"), ("二", "〇"))
  expect found(["<p end='3s'>{first}<span end='4s'>{last}</span></p>"]) == [
    "3:14: \"{last}\" in \"{first}{last}\" is cut off by the line at 3:1:"
      + " timed from 00:00.000 to 00:04.000, but active from 00:00.000 to 00:03.000",
  ]
}

test "a word that ends just as its line does isn't cut off" {
  third = "<span dur='10f'>la</span>"
  expect found(["<p dur='1s' timeContainer='seq'>{third.repeat(3)},</p>"]).is_empty()
}

test "a word that's never active is reported with the reason" {
  expect found(["<p timeContainer='seq'>a</p>", "<div timeContainer='seq'><p>b</p><p>c</p></div>"])
    == [
      "2:1: the song has no times",
      `3:1: "a" is never active: its text has no duration`,
      `4:34: "c" is never active: the line at 4:34 follows something that never ends`,
    ]
}

test "one singer can't sing two lines at once" {
  expect found(["<p ttm:agent='a' begin='1s'>x</p>", "<p ttm:agent='a' end='2s'>y</p>"]) == [
    "3:1: this line overlaps the line at 4:1 from 00:01.000 to 00:02.000, and both are sung by a",
  ]
}

test "one time on any verse, line or span makes a song timed" {
  place = each(1..=7)
  var body: Text = "<body#1><div#2><p#3><span#4>♪</span><span#5 ttm:role='x-roman'/>"
    + "<set#6/></p></div><metadata#7/></body>"
  body = body.replace("#{place}", each(" begin='0s'", " end='1s'", " dur='1s'"))
  for other in 1..=7 { body = body.replace("#{other}", "") }
  song = Parsed(helpers.ttml(body)).song()
  expect find(song).size == if 2 <= place <= 5 { 0 } else { 1 }
}

test "a line that's a sequence is still untimed, and its words are still checked" {
  expect found(["<p end='1s'>a</p>", "<p timeContainer='seq'>b</p>"])
    == ["4:1: this line has no times", `4:1: "b" is never active: its text has no duration`]
}

test "a line is timed by any span in it, and by a verse or a sequence at any height" {
  line = each(
    "<p>b<span><span ttm:role='x-roman' dur='1s'/></span></p>",
    "<div end='9s'><div><p>b</p></div></div>",
    "<div timeContainer='seq'><div><p>b</p></div></div>",
  )
  expect found(["<p end='1s'>a</p>", line]) == []
}

test "two singers who share words may overlap each other" {
  expect found([
    "<p>{span("0", "2", "我爱", "a")}{span("2", "4", "你", "b")}</p>",
    "<p>{span("3", "5", "永远", "a")}{span("5", "7", "不变", "b")}</p>",
  ]) == []
}

test "a comma's span doesn't make an overlap for the line's singer" {
  comma = each("<span>,</span>", "<span begin='0s'>,</span>")
  expect found([
    "<p ttm:agent='a'>{span("0", "2", "there", "b")}{comma}</p>",
    "<p ttm:agent='b'>{span("1", "3", "here", "a")}{comma}</p>",
  ]) == []
}

test "sharing a word doesn't hide one singer's overlap" {
  expect found([
    "<p>{span("0", "3", "toge", "a")}{span("3", "4", "ther", "b")}</p>",
    "<p>{span("1", "2", "x", "a")}</p>",
  ])
    == [
      "4:1: this line overlaps the line at 3:1 from 00:01.000 to 00:02.000, and both are sung by a",
    ]
}

test "a spaced mark after a shared word makes no overlap, and hides none" {
  shared = "<span end='1s' ttm:agent='b'>u</span><span end='2s'>s</span>{each("", " !")}"
  line = "<p ttm:agent='a'>{shared} <span begin='4s' end='6s'>me</span></p>"
  expect found([line, "<p ttm:agent='a' begin='1s' end='4s'>x</p>"]) == [
    "4:1: this line overlaps the line at 3:1 from 00:01.000 to 00:04.000, and both are sung by a",
  ]

  expect found([line, "<p ttm:agent='a' begin='1s' end='5s'>x</p>"]) == [
    "4:1: this line overlaps the line at 3:1 from 00:01.000 to 00:05.000, and both are sung by a",
  ]
}

test "a spaced mark doesn't change the order of a line's overlaps" {
  duet =
    "<p begin='0s'>{each("", "- ")}<span ttm:agent='a'>♪</span> <span ttm:agent='b'>x</span></p>"
  expect found(["<p ttm:agent='a' begin='0s'>x</p>", "<p ttm:agent='b' begin='0s'>x</p>", duet])
    == [
      "5:1: this line overlaps the line at 3:1 from 00:00.000 on, and both are sung by a",
      "5:1: this line overlaps the line at 4:1 from 00:00.000 on, and both are sung by b",
    ]
}

table Label | attributes: Str                 | is_known_lead: Bool {
  ann       | "ttm:agent='a'"                 | true
  ben       | "ttm:agent='b'"                 | true
  both      | "ttm:agent='a b'"               | true
  backing   | "ttm:agent='a' ttm:role='x-bg'" | false
  unknown   | ""                              | false
}

type Second = Int where 1 <= it <= 6
data Sung { label: Label, begin: Second, length: Second }

fn Sung.around(self, element: Str, content: Str) -> Text {
  "<{element} {@label.attributes} begin='{@begin}' dur='{@length}'>{content}</{element}>"
}

test "a line is reported just when it begins during another by the same lead" (lines: List<Sung>) {
  written = lines.map(line => line.around("p", "x"))
  song = Parsed(helpers.song(written.join("\n"))).song()

  var expected = List<Int>()
  for i, line in lines {
    for j, other in lines {
      is_during = (other.begin, j) < (line.begin, i) and line.begin < other.begin + other.length
      if is_during and other.label == line.label and line.label.is_known_lead {
        expected.push_unique(i + 3)
      }
    }
  }

  expect find(song).map(mistake => mistake.position.line) == expected
}

// Returns the words and the mistakes of a song whose first word ends with this syllable.
fn with_last_syllable(last: Str, held: Sung, line: Sung, other: Sung) -> List<Text> {
  lines = [
    line.around("p", "<span dur='1'>a</span>{held.around("span", last)}"),
    other.around("p", "b"),
  ]
  song = Parsed(helpers.song(lines.join("\n"))).song()
  [word_table.write(song.lines, is_exact: true)] + found(lines)
}

test "a timed mark counts just as a letter in its place would" (
  held: Sung,
  line: Sung,
  other: Sung,
) {
  mark = each("〜", "%", "♪")
  expect with_last_syllable(mark, held, line, other)
    == with_last_syllable("Z", held, line, other).map(text => text.replace("Z", mark))
}
