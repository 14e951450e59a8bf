import scan { Position }
import tasks
import ./composer { Draw }
import ./helpers { Parsed, units }
import ./model
import ./samples

fn sheet_of(source: Str, unit: Unit? = none) -> List<Text> {
  write(Parsed(source).song(), unit).lines().map(line => "{line}")
}

fn rows_of(lines: [Str]) -> List<Text> { sheet_of(helpers.song(lines.join(""))) }

expect rows_of([]).is_empty()
expect rows_of(["<p>[Chorus]</p>"]) == ["[00:00.00] [Chorus]"]

test "each voice in a line has its own row, at its own time" {
  expect rows_of([
    "<p ttm:agent='a' end='9s'><span begin='1s'>I</span> <span ttm:agent='b' begin='2s'>no</span>",
    "<span ttm:role='x-bg' end='1s'>ooh</span> <span begin='3s'>know</span> ",
    "<span ttm:agent='b a' begin='4s'>we do</span></p>",
  ])
    == [
      "[00:00.00]a (background): ooh",
      "[00:01.00]a: I know",
      "[00:02.00]b: no",
      "[00:04.00]a & b: we do",
      "[00:09.00]",
    ]
}

test "rows are in order of time, and a blank one comes only when nobody is singing" {
  expect rows_of([
    "<p begin='8' end='9'>late</p><p end='5'>long</p><p end='1' ttm:role='x-bg'>tied</p>",
    "<p begin='3' end='4'>inside</p><p begin='5.001' end='6'>next</p>",
  ])
    == [
      "[00:00.00]long",
      "[00:00.00](background): tied",
      "[00:03.00]inside",
      "[00:05.00]next",
      "[00:06.00]",
      "[00:08.00]late",
      "[00:09.00]",
    ]
}

test "a word is printed whole if any of it is active, and otherwise left out" {
  expect rows_of(["<p end='1'>for<span begin='2'>ever</span> <span begin='3'>more</span></p>"])
    == ["[00:00.00]forever", "[00:01.00]"]
}

test "singers who have the same name can be told apart" {
  agents =
    ["a", "b"].map(id => "<ttm:agent xml:id='{id}'><ttm:name> Jo\n Li </ttm:name></ttm:agent>")
  lines = ["a", "b", "c"].map(id => "<p ttm:agent='{id}'>la</p>")
  expect sheet_of(helpers.ttml("<head>{agents.join("")}</head><body>{lines.join("")}</body>"))
    == ["[00:00.00]Jo Li (a): la", "[00:00.00]Jo Li (b): la", "[00:00.00]c: la"]
}

test "a loose mark is no piece, even if it has a timed mark's times" {
  line = "<p><span end='1'>a</span><span end='2'>(<span begin='1' end='2'>~</span>"
    + " <span begin='1.5'>b</span></span></p>"
  expect sheet_of(helpers.song(line), :syllables)[0]
    == "[00:00.00]<00:00.00>a(<00:01.00>~ <00:01.50>b<00:02.00>"
}

test has_false_stamp {
  "<0:"             => true
  "a <3 <<1234: b"  => true
  "<3"              => false
  "10:30 <"         => false
  "<: <3 : < 3:"    => false
  "<1.5: <a1: <-1:" => false
  "<３: <3："       => false
}

test "a row that seems to have a stamp is refused, but only if stamps are asked for" {
  line = each(
    "<p><span end='1s'>&lt;1</span><span begin='1s'>0</span>:</p>",
    "<p><span begin='1s'>late</span> &lt;1:</p>",
    "<p>a <span ttm:role='x-bg'>&lt;1:</span></p>",
    "<p ttm:agent='named'>a</p>",
    "<p ttm:agent='&lt;3'>a</p>",
  )
  singer = "<ttm:agent xml:id='named'><ttm:name>&lt;1:2&gt;</ttm:name></ttm:agent>"
  source = helpers.ttml("<head>{singer}</head><body><p>fine</p>\n{line}</body>")
  expect sheet_of(source) succeeds
  expect sheet_of(source, each(Unit.all)) fails xml.Invalid {
    position: Position { line: 3, column: 1 },
    ..,
  }
}

test "what seems to be a stamp isn't refused if it's in no row" {
  line = "<p end='1s'>a <span begin='1s'>&lt;1:</span><span ttm:role='x-roman'>&lt;1:</span></p>"
  source = helpers.ttml("<head><ttm:title>&lt;1:</ttm:title></head><body>{line}</body>")
  expect sheet_of(source, each(Unit.all))
    == ["[ti:<1:]", "[00:00.00]<00:00.00>a<00:01.00>", "[00:01.00]"]
}

test "nested metadata isn't copied at each level" {
  source = helpers.ttml(
    "<head>{"<metadata>".repeat(250)}{"<ttm:a/>".repeat(5000)}{"</metadata>".repeat(250)}</head>"
  )
  expect tasks.isolated(limits: tasks.Limits { memory: 32 << 20 }, () => sheet_of(source)) == []
}

test "the sheet's rows, times, order and blank rows match the model" (draw: Draw) {
  sample = draw.sample()
  expect write(sample.parse().song()) == model.sheet(sample)
}

test "each singer's sheet matches the model" (draw: Draw) {
  sample = draw.sample()
  song = sample.parse().song()
  for singer in samples.singers {
    for unit in units {
      if model.rows(sample, singer).is_empty() {
        expect write(song, unit, singer) fails SingsNothing { .. }
      } else {
        expect write(song, unit, singer) == model.sheet(sample, unit, singer)
      }
    }
  }
}

// This is what the team did by hand, and doesn't depend on the model.
test "a singer's rows are those of the full sheet that name them" (draw: Draw) {
  sample = draw.sample()
  song = sample.parse().song()
  for singer in samples.singers {
    for unit in units {
      own = write(song, unit, singer) catch SingsNothing(_) { "" }
      expect own.lines().filter(row => not row.ends_with("]"))
        == write(song, unit).lines().filter(row => row.contains(singer))
    }
  }
}
