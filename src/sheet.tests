import tasks
import ./helpers

fn sheet_of(source: Str) -> List<Text> {
  parsed = document.parse(source)
  write(Song(parsed)).lines().map(line => "{line}")
}

fn rows_of(lines: [Str]) -> List<Text> { sheet_of(helpers.song(lines.join(""))) }

expect rows_of([]).is_empty()
expect rows_of(["<p>[Chorus]</p>"]) == ["[00:00.00] [Chorus]"]

test "each voice in a line has its own row, at its own time" {
  expect rows_of([
    "<p ttm:agent='a' end='9s'><span begin='1s'>I</span> <span ttm:agent='b' begin='2s'>no</span>",
    "<span ttm:role='x-bg' end='1s'>ooh</span> <span begin='3s'>know</span> ",
    "<span ttm:agent='b a' begin='4s'>we do</span></p>",
  ])
    == [
      "[00:00.00]a (background): ooh",
      "[00:01.00]a: I know",
      "[00:02.00]b: no",
      "[00:04.00]a & b: we do",
      "[00:09.00]",
    ]
}

test "rows are in order of time, and a blank one comes only when nobody is singing" {
  expect rows_of([
    "<p begin='8' end='9'>late</p><p end='5'>long</p><p end='1' ttm:role='x-bg'>tied</p>",
    "<p begin='3' end='4'>inside</p><p begin='5.001' end='6'>next</p>",
  ])
    == [
      "[00:00.00]long",
      "[00:00.00](background): tied",
      "[00:03.00]inside",
      "[00:05.00]next",
      "[00:06.00]",
      "[00:08.00]late",
      "[00:09.00]",
    ]
}

test "a word is printed whole if any of it is active, and otherwise left out" {
  expect rows_of(["<p end='1'>for<span begin='2'>ever</span> <span begin='3'>more</span></p>"])
    == ["[00:00.00]forever", "[00:01.00]"]
}

test "singers who have the same name can be told apart" {
  agents =
    ["a", "b"].map(id => "<ttm:agent xml:id='{id}'><ttm:name> Jo\n Li </ttm:name></ttm:agent>")
  lines = ["a", "b", "c"].map(id => "<p ttm:agent='{id}'>la</p>")
  expect sheet_of(helpers.ttml("<head>{agents.join("")}</head><body>{lines.join("")}</body>"))
    == ["[00:00.00]Jo Li (a): la", "[00:00.00]Jo Li (b): la", "[00:00.00]c: la"]
}

test "nested metadata isn't copied at each level" {
  source = helpers.ttml(
    "<head>{"<metadata>".repeat(250)}{"<ttm:a/>".repeat(5000)}{"</metadata>".repeat(250)}</head>"
  )
  expect tasks.isolated(limits: tasks.Limits { memory: 32 << 20 }, () => sheet_of(source)) == []
}
