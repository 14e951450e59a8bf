// Runs `ttml`.
import server/scenarios { CommandResult, run_command }
import /src/helpers { span, with_body }
import /src/main { duet_mistake, duet_sheet, run_on, with_tool }

const ttm_declaration = ` xmlns:ttm="http://www.w3.org/ns/ttml#metadata"`

// Returns what `ttml` prints for a root with these attributes and this content.
fn exported(attributes: Str, content: Str) -> Text {
  """
    <?xml version="1.0" encoding="UTF-8"?>
    <tt xmlns="http://www.w3.org/ns/ttml"{attributes}>
      {content.replace("\n", "\n  ")}
    </tt>

    """
}

// Returns what `ttml` prints for a song whose one line is Hi.
fn exported_hi(declarations: Str, head: Str) -> CommandResult {
  line = `<p begin="00:00:01.000" end="00:00:02.000">Hi</p>`
  CommandResult { stdout: exported(declarations, "{head}\n<body>\n  {line}\n</body>") }
}

// Writes the times that `ttml` gives to these whole seconds.
fn times(begin: Int, end: Int) -> Text {
  "begin=\"00:00:{begin.zero_pad(2)}.000\" end=\"00:00:{end.zero_pad(2)}.000\""
}

fn timed(begin: Int, end: Int, content: Str) -> Text {
  "<span {times(begin, end)}>{content}</span>"
}

test "ttml writes the same words at the same times, with nothing left to cut off" with scenarios {
  with_tool(() => {
    lost = "lost: exact times, which are rounded to 1/1000 of a second"
      + " (at 14:38, 14:63, 19:9 and 2 more)\n"
    expect run_command("ttml duet.ttml -o flat.ttml")
      == CommandResult { stderr: duet_mistake + lost }
    expect run_command("check flat.ttml") == CommandResult {}
    expect run_command("sheet flat.ttml").stdout == duet_sheet
    expect run_command("words flat.ttml").stdout
      == run_command("words duet.ttml").stdout.replace("cut", "whole")
  })
}

test "ttml times each text, mark and break, and no container" with scenarios {
  line = "<p begin='1s' end='5s'><set/><span end='1s'>Stay</span>, {span("1", "2", "now")}"
    + "<span begin='0s'>!</span><br/>{span("2", "4", "for")}{span("4", "6", "ever")}</p>"
  content = "{timed(11, 12, "Stay")}{timed(11, 12, ",")} {timed(12, 13, "now")}"
    + "{timed(11, 15, "<span>!</span>")}{timed(11, 15, "<br/>")}"
    + "{timed(13, 15, "for")}{timed(15, 15, "ever")}"
  with_tool(() => {
    outcome = run_on("ttml", ["<div begin='10s' ttm:agent='v1'>", line, "</div>"])
    expect outcome.exit_code == 0 and outcome.stderr.contains("lost: animations (at 4:24)")
    expect outcome.stdout == exported(ttm_declaration, """
      <body>
        <div ttm:agent="v1">
          <p ttm:agent="v1">{content}</p>
        </div>
      </body>
      """)
  })
}

test "in Apple's files ttml times the containers too, but not a mark's style" with scenarios {
  line = "<p begin='10' end='14' ttm:agent='v1'>{span("10", "12", "Go")}<span style='s'>!</span>"
    + " <span ttm:role='x-bg'>({span("12", "14", "go")})</span></p>"
  lead = "{timed(10, 12, "Go")}<span style=\"s\">{timed(10, 12, "!")}</span>"
  background = ["(", "go", ")"].map(text => timed(12, 14, text)).join("")
  root = ` xmlns:itunes="http://music.apple.com/lyric-ttml-internal"`
    + "{ttm_declaration} itunes:timing=\"Word\""
  stdout = exported(root, """
    <body {times(0, 14)}>
      <p {times(10, 14)} ttm:agent="v1">{lead} <span {times(10, 14)} ttm:role="x-bg">{background}</span></p>
    </body>
    """)
  with_tool(() => {
    outcome = run_command("ttml -", input: with_body([line], "itunes:timing='Word'"))
    expect outcome == CommandResult { stdout }
  })
}

test "the export of a song with no times has none either" with scenarios {
  lines = [`<p ttm:agent="v1">one line</p>`, `<p ttm:agent="v1">and another</p>`]
  flat = """
    <?xml version="1.0" encoding="UTF-8"?>
    <tt xmlns="http://www.w3.org/ns/ttml" xmlns:ttm="http://www.w3.org/ns/ttml#metadata">
      <body>
        <p ttm:agent="v1">one line</p>
        <p ttm:agent="v1">and another</p>
      </body>
    </tt>

    """
  with_tool(() => {
    expect run_on("ttml", lines)
      == CommandResult { stdout: flat, stderr: "-:2:1: the song has no times\n" }
    expect run_command("check -", input: flat)
      == CommandResult { exit_code: 1, stdout: "-:3:3: the song has no times\n" }
  })
}

test "with no times, ttml leaves marks as they are if they could change singer" with scenarios {
  lines = [
    `<p><span ttm:agent="v2">Go</span> <span timeContainer="par">!</span></p>`,
    `<p><span ttm:agent="v2">Go</span> <span>« <span>on</span></span></p>`,
  ]
  stdout = exported(ttm_declaration, "<body>\n  {lines[0]}\n  {lines[1]}\n</body>")
  with_tool(() => {
    expect run_on("ttml", lines)
      == CommandResult { stdout, stderr: "-:2:1: the song has no times\n" }
  })
}

test "ttml keeps a declaration that only an attribute's value uses" with scenarios {
  declared = `xmlns:dc="http://purl.org/dc/elements/1.1/"`
    + ` xmlns:xsi="http://www.w3.org/2001/XMLSchema-instance"`
    + ` xmlns:dcterms="http://purl.org/dc/terms/"`
  head = `<head><metadata><dc:date xsi:type="dcterms:W3CDTF">2020</dc:date></metadata></head>`
  input = helpers.ttml("{head}<body><p begin='1s' end='2s'>Hi</p></body>", declared)
  with_tool(() => {
    expect run_command("ttml -", input: input) == exported_hi(" {declared}", head)
  })
}

test "ttml lists a value's prefix that already has another meaning" with scenarios {
  items = "<n:a xmlns:n='one'/>\n<n:b xmlns:n='two' type='n:c'/>"
  input = helpers.ttml("<head><metadata>{items}</metadata></head>")
  with_tool(() => {
    expect run_command("ttml -", input: input).stderr == "lost: the namespace prefix n (at 3:1)\n"
  })
}

test "ttml leaves metadata that has no namespace without one" with scenarios {
  head = `<head><metadata><note xmlns="">hi</note></metadata></head>`
  input = helpers.ttml("{head}<body><p begin='1s' end='2s'>Hi</p></body>")
  with_tool(() => {
    expect run_command("ttml -", input: input) == exported_hi("", head)
  })
}
