// Runs `sheet --singer`.
import server/scenarios { read_file, run_command }
import /src/helpers { span }
import /src/main { refused, run_on, with_tool }

fn agent(id: Str, name: Str) -> Text {
  "<ttm:agent xml:id='{id}'><ttm:name>{name}</ttm:name></ttm:agent>"
}

// The lines begin at line 3.
fn with_head(head: [Str], lines: [Str]) -> Text {
  helpers.ttml(
    "<head><metadata>{head.join("")}</metadata></head><body><div>\n{lines.join("\n")}</div></body>"
  )
}

fn harbor_lights() -> Text {
  with_head(
    ["<ttm:title>Harbor Lights</ttm:title>", agent("v1", "Ann"), agent("v2", "Ben")],
    [
      "<p begin='10s' end='13s' ttm:agent='v1'>{span("0", "1", "Stay")} {span("1", "2.5", "tonight")}"
        + " <span ttm:role='x-bg' begin='2s' end='3s'>(stay)</span></p>",
      "<p begin='12.5s' end='16s' ttm:agent='v2'>Or forever</p>",
      "<p begin='16s' end='20s' ttm:agent='v1 v2'>Here with me</p>",
    ],
  )
}

// The only word of v2's is never active.
fn late_entry() -> Text {
  with_head(
    [agent("v1", "Ann"), agent("v2", "Ben")],
    [
      "<p begin='1s' end='3s' ttm:agent='v1'>{span("0", "2", "Stay")}"
        + " {span("4", "5", "late", "v2")}</p>",
    ],
  )
}

test "--singer keeps what one singer sings, with blank rows of its own" with scenarios {
  with_tool(() => {
    expect run_command("sheet - --singer v1", input: harbor_lights()).stdout == """
      [ti:Harbor Lights]
      [00:10.00]Ann: Stay tonight
      [00:12.00]Ann (background): (stay)
      [00:13.00]
      [00:16.00]Ann & Ben: Here with me
      [00:20.00]

      """
    expect run_command("sheet - --singer v2", input: harbor_lights()).stdout == """
      [ti:Harbor Lights]
      [00:12.50]Ben: Or forever
      [00:16.00]Ann & Ben: Here with me
      [00:20.00]

      """
  })
}

test "--singer lists what others sing" with scenarios {
  with_tool(() => {
    for (id, place) in [("v1", "4:1"), ("v2", "3:1")] {
      own = run_command("sheet - --singer {id}", input: harbor_lights())
      expect own.exit_code == 0 and own.stderr.contains("lost: what others sing (at {place})\n")
    }
  })
}

test "--singer matches a whole id, and keeps the full sheet's captions" with scenarios {
  input = with_head(
    [agent("v1", "Ann"), agent("v3", "Ann")],
    [
      "<p begin='1s' end='2s' ttm:agent='v1'>one</p>",
      "<p begin='2s' end='3s' ttm:agent='v3'>two</p>",
      "<p begin='3s' end='4s'>three</p>",
      "<p begin='4s' end='5s' ttm:agent='v30'>four</p>",
      "<p begin='5s' end='6s' ttm:agent='v3'>five</p>",
    ],
  )
  with_tool(() => {
    expect run_command("sheet - --singer v3", input: input).stdout
      == "[00:02.00]Ann (v3): two\n[00:03.00]\n[00:05.00]Ann (v3): five\n[00:06.00]\n"
  })
}

test "--singer works with --stamps, --times and --out" with scenarios {
  input = with_head(
    [agent("v1", "Ann"), agent("v2", "Ben")],
    [
      "<p begin='1s' end='5s' ttm:agent='v1'>{span("0", "1", "Hold")},"
        + " {span("1", "2", "me", "v2")}, {span("2", "2.5", "clo")}{span("2.5", "3", "ser")}"
        + " {span("3", "4", "now", "v2")}</p>",
    ],
  )
  with_tool(() => {
    expect run_command("sheet - --singer v1 --stamps syllables", input: input).stdout == """
      [00:01.00]Ann: <00:01.00>Hold,<00:02.00> <00:03.00>clo<00:03.50>ser<00:04.00>
      [00:04.00]

      """
    saved = run_command("sheet - --singer v2 --times absolute -o a.lrc", input: input)
    expect saved.exit_code == 0 and saved.stdout == ""
    expect read_file("a.lrc") == "[00:01.00]Ben: me, now\n[00:04.00]\n"
  })
}

test "a word stays whole on the sheet of each of its singers" with scenarios {
  lines = [
    "<p>{span("1", "2", "to", "v1")}{span("2", "3", "gether", "v2")}</p>",
    "<p end='5s'>{span("4", "5", "for", "v1")}{span("5", "6", "ever", "v2")}</p>",
    "<p>{span("6", "7", "a")}{span("7", "8", "gain", "v2")}</p>",
  ]
  both = "[00:01.00]v1 & v2: together\n[00:03.00]\n[00:04.00]v1 & v2: forever\n[00:05.00]\n"
  with_tool(() => {
    expect run_on("sheet --singer v1", lines).stdout == both
    expect run_on("sheet --singer v2", lines).stdout == both + "[00:06.00]v2: again\n[00:08.00]\n"
  })
}

test "a singer's sheet comes with the whole song's mistakes" with scenarios {
  with_tool(() => {
    own = run_command("sheet - --singer v1", input: late_entry())
    expect own.exit_code == 0 and own.stdout == "[00:01.00]Ann: Stay\n[00:03.00]\n"
    report = run_command("check -", input: late_entry()).stdout
    expect report.contains("late") and own.stderr.starts_with(report)
  })
}

test "text that looks like a stamp is only refused in the singer's own rows" with scenarios {
  lines = [
    "<p begin='1s' end='3s' ttm:agent='v1'>Come home</p>",
    "<p begin='2s' end='5s' ttm:agent='v2'>by &lt;10:30</p>",
  ]
  with_tool(() => {
    expect run_on("sheet --singer v1 --stamps words", lines).stdout
      == "[00:01.00]v1: <00:01.00>Come home<00:03.00>\n[00:03.00]\n"
    other = run_on("sheet --singer v2 --stamps words", lines)
    expect other.exit_code == 2 and other == run_on("sheet --stamps words", lines)
  })
}

test "a singer's sheet with no rows is bad input, and nothing is written" with scenarios {
  (id, input) = each(
    ("v2", late_entry()),
    ("Ann", harbor_lights()),
    ("V1", harbor_lights()),
    ("-", helpers.song("<p>nobody</p>")),
    ("v2", helpers.song("<p ttm:agent='v2'>({span("1", "2", "hey", "v1")}<span>!</span></p>")),
    ("v1", helpers.song("")),
  )
  with_tool(() => {
    for options in ["", " --stamps words", " -o a.lrc"] {
      expect run_command("sheet - --singer {id}{options}", input: input)
        == refused(2, "-: {id} sings nothing")
    }

    expect read_file("a.lrc") is none
  })
}

test "--singer with no id, or on another command, is a bad option" with scenarios {
  arguments = each(
    "sheet duet.ttml --singer",
    "check duet.ttml --singer v1",
    "words duet.ttml --singer v1",
    "ttml duet.ttml --singer v1",
  )
  with_tool(() => {
    outcome = run_command(arguments)
    expect outcome.exit_code == 2 and outcome.stdout == "" and outcome.stderr.contains("--singer")
  })
}
