// Runs `check`, and the exports on songs that have mistakes.
import server/scenarios { CommandResult, run_command }
import /src/helpers { span, with_body }
import /src/main { duet_mistake, run_on, with_tool }

test "check exits with 1 only if it finds a mistake" with scenarios {
  with_tool(() => {
    expect run_command("check duet.ttml") == CommandResult { exit_code: 1, stdout: duet_mistake }
    expect run_command("check -", input: helpers.song("<p end='1s'>la</p>")) == CommandResult {}
  })
}

test "with absolute times, a word can be cut off at its line's begin" with scenarios {
  line = "<p begin='10s' end='14s'>{span("9", "11", "early")}</p>"
  report = `-:3:26: "early" is cut off by the line at 3:1:`
    + " timed from 00:09.000 to 00:11.000, but active from 00:10.000 to 00:11.000\n"
  with_tool(() => {
    expect run_on("check --times absolute", [line])
      == CommandResult { exit_code: 1, stdout: report }
  })
}

test "a held note that's cut off is reported" with scenarios {
  line = "<p end='3s'><span end='1s'>あ</span><span begin='1s' end='5s'>〜</span></p>"
  report = `-:3:36: "〜" in "あ〜" is cut off by the line at 3:1:`
    + " timed from 00:01.000 to 00:05.000, but active from 00:01.000 to 00:03.000\n"
  with_tool(() => {
    expect run_on("check", [line]) == CommandResult { exit_code: 1, stdout: report }
  })
}

test "a spaced mark isn't reported when its word is cut off" with scenarios {
  line = "<p end='5s'><span begin='1s' end='3s'>Stop</span> !</p>"
  report = `-:4:13: "Stop" is cut off by the verse at 3:1:`
    + " timed from 00:01.000 to 00:03.000, but active from 00:01.000 to 00:02.000\n"
  with_tool(() => {
    expect run_on("check", ["<div end='2s'>", line, "</div>"])
      == CommandResult { exit_code: 1, stdout: report }
  })
}

test "italic punctuation doesn't make a duet a mistake" with scenarios {
  lines = [
    "<div ttm:agent='v1'><p end='4s'>Stay</p>",
    "<p begin='2s' end='6s'><span ttm:agent='v2'>Go</span> <span tts:fontStyle='italic'>…</span></p>",
    "</div>",
  ]
  with_tool(() => {
    expect run_on("check", lines) == CommandResult {}
    expect run_on("sheet", lines).stdout == "[00:00.00]v1: Stay\n[00:02.00]v2: Go …\n[00:06.00]\n"
    expect run_on("ttml", lines).stdout.contains(
      `<span tts:fontStyle="italic">`
        + `<span begin="00:00:02.000" end="00:00:06.000" ttm:agent="v2">…</span></span>`
    )
  })
}

test "a song with no times gets one report, and no overlaps" with scenarios {
  verse = ["<div ttm:agent='v1'>", "<p>one</p>", "<p>two</p>", "<p>three</p>", "</div>"]
  apple = with_body(verse, "itunes:timing='None'")
  report = "-:2:1: the song has no times\n"
  with_tool(() => {
    expect run_command("check -", input: apple) == CommandResult { exit_code: 1, stdout: report }
    expect run_on("sheet", verse) == CommandResult {
      stdout: "[00:00.00]v1: one\n[00:00.00]v1: two\n[00:00.00]v1: three\n",
      stderr: report + "lost: the grouping of lines into verses (at 3:1)\n",
    }

    exported = run_on("ttml", verse)
    expect exported.exit_code == 0 and exported.stderr == report
  })
}

test "a song's length doesn't give it times" with scenarios {
  input = helpers.ttml("<body dur='180s'>\n<p>Hello</p>\n<p>there</p>\n</body>")
  report = "-:2:1: the song has no times\n"
  with_tool(() => {
    expect run_command("check -", input: input) == CommandResult { exit_code: 1, stdout: report }
    expect run_command("sheet -", input: input)
      == CommandResult { stdout: "[00:00.00]Hello\n[00:00.00]there\n[03:00.00]\n", stderr: report }

    exported = run_command("ttml -", input: input)
    expect exported.stdout.contains(`<p begin="00:00:00.000" end="00:03:00.000">Hello</p>`)
    expect exported.stderr == report
  })
}

test "a line with no times is reported in its place, and overlaps nothing" with scenarios {
  lines = [
    "<p begin='4s' end='8s'>one</p>",
    "<p>forgot</p>",
    "<p begin='7s' end='9s'>early</p>",
    "<p><span begin='10s' end='11s'>two</span></p>",
    "<div begin='12s' end='14s'><p>three</p></div>",
    "<p> </p>",
    "<div timeContainer='seq'><p begin='20s' dur='2s'>four</p><p>five</p></div>",
    "<div>",
    "<p ttm:agent='v2'>forgot too</p>",
    "</div>",
  ]
  input = helpers.ttml("<body dur='180s' ttm:agent='v1'>\n{lines.join("\n")}\n</body>")
  report = """
    -:4:1: this line has no times
    -:5:1: this line overlaps the line at 3:1 from 00:07.000 to 00:08.000, and both are sung by v1
    -:11:1: this line has no times

    """
  with_tool(() => {
    expect run_command("check -", input: input) == CommandResult { exit_code: 1, stdout: report }
  })
}

test "the exports write a line with no times, and list it" with scenarios {
  lines = [
    "<p begin='4s' end='8s' ttm:agent='v1'>one</p>",
    "<p ttm:agent='v2'>forgot</p>",
    "<p begin='15s' end='18s' ttm:agent='v1'>two</p>",
  ]
  report = "-:4:1: this line has no times\n"
  with_tool(() => {
    sheet = run_on("sheet", lines)
    expect sheet.stdout == "[00:00.00]v2: forgot\n[00:04.00]v1: one\n[00:15.00]v1: two\n"
    expect sheet.exit_code == 0 and sheet.stderr.starts_with(report)

    exported = run_on("ttml", lines)
    expect exported.stdout.contains(`<p begin="00:00:00.000" ttm:agent="v2">forgot</p>`)
    expect exported.exit_code == 0 and exported.stderr == report
  })
}
