// These tests run the real main on a simulated machine.
import server/scenarios { CommandResult, check_all_or_nothing, read_file, run_command }
import ./helpers { span, with_body }

const duet: [u8] = embed "../examples/duet.ttml"

fn with_tool(scene: fn()) {
  scenarios.run(main, autostart: false, files: [("duet.ttml", duet.utf8_lossy())], scene)
}

// Writes the table of words for these rows, which have a space in place of each tab.
fn word_rows(rows: [Str]) -> CommandResult {
  text = "line begin end singers layer state word\n{rows.join("\n")}\n"
  CommandResult { stdout: text.replace(" ", "\t") }
}

fn refused(exit_code: Int, message: Str) -> CommandResult {
  CommandResult { exit_code, stderr: "lyricflat: {message}\n" }
}

test "words lists each word's absolute times" with scenarios {
  with_tool(() => {
    expect run_command("words duet.ttml") == word_rows([
      "1 10.000 11.000 v1 lead whole Stay",
      "1 11.000 13.000 v1 lead whole tonight",
      "1 12.000 14.000 v1 background whole (stay)",
      "2 12.500 13.167 v2 lead whole Or",
      "2 13.167 15.500 v2 lead cut forever",
    ])

    input = helpers.song("<p begin='1f'>on</p><p dur='0s'>off</p>")
    expect run_command("words - --exact", input: input)
      == word_rows(["1 1/30 - - lead whole on", "2 - - - lead never off"])
  })
}

test "Apple's files have absolute times, unless --times says otherwise" with scenarios {
  line = "<p begin='10'><span begin='11' end='12'>la</span></p>"
  apple = helpers.song(line, "itunes:timing='Word'")
  absolute = word_rows(["1 11.000 12.000 - lead whole la"])
  relative = word_rows(["1 21.000 22.000 - lead whole la"])
  with_tool(() => {
    expect run_command("words -", input: apple) == absolute
    expect run_command("words - --times relative", input: apple) == relative
    expect run_command("words -", input: helpers.song(line)) == relative
    expect run_command("words - --times absolute", input: helpers.song(line)) == absolute
  })
}

const duet_mistake = `duet.ttml:19:60: "ever" in "forever" is cut off by the line at 18:7:`
  + " timed from 00:14+1/6 to 00:16+1/6, but active from 00:14+1/6 to 00:15.500\n"

test "check exits with 1 only if it finds a mistake" with scenarios {
  with_tool(() => {
    expect run_command("check duet.ttml") == CommandResult { exit_code: 1, stdout: duet_mistake }
    expect run_command("check -", input: helpers.song("<p end='1s'>la</p>")) == CommandResult {}
  })
}

const duet_sheet = """
  [ti:Harbor Lights]
  [00:10.00]Ann: Stay tonight
  [00:12.00]Ann (background): (stay)
  [00:12.50]Ben: Or forever
  [00:15.50]

  """

const duet_sheet_losses = """
  lost: which voices share a line (at 12:7)
  lost: the times of words and syllables (at 12:7, 18:7)
  lost: the end of a row that doesn't stop where the next begins (at 12:7)
  lost: the grouping of lines into verses (at 11:5)
  lost: the attribute xml:lang (at 2:1)
  lost: the list of singers, apart from the names on the rows (at 6:7, 7:7)

  """

test "sheet writes a row for each voice, and lists what's lost" with scenarios {
  with_tool(() => {
    expect run_command("sheet duet.ttml")
      == CommandResult { stdout: duet_sheet, stderr: duet_mistake + duet_sheet_losses }
  })
}

test "ttml writes the same words at the same times, with nothing left to cut off" with scenarios {
  with_tool(() => {
    lost = "lost: exact times, which are rounded to 1/1000 of a second"
      + " (at 14:38, 14:63, 19:9 and 2 more)\n"
    expect run_command("ttml duet.ttml -o flat.ttml")
      == CommandResult { stderr: duet_mistake + lost }
    expect run_command("check flat.ttml") == CommandResult {}
    expect run_command("sheet flat.ttml").stdout == duet_sheet
    expect run_command("words flat.ttml").stdout
      == run_command("words duet.ttml").stdout.replace("cut", "whole")
  })
}

test "both exports list a comment, but not the XML declaration" with scenarios {
  input = "<?xml version='1.0'?>\n<!-- © Jo Li -->\n<tt/>"
  with_tool(() => {
    for command in ["sheet", "ttml"] {
      expect run_command("{command} -", input: input).stderr
        == "lost: XML comments and processing instructions (at 2:1)\n"
    }
  })
}

test "input that can't be read exits with 2" with scenarios {
  with_tool(() => {
    expect run_command("words x") == refused(2, "x: no such file or folder")
    expect run_command("words -", input: [0xff]) == refused(2, "-: the file isn't UTF-8")
    expect run_command("words -", input: "<tt>") == refused(2, "-:1:1: <tt> is never closed")
    expect run_command("words").exit_code == 2
  })
}

test "--out saves the output, but never over the input" with scenarios {
  with_tool(() => {
    expect run_command("words duet.ttml -o words.tsv") == CommandResult {}
    expect read_file("words.tsv") == run_command("words duet.ttml").stdout
    expect run_command("words duet.ttml -o ./duet.ttml")
      == refused(2, "--out would overwrite the input")
    expect run_command("words duet.ttml -o no/words.tsv").exit_code == 3
  })
}

test "whatever fails, --out is written whole or not at all" with scenarios {
  with_tool(() => check_all_or_nothing("words duet.ttml -o words.tsv"))
}

// Runs a command on a song with this body, which begins at line 3.
fn run_on(command: Str, body: [Str]) -> CommandResult {
  run_command("{command} -", input: with_body(body))
}

test "a comma doesn't keep a line open" with scenarios {
  with_tool(() => {
    expect run_on("sheet", [
      "<div timeContainer='seq'>",
      "<p><span dur='1s'>Hello</span>, <span begin='1s' dur='1s'>you</span></p>",
      "<p dur='2s'>next</p>",
      "</div>",
    ]).stdout == "[00:00.00]Hello, you\n[00:02.00]next\n[00:04.00]\n"
  })
}

test "a comma doesn't give a word to the line's singer" with scenarios {
  line = "<p begin='1s' end='5s' ttm:agent='v1'><span end='1s'>Hello</span>"
    + " <span begin='1s' end='2s' ttm:agent='v2'>there</span>,"
    + " <span begin='2s' end='3s' ttm:agent='v2'>you</span></p>"
  with_tool(() => {
    expect run_on("sheet", [line]).stdout
      == "[00:01.00]v1: Hello\n[00:02.00]v2: there, you\n[00:04.00]\n"
  })
}

test "brackets go with the background vocal that they touch" with scenarios {
  first = "<p begin='1s' end='9s' ttm:agent='v1'><span begin='1s' end='2s'>stay</span>"
    + " (<span ttm:role='x-bg' begin='2s' end='3s'>oh</span>)</p>"
  second = "<p begin='5s' end='8s' ttm:agent='v1'>next</p>"
  with_tool(() => {
    expect run_on("check", [first, second]) == CommandResult {}
    expect run_on("sheet", [first, second]).stdout
      == "[00:02.00]v1: stay\n[00:03.00]v1 (background): (oh)\n[00:04.00]\n"
        + "[00:05.00]v1: next\n[00:08.00]\n"
  })
}

test "a spaced mark has its own row, with its syllable's times" with scenarios {
  line = "<p begin='1s' end='9s'>« <span begin='2s' end='3s'>Pour</span>"
    + "<span begin='3s' end='4s'>quoi</span> ? »</p>"
  with_tool(() => {
    expect run_on("words", [line]) == word_rows([
      "1 3.000 4.000 - lead whole «",
      "1 3.000 5.000 - lead whole Pourquoi",
      "1 4.000 5.000 - lead whole ?",
      "1 4.000 5.000 - lead whole »",
    ])
  })
}

test "a dash in a sequence stays on the sheet" with scenarios {
  line =
    "<p begin='1s' timeContainer='seq'><span dur='1s'>Wait</span> — <span dur='1s'>go</span></p>"
  with_tool(() => {
    expect run_on("sheet", [line]).stdout == "[00:01.00]Wait — go\n[00:03.00]\n"
  })
}

test "a spaced mark isn't reported when its word is cut off" with scenarios {
  line = "<p end='5s'><span begin='1s' end='3s'>Stop</span> !</p>"
  report = `-:4:13: "Stop" is cut off by the verse at 3:1:`
    + " timed from 00:01.000 to 00:03.000, but active from 00:01.000 to 00:02.000\n"
  with_tool(() => {
    expect run_on("check", ["<div end='2s'>", line, "</div>"])
      == CommandResult { exit_code: 1, stdout: report }
  })
}

test "a span or a line that holds only marks has its own times" with scenarios {
  line = "<p end='9s'><span end='1s'>stay</span>"
    + "<span ttm:role='x-bg'>(<span begin='1s' end='2s'>oh</span>)</span>"
    + " <span begin='3s' end='10s'>♪</span></p>"
  with_tool(() => {
    expect run_on("words", [line, "<p begin='10s' end='12s'>…</p>"]) == word_rows([
      "1 0.000 1.000 - lead whole stay",
      "1 1.000 2.000 - background whole (oh)",
      "1 3.000 9.000 - lead cut ♪",
      "2 10.000 12.000 - lead whole …",
    ])
  })
}

test "a held note that's cut off is reported" with scenarios {
  line = "<p end='3s'><span end='1s'>あ</span><span begin='1s' end='5s'>〜</span></p>"
  report = `-:3:36: "〜" in "あ〜" is cut off by the line at 3:1:`
    + " timed from 00:01.000 to 00:05.000, but active from 00:01.000 to 00:03.000\n"
  with_tool(() => {
    expect run_on("check", [line]) == CommandResult { exit_code: 1, stdout: report }
  })
}

test "a mark lengthens its word only if its own span gives it a duration" with scenarios {
  line = "<p end='9s'><span end='1s'>100</span><span begin='1s' end='3s'>%</span>"
    + " <span begin='3s' end='4s'>yours</span><span begin='5s' end='5s'>,</span>"
    + " <span begin='5s' end='6s'>now</span><span>!</span>"
    + " <span begin='7s' end='8s'>oh</span><span begin='8s' dur='3s'>~</span></p>"
  with_tool(() => {
    expect run_on("words", [line]) == word_rows([
      "1 0.000 3.000 - lead whole 100%",
      "1 3.000 4.000 - lead whole yours,",
      "1 5.000 6.000 - lead whole now!",
      "1 7.000 9.000 - lead cut oh~",
    ])
  })
}

test "a comma that isn't loose adds no singer either" with scenarios {
  first = "<p end='9s' ttm:agent='v1'><span end='1s'>Hello</span>"
    + " <span begin='1s' end='2s' ttm:agent='v2'>there</span><span begin='0s'>,</span></p>"
  second =
    "<p begin='10s' end='14s' ttm:agent='v1'><span end='1s' ttm:agent='v2'>there</span>, you</p>"
  with_tool(() => {
    expect run_on("words", [first, second]) == word_rows([
      "1 0.000 1.000 v1 lead whole Hello",
      "1 1.000 2.000 v2 lead whole there,",
      "2 10.000 11.000 v2 lead whole there,",
      "2 10.000 14.000 v1 lead whole you",
    ])

    expect not run_on("sheet", [first, second]).stderr.contains("who sings which syllable")
  })
}

test "italic punctuation doesn't make a duet a mistake" with scenarios {
  lines = [
    "<div ttm:agent='v1'><p end='4s'>Stay</p>",
    "<p begin='2s' end='6s'><span ttm:agent='v2'>Go</span> <span tts:fontStyle='italic'>…</span></p>",
    "</div>",
  ]
  with_tool(() => {
    expect run_on("check", lines) == CommandResult {}
    expect run_on("sheet", lines).stdout == "[00:00.00]v1: Stay\n[00:02.00]v2: Go …\n[00:06.00]\n"
    expect run_on("ttml", lines).stdout.contains(
      `<span tts:fontStyle="italic">`
        + `<span begin="00:00:02.000" end="00:00:06.000" ttm:agent="v2">…</span></span>`
    )
  })
}

test "a styled mark doesn't keep a line open, but one with a singer isn't loose" with scenarios {
  with_tool(() => {
    expect run_on("words", [
      "<div timeContainer='seq' ttm:agent='v1'>",
      "<p><span dur='1s'>Hello</span><span tts:fontWeight='bold'>!</span></p>",
      "<p dur='4s'>{span("1", "2", "Go", "v2")} <span><span tts:fontStyle='italic'>…</span></span>"
        + " <span ttm:agent='v3'>?</span></p>",
      "</div>",
    ])
      == word_rows([
        "1 0.000 1.000 v1 lead whole Hello!",
        "2 2.000 3.000 v2 lead whole Go",
        "2 2.000 3.000 v2 lead whole …",
        "2 1.000 5.000 v3 lead whole ?",
      ])
  })
}

test "an untimed translation doesn't hold up the next line" with scenarios {
  with_tool(() => {
    expect run_on("sheet", [
      "<div timeContainer='seq'>",
      "<p><span dur='1s'>Hola</span><span ttm:role='x-translation'>Hello</span></p>",
      "<p><span dur='2s'>amigo</span><span ttm:role='x-translation' dur='3s'>friend</span></p>",
      "<p dur='1s'>ven</p>",
      "</div>",
    ]).stdout == "[00:00.00]Hola\n[00:01.00]amigo\n[00:03.00]\n[00:04.00]ven\n[00:05.00]\n"
  })
}

test "indented ruby doesn't split a word" with scenarios {
  with_tool(() => {
    expect run_on("sheet", [
      "<p><span tts:ruby='container' end='2s'>",
      "  <span tts:ruby='base'>歌</span>",
      "  <span tts:ruby='text'>うた</span>",
      "</span><span begin='2s' end='3s'>う</span> <span begin='3s' end='4s'>よ</span></p>",
    ]).stdout == "[00:00.00]歌う よ\n[00:04.00]\n"
  })
}

test "a song with no times gets one report, and no overlaps" with scenarios {
  verse = ["<div ttm:agent='v1'>", "<p>one</p>", "<p>two</p>", "<p>three</p>", "</div>"]
  apple = with_body(verse, "itunes:timing='None'")
  report = "-:2:1: the song has no times\n"
  with_tool(() => {
    expect run_command("check -", input: apple) == CommandResult { exit_code: 1, stdout: report }
    expect run_on("sheet", verse) == CommandResult {
      stdout: "[00:00.00]v1: one\n[00:00.00]v1: two\n[00:00.00]v1: three\n",
      stderr: report + "lost: the grouping of lines into verses (at 3:1)\n",
    }

    exported = run_on("ttml", verse)
    expect exported.exit_code == 0 and exported.stderr == report
  })
}

test "a song's length doesn't give it times" with scenarios {
  input = helpers.ttml("<body dur='180s'>\n<p>Hello</p>\n<p>there</p>\n</body>")
  report = "-:2:1: the song has no times\n"
  with_tool(() => {
    expect run_command("check -", input: input) == CommandResult { exit_code: 1, stdout: report }
    expect run_command("sheet -", input: input)
      == CommandResult { stdout: "[00:00.00]Hello\n[00:00.00]there\n[03:00.00]\n", stderr: report }

    exported = run_command("ttml -", input: input)
    expect exported.stdout.contains(`<p begin="00:00:00.000" end="00:03:00.000">Hello</p>`)
    expect exported.stderr == report
  })
}

test "a line with no times is reported in its place, and overlaps nothing" with scenarios {
  lines = [
    "<p begin='4s' end='8s'>one</p>",
    "<p>forgot</p>",
    "<p begin='7s' end='9s'>early</p>",
    "<p><span begin='10s' end='11s'>two</span></p>",
    "<div begin='12s' end='14s'><p>three</p></div>",
    "<p> </p>",
    "<div timeContainer='seq'><p begin='20s' dur='2s'>four</p><p>five</p></div>",
    "<div>",
    "<p ttm:agent='v2'>forgot too</p>",
    "</div>",
  ]
  input = helpers.ttml("<body dur='180s' ttm:agent='v1'>\n{lines.join("\n")}\n</body>")
  report = """
    -:4:1: this line has no times
    -:5:1: this line overlaps the line at 3:1 from 00:07.000 to 00:08.000, and both are sung by v1
    -:11:1: this line has no times

    """
  with_tool(() => {
    expect run_command("check -", input: input) == CommandResult { exit_code: 1, stdout: report }
  })
}

test "the exports write a line with no times, and list it" with scenarios {
  lines = [
    "<p begin='4s' end='8s' ttm:agent='v1'>one</p>",
    "<p ttm:agent='v2'>forgot</p>",
    "<p begin='15s' end='18s' ttm:agent='v1'>two</p>",
  ]
  report = "-:4:1: this line has no times\n"
  with_tool(() => {
    sheet = run_on("sheet", lines)
    expect sheet.stdout == "[00:00.00]v2: forgot\n[00:04.00]v1: one\n[00:15.00]v1: two\n"
    expect sheet.exit_code == 0 and sheet.stderr.starts_with(report)

    exported = run_on("ttml", lines)
    expect exported.stdout.contains(`<p begin="00:00:00.000" ttm:agent="v2">forgot</p>`)
    expect exported.exit_code == 0 and exported.stderr == report
  })
}

test "the export of a song with no times has none either" with scenarios {
  lines = [`<p ttm:agent="v1">one line</p>`, `<p ttm:agent="v1">and another</p>`]
  flat = """
    <?xml version="1.0" encoding="UTF-8"?>
    <tt xmlns="http://www.w3.org/ns/ttml" xmlns:ttm="http://www.w3.org/ns/ttml#metadata">
      <body>
        <p ttm:agent="v1">one line</p>
        <p ttm:agent="v1">and another</p>
      </body>
    </tt>

    """
  with_tool(() => {
    expect run_on("ttml", lines)
      == CommandResult { stdout: flat, stderr: "-:2:1: the song has no times\n" }
    expect run_command("check -", input: flat)
      == CommandResult { exit_code: 1, stdout: "-:3:3: the song has no times\n" }
  })
}

test "--stamps words puts each word's times on the sheet" with scenarios {
  lines = [
    "<p begin='10s' end='15.3s' ttm:agent='v1'>{span("10", "10.4", "Stay")}"
      + " {span("10.5", "11", "to")}{span("11", "12", "night")} <span ttm:role='x-bg'>"
      + "{span("11.5", "13.5", "(stay")} {span("13.5", "15.3", "now)")}</span></p>",
    "<p begin='14s' end='18s' ttm:agent='v2'>{span("14", "15.4", "Or")}"
      + " {span("15.4", "16", "for")}{span("16", "18.4", "ever")} {span("18.4", "19", "more")}</p>",
  ]
  apple = with_body(lines, "itunes:timing='Word'")
  with_tool(() => {
    stamped = run_command("sheet - --stamps words", input: apple)
    expect stamped.exit_code == 0
    expect stamped.stdout == """
      [00:10.00]v1: <00:10.00>Stay<00:10.40> <00:10.50>tonight<00:12.00>
      [00:11.50]v1 (background): <00:11.50>(stay <00:13.50>now)<00:15.30>
      [00:14.00]v2: <00:14.00>Or <00:15.40>forever<00:18.00>
      [00:18.00]

      """
    expect run_on("sheet --stamps words --times absolute -o a.lrc", lines)
      == CommandResult { stderr: stamped.stderr }
    expect read_file("a.lrc") == stamped.stdout
    expect stamped.stderr.starts_with(run_command("check -", input: apple).stdout)
    expect stamped.stderr.contains("lost: the times of syllables (at 3:1, 4:1)")
  })
}

test "a stamped sheet lists a line's time, whatever span its mark is in" with scenarios {
  with_tool(() => {
    expect run_on("sheet --stamps words", [
      "<p begin='10s' end='20s'>{span("4", "5", "Hello")}<span>!</span></p>",
      "<p begin='20s' end='30s'>{span("4", "5", "Bye")}<span ttm:agent='v2'>!</span></p>",
    ])
      == CommandResult {
        stdout: "[00:14.00]<00:14.00>Hello!<00:15.00>\n[00:15.00]\n"
          + "[00:24.00]<00:24.00>Bye!<00:25.00>\n[00:25.00]\n",
        stderr: "lost: the time that a line lasts before or after its words (at 3:1, 4:1)\n",
      }
  })
}

test "words with the same times share their stamps" with scenarios {
  with_tool(() => {
    expect run_on("sheet --stamps words", [
      "<p begin='1s' end='4s'>[softly] I &lt;3 you</p>",
      "<p begin='4s' end='8s'>{span("0", "2", "hold on")} {span("2", "4", "♪")}</p>",
      "<p begin='9s'>to the end</p>",
    ]).stdout == """
      [00:01.00] <00:01.00>[softly] I <3 you<00:04.00>
      [00:04.00]<00:04.00>hold on <00:06.00>♪<00:08.00>
      [00:08.00]
      [00:09.00]<00:09.00>to the end

      """
  })
}

test "stamps are rounded once, and then compared" with scenarios {
  line = "<p>{span("1.0046", "2.001", "one")} {span("2.004", "3.5", "two")}"
    + " {span("3.005", "4", "three")} {span("3.014", "4.004", "four")}</p>"
  with_tool(() => {
    stamped = run_on("sheet --stamps words", [line])
    expect stamped.stdout
      == "[00:01.00]<00:01.00>one <00:02.00>two <00:03.01>three four<00:04.00>\n[00:04.00]\n"
    expect stamped.stderr == """
      lost: exact times, which are rounded to 1/100 of a second (at 3:1)
      lost: the end of a word or syllable that overlaps the next (at 3:1)

      """
  })
}

test "--stamps syllables divides a word, even one that's held or shared" with scenarios {
  with_tool(() => {
    expect run_on("sheet --stamps syllables", [
      "<p begin='58s' end='64s'>{span("0", "1", "夜")}{span("1", "2", "に")}"
        + "{span("2.5", "3", "駆")}{span("3", "4", "ける")}{span("4", "6", "〜")}</p>",
      "<p begin='64s' end='67s' ttm:agent='v1'>{span("0", "1", "all")} {span("1", "2", "to")}"
        + "<span begin='2s' end='3s' ttm:agent='v2'>gether</span></p>",
    ]).stdout == """
      [00:58.00]<00:58.00>夜<00:59.00>に<01:00.00><01:00.50>駆<01:01.00>ける<01:02.00>〜<01:04.00>
      [01:04.00]v1: <01:04.00>all<01:05.00>
      [01:05.00]v1 & v2: <01:05.00>to<01:06.00>gether<01:07.00>
      [01:07.00]

      """
  })
}

test "untimed marks, and syllables that are never active, get no stamps" with scenarios {
  line = "<p end='9s'>— {span("1", "2", "dit")} « {span("3", "4", "oui")} »"
    + " ({span("4", "5", "rock")}-{span("5", "6", "ing")}<span>,</span>"
    + " {span("7", "9", "for")}{span("9", "10", "ever")})</p>"
  with_tool(() => {
    expect run_on("sheet --stamps syllables", [line]).stdout
      == "[00:01.00]— <00:01.00>dit<00:02.00> « <00:03.00>oui » <00:04.00>(rock-<00:05.00>ing,"
        + "<00:06.00> <00:07.00>forever)<00:09.00>\n[00:09.00]\n"
  })
}

test "a row that's out of order falls back to words, or to no stamps" with scenarios {
  with_tool(() => {
    stamped = run_on("sheet --stamps syllables", [
      "<p>{span("2", "3", "to")}{span("1", "2", "night")}"
        + " {span("3", "4", "a")}{span("4", "5", "gain")}</p>",
      "<p>{span("7", "8", "late")} {span("5", "6", "ear")}{span("6", "7", "ly")}</p>",
      "<p>{span("8", "9", "good")}{span("9", "10", "bye")}</p>",
    ])
    expect stamped.stdout == """
      [00:01.00]<00:01.00>tonight <00:03.00>again<00:05.00>
      [00:05.00]late early
      [00:08.00]<00:08.00>good<00:09.00>bye<00:10.00>
      [00:10.00]

      """
    expect stamped.stderr == """
      lost: the times of syllables (at 3:1)
      lost: the times of words and syllables (at 4:1)

      """
  })
}

test "text that looks like a stamp is bad input, and nothing is written" with scenarios {
  lines = [
    "<p begin='1s' end='2s'>fine</p>",
    "<p begin='2s' end='4s'>meet at &lt;10:30.00&gt; sharp</p>",
  ]
  message = "-:4:1: a player would take part of this line's text or caption for a stamp:"
    + " it has <, then digits, then a colon"
  with_tool(() => {
    expect run_on("sheet --stamps words", lines) == refused(2, message)
    expect run_on("sheet --stamps words -o a.lrc", lines) == refused(2, message)
    expect read_file("a.lrc") is none
  })
}

test "--stamps with another value, or on another command, is a bad option" with scenarios {
  arguments = each(
    "sheet duet.ttml --stamps lines",
    "sheet duet.ttml --stamps",
    "check duet.ttml --stamps words",
    "words duet.ttml --stamps words",
    "ttml duet.ttml --stamps words",
  )
  with_tool(() => {
    outcome = run_command(arguments)
    expect outcome.exit_code == 2 and outcome.stdout == "" and outcome.stderr.contains("--stamps")
  })
}

test "a label with 65 singers is refused" with scenarios {
  label = List.filled_by(65, at => "v{at + 1}").join(" ")
  with_tool(() => {
    expect run_on("words", ["<p end='1s' ttm:agent='{label}'>all</p>"])
      == refused(2, "-:3:1: ttm:agent can't name more than 64 different singers")
  })
}

fn agent(id: Str, name: Str) -> Text {
  "<ttm:agent xml:id='{id}'><ttm:name>{name}</ttm:name></ttm:agent>"
}

// The lines begin at line 3.
fn with_head(head: [Str], lines: [Str]) -> Text {
  helpers.ttml(
    "<head><metadata>{head.join("")}</metadata></head><body><div>\n{lines.join("\n")}</div></body>"
  )
}

fn harbor_lights() -> Text {
  with_head(
    ["<ttm:title>Harbor Lights</ttm:title>", agent("v1", "Ann"), agent("v2", "Ben")],
    [
      "<p begin='10s' end='13s' ttm:agent='v1'>{span("0", "1", "Stay")} {span("1", "2.5", "tonight")}"
        + " <span ttm:role='x-bg' begin='2s' end='3s'>(stay)</span></p>",
      "<p begin='12.5s' end='16s' ttm:agent='v2'>Or forever</p>",
      "<p begin='16s' end='20s' ttm:agent='v1 v2'>Here with me</p>",
    ],
  )
}

test "--singer keeps what one singer sings, with blank rows of its own" with scenarios {
  with_tool(() => {
    expect run_command("sheet - --singer v1", input: harbor_lights()).stdout == """
      [ti:Harbor Lights]
      [00:10.00]Ann: Stay tonight
      [00:12.00]Ann (background): (stay)
      [00:13.00]
      [00:16.00]Ann & Ben: Here with me
      [00:20.00]

      """
    expect run_command("sheet - --singer v2", input: harbor_lights()).stdout == """
      [ti:Harbor Lights]
      [00:12.50]Ben: Or forever
      [00:16.00]Ann & Ben: Here with me
      [00:20.00]

      """
  })
}

test "--singer lists what others sing" with scenarios {
  with_tool(() => {
    for (id, place) in [("v1", "4:1"), ("v2", "3:1")] {
      own = run_command("sheet - --singer {id}", input: harbor_lights())
      expect own.exit_code == 0 and own.stderr.contains("lost: what others sing (at {place})\n")
    }
  })
}

test "--singer matches a whole id, and keeps the full sheet's captions" with scenarios {
  input = with_head(
    [agent("v1", "Ann"), agent("v3", "Ann")],
    [
      "<p begin='1s' end='2s' ttm:agent='v1'>one</p>",
      "<p begin='2s' end='3s' ttm:agent='v3'>two</p>",
      "<p begin='3s' end='4s'>three</p>",
      "<p begin='4s' end='5s' ttm:agent='v30'>four</p>",
      "<p begin='5s' end='6s' ttm:agent='v3'>five</p>",
    ],
  )
  with_tool(() => {
    expect run_command("sheet - --singer v3", input: input).stdout
      == "[00:02.00]Ann (v3): two\n[00:03.00]\n[00:05.00]Ann (v3): five\n[00:06.00]\n"
  })
}

test "--singer works with --stamps, --times and --out" with scenarios {
  input = with_head(
    [agent("v1", "Ann"), agent("v2", "Ben")],
    [
      "<p begin='1s' end='5s' ttm:agent='v1'>{span("0", "1", "Hold")},"
        + " {span("1", "2", "me", "v2")}, {span("2", "2.5", "clo")}{span("2.5", "3", "ser")}"
        + " {span("3", "4", "now", "v2")}</p>",
    ],
  )
  with_tool(() => {
    expect run_command("sheet - --singer v1 --stamps syllables", input: input).stdout == """
      [00:01.00]Ann: <00:01.00>Hold,<00:02.00> <00:03.00>clo<00:03.50>ser<00:04.00>
      [00:04.00]

      """
    saved = run_command("sheet - --singer v2 --times absolute -o a.lrc", input: input)
    expect saved.exit_code == 0 and saved.stdout == ""
    expect read_file("a.lrc") == "[00:01.00]Ben: me, now\n[00:04.00]\n"
  })
}

test "a word stays whole on the sheet of each of its singers" with scenarios {
  lines = [
    "<p>{span("1", "2", "to", "v1")}{span("2", "3", "gether", "v2")}</p>",
    "<p end='5s'>{span("4", "5", "for", "v1")}{span("5", "6", "ever", "v2")}</p>",
    "<p>{span("6", "7", "a")}{span("7", "8", "gain", "v2")}</p>",
  ]
  both = "[00:01.00]v1 & v2: together\n[00:03.00]\n[00:04.00]v1 & v2: forever\n[00:05.00]\n"
  with_tool(() => {
    expect run_on("sheet --singer v1", lines).stdout == both
    expect run_on("sheet --singer v2", lines).stdout == both + "[00:06.00]v2: again\n[00:08.00]\n"
  })
}

test "text that looks like a stamp is only refused in the singer's own rows" with scenarios {
  lines = [
    "<p begin='1s' end='3s' ttm:agent='v1'>Come home</p>",
    "<p begin='2s' end='5s' ttm:agent='v2'>by &lt;10:30</p>",
  ]
  with_tool(() => {
    expect run_on("sheet --singer v1 --stamps words", lines).stdout
      == "[00:01.00]v1: <00:01.00>Come home<00:03.00>\n[00:03.00]\n"
    other = run_on("sheet --singer v2 --stamps words", lines)
    expect other.exit_code == 2 and other == run_on("sheet --stamps words", lines)
  })
}

// The only word of v2's is never active.
fn late_entry() -> Text {
  with_head(
    [agent("v1", "Ann"), agent("v2", "Ben")],
    [
      "<p begin='1s' end='3s' ttm:agent='v1'>{span("0", "2", "Stay")}"
        + " {span("4", "5", "late", "v2")}</p>",
    ],
  )
}

test "a singer's sheet comes with the whole song's mistakes" with scenarios {
  with_tool(() => {
    own = run_command("sheet - --singer v1", input: late_entry())
    expect own.exit_code == 0 and own.stdout == "[00:01.00]Ann: Stay\n[00:03.00]\n"
    report = run_command("check -", input: late_entry()).stdout
    expect report.contains("late") and own.stderr.starts_with(report)
  })
}

test "a singer's sheet with no rows is bad input, and nothing is written" with scenarios {
  (id, input) = each(
    ("v2", late_entry()),
    ("Ann", harbor_lights()),
    ("V1", harbor_lights()),
    ("-", helpers.song("<p>nobody</p>")),
    ("v2", helpers.song("<p ttm:agent='v2'>({span("1", "2", "hey", "v1")}<span>!</span></p>")),
    ("v1", helpers.song("")),
  )
  with_tool(() => {
    for options in ["", " --stamps words", " -o a.lrc"] {
      expect run_command("sheet - --singer {id}{options}", input: input)
        == refused(2, "-: {id} sings nothing")
    }

    expect read_file("a.lrc") is none
  })
}

test "--singer with no id, or on another command, is a bad option" with scenarios {
  arguments = each(
    "sheet duet.ttml --singer",
    "check duet.ttml --singer v1",
    "words duet.ttml --singer v1",
    "ttml duet.ttml --singer v1",
  )
  with_tool(() => {
    outcome = run_command(arguments)
    expect outcome.exit_code == 2 and outcome.stdout == "" and outcome.stderr.contains("--singer")
  })
}

test "ttml keeps a declaration that only an attribute's value uses" with scenarios {
  declared = `xmlns:dc="http://purl.org/dc/elements/1.1/"`
    + ` xmlns:xsi="http://www.w3.org/2001/XMLSchema-instance"`
    + ` xmlns:dcterms="http://purl.org/dc/terms/"`
  head = `<head><metadata><dc:date xsi:type="dcterms:W3CDTF">2020</dc:date></metadata></head>`
  input = helpers.ttml("{head}<body><p begin='1s' end='2s'>Hi</p></body>", declared)
  with_tool(() => {
    expect run_command("ttml -", input: input) == exported_hi(" {declared}", head)
  })
}

test "ttml lists a value's prefix that already has another meaning" with scenarios {
  items = "<n:a xmlns:n='one'/>\n<n:b xmlns:n='two' type='n:c'/>"
  input = helpers.ttml("<head><metadata>{items}</metadata></head>")
  with_tool(() => {
    expect run_command("ttml -", input: input).stderr == "lost: the namespace prefix n (at 3:1)\n"
  })
}

test "ttml leaves metadata that has no namespace without one" with scenarios {
  head = `<head><metadata><note xmlns="">hi</note></metadata></head>`
  input = helpers.ttml("{head}<body><p begin='1s' end='2s'>Hi</p></body>")
  with_tool(() => {
    expect run_command("ttml -", input: input) == exported_hi("", head)
  })
}

// Returns what `ttml` prints for a song whose one line is Hi.
fn exported_hi(declarations: Str, head: Str) -> CommandResult {
  stdout = """
    <?xml version="1.0" encoding="UTF-8"?>
    <tt xmlns="http://www.w3.org/ns/ttml"{declarations}>
      {head}
      <body>
        <p begin="00:00:01.000" end="00:00:02.000">Hi</p>
      </body>
    </tt>

    """
  CommandResult { stdout }
}
