// Runs `sheet` with no options.
import server/scenarios { CommandResult, run_command }
import /src/helpers
import /src/helpers
import /src/main { duet_mistake, duet_sheet, run_on, with_tool }

const duet_sheet_losses = """
  lost: which voices share a line (at 12:7)
  lost: the times of words and syllables (at 12:7, 18:7)
  lost: the end of a row that doesn't stop where the next begins (at 12:7)
  lost: the grouping of lines into verses (at 11:5)
  lost: the attribute xml:lang (at 2:1)
  lost: the list of singers, apart from the names on the rows (at 6:7, 7:7)

  """

test "sheet writes a row for each voice, and lists what's lost" with scenarios {
  with_tool(() => {
    expect run_command("sheet duet.ttml")
      == CommandResult { stdout: duet_sheet, stderr: duet_mistake + duet_sheet_losses }
  })
}

test "a comma doesn't keep a line open" with scenarios {
  with_tool(() => {
    expect run_on("sheet", [
      "<div timeContainer='seq'>",
      "<p><span dur='1s'>Hello</span>, <span begin='1s' dur='1s'>you</span></p>",
      "<p dur='2s'>next</p>",
      "</div>",
    ]).stdout == "[00:00.00]Hello, you\n[00:02.00]next\n[00:04.00]\n"
  })
}

test "a comma doesn't give a word to the line's singer" with scenarios {
  line = "<p begin='1s' end='5s' ttm:agent='v1'><span end='1s'>Hello</span>"
    + " <span begin='1s' end='2s' ttm:agent='v2'>there</span>,"
    + " <span begin='2s' end='3s' ttm:agent='v2'>you</span></p>"
  with_tool(() => {
    expect run_on("sheet", [line]).stdout
      == "[00:01.00]v1: Hello\n[00:02.00]v2: there, you\n[00:04.00]\n"
  })
}

test "brackets go with the background vocal that they touch" with scenarios {
  first = "<p begin='1s' end='9s' ttm:agent='v1'><span begin='1s' end='2s'>stay</span>"
    + " (<span ttm:role='x-bg' begin='2s' end='3s'>oh</span>)</p>"
  second = "<p begin='5s' end='8s' ttm:agent='v1'>next</p>"
  with_tool(() => {
    expect run_on("check", [first, second]) == CommandResult {}
    expect run_on("sheet", [first, second]).stdout
      == "[00:02.00]v1: stay\n[00:03.00]v1 (background): (oh)\n[00:04.00]\n"
        + "[00:05.00]v1: next\n[00:08.00]\n"
  })
}

test "a dash in a sequence stays on the sheet" with scenarios {
  line =
    "<p begin='1s' timeContainer='seq'><span dur='1s'>Wait</span> — <span dur='1s'>go</span></p>"
  with_tool(() => {
    expect run_on("sheet", [line]).stdout == "[00:01.00]Wait — go\n[00:03.00]\n"
  })
}

test "an untimed translation doesn't hold up the next line" with scenarios {
  with_tool(() => {
    expect run_on("sheet", [
      "<div timeContainer='seq'>",
      "<p><span dur='1s'>Hola</span><span ttm:role='x-translation'>Hello</span></p>",
      "<p><span dur='2s'>amigo</span><span ttm:role='x-translation' dur='3s'>friend</span></p>",
      "<p dur='1s'>ven</p>",
      "</div>",
    ]).stdout == "[00:00.00]Hola\n[00:01.00]amigo\n[00:03.00]\n[00:04.00]ven\n[00:05.00]\n"
  })
}

test "indented ruby doesn't split a word" with scenarios {
  with_tool(() => {
    expect run_on("sheet", [
      "<p><span tts:ruby='container' end='2s'>",
      "  <span tts:ruby='base'>歌</span>",
      "  <span tts:ruby='text'>うた</span>",
      "</span><span begin='2s' end='3s'>う</span> <span begin='3s' end='4s'>よ</span></p>",
    ]).stdout == "[00:00.00]歌う よ\n[00:04.00]\n"
  })
}

test "a caption has the first name, and any space becomes an ordinary one" with scenarios {
  names = "<ttm:name type='family'>Lee</ttm:name><ttm:name type='full'>Ann Lee</ttm:name>"
  head = "<head><metadata><ttm:agent xml:id='v1'>{names}</ttm:agent></metadata></head>"
  line = "<p begin='1s' end='3s' ttm:agent='v1'>夜\u{3000}空 oh\u{a0}yes</p>"
  input = helpers.ttml("{head}<body>\n<!-- draft -->\n{line}</body>")
  with_tool(() => {
    expect run_command("sheet -", input: input) == CommandResult {
      stdout: "[00:01.00]Lee: 夜 空 oh yes\n[00:03.00]\n",
      stderr: "lost: the list of singers, apart from the names on the rows (at 2:17)\n"
        + "lost: XML comments and processing instructions (at 3:1)\n",
    }
  })
}
