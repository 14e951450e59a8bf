// Runs `sheet --stamps`.
import server/scenarios { CommandResult, read_file, run_command }
import /src/helpers { span, with_body }
import /src/main { refused, run_on, with_tool }

test "--stamps words puts each word's times on the sheet" with scenarios {
  lines = [
    "<p begin='10s' end='15.3s' ttm:agent='v1'>{span("10", "10.4", "Stay")}"
      + " {span("10.5", "11", "to")}{span("11", "12", "night")} <span ttm:role='x-bg'>"
      + "{span("11.5", "13.5", "(stay")} {span("13.5", "15.3", "now)")}</span></p>",
    "<p begin='14s' end='18s' ttm:agent='v2'>{span("14", "15.4", "Or")}"
      + " {span("15.4", "16", "for")}{span("16", "18.4", "ever")} {span("18.4", "19", "more")}</p>",
  ]
  apple = with_body(lines, "itunes:timing='Word'")
  with_tool(() => {
    stamped = run_command("sheet - --stamps words", input: apple)
    expect stamped.exit_code == 0
    expect stamped.stdout == """
      [00:10.00]v1: <00:10.00>Stay<00:10.40> <00:10.50>tonight<00:12.00>
      [00:11.50]v1 (background): <00:11.50>(stay <00:13.50>now)<00:15.30>
      [00:14.00]v2: <00:14.00>Or <00:15.40>forever<00:18.00>
      [00:18.00]

      """
    expect run_on("sheet --stamps words --times absolute -o a.lrc", lines)
      == CommandResult { stderr: stamped.stderr }
    expect read_file("a.lrc") == stamped.stdout
    expect stamped.stderr.starts_with(run_command("check -", input: apple).stdout)
    expect stamped.stderr.contains("lost: the times of syllables (at 3:1, 4:1)")
  })
}

test "--stamps syllables divides a word, even one that's held or shared" with scenarios {
  with_tool(() => {
    expect run_on("sheet --stamps syllables", [
      "<p begin='58s' end='64s'>{span("0", "1", "夜")}{span("1", "2", "に")}"
        + "{span("2.5", "3", "駆")}{span("3", "4", "ける")}{span("4", "6", "〜")}</p>",
      "<p begin='64s' end='67s' ttm:agent='v1'>{span("0", "1", "all")} {span("1", "2", "to")}"
        + "<span begin='2s' end='3s' ttm:agent='v2'>gether</span></p>",
    ]).stdout == """
      [00:58.00]<00:58.00>夜<00:59.00>に<01:00.00><01:00.50>駆<01:01.00>ける<01:02.00>〜<01:04.00>
      [01:04.00]v1: <01:04.00>all<01:05.00>
      [01:05.00]v1 & v2: <01:05.00>to<01:06.00>gether<01:07.00>
      [01:07.00]

      """
  })
}

test "words with the same times share their stamps" with scenarios {
  with_tool(() => {
    expect run_on("sheet --stamps words", [
      "<p begin='1s' end='4s'>[softly] I &lt;3 you</p>",
      "<p begin='4s' end='8s'>{span("0", "2", "hold on")} {span("2", "4", "♪")}</p>",
      "<p begin='9s'>to the end</p>",
    ]).stdout == """
      [00:01.00] <00:01.00>[softly] I <3 you<00:04.00>
      [00:04.00]<00:04.00>hold on <00:06.00>♪<00:08.00>
      [00:08.00]
      [00:09.00]<00:09.00>to the end

      """
  })
}

test "untimed marks, and syllables that are never active, get no stamps" with scenarios {
  line = "<p end='9s'>— {span("1", "2", "dit")} « {span("3", "4", "oui")} »"
    + " ({span("4", "5", "rock")}-{span("5", "6", "ing")}<span>,</span>"
    + " {span("7", "9", "for")}{span("9", "10", "ever")})</p>"
  with_tool(() => {
    expect run_on("sheet --stamps syllables", [line]).stdout
      == "[00:01.00]— <00:01.00>dit<00:02.00> « <00:03.00>oui » <00:04.00>(rock-<00:05.00>ing,"
        + "<00:06.00> <00:07.00>forever)<00:09.00>\n[00:09.00]\n"
  })
}

test "stamps are rounded once, and then compared" with scenarios {
  line = "<p>{span("1.0046", "2.001", "one")} {span("2.004", "3.5", "two")}"
    + " {span("3.005", "4", "three")} {span("3.014", "4.004", "four")}</p>"
  with_tool(() => {
    stamped = run_on("sheet --stamps words", [line])
    expect stamped.stdout
      == "[00:01.00]<00:01.00>one <00:02.00>two <00:03.01>three four<00:04.00>\n[00:04.00]\n"
    expect stamped.stderr == """
      lost: exact times, which are rounded to 1/100 of a second (at 3:1)
      lost: the end of a word or syllable that overlaps the next (at 3:1)

      """
  })
}

test "a row that's out of order falls back to words, or to no stamps" with scenarios {
  with_tool(() => {
    stamped = run_on("sheet --stamps syllables", [
      "<p>{span("2", "3", "to")}{span("1", "2", "night")}"
        + " {span("3", "4", "a")}{span("4", "5", "gain")}</p>",
      "<p>{span("7", "8", "late")} {span("5", "6", "ear")}{span("6", "7", "ly")}</p>",
      "<p>{span("8", "9", "good")}{span("9", "10", "bye")}</p>",
    ])
    expect stamped.stdout == """
      [00:01.00]<00:01.00>tonight <00:03.00>again<00:05.00>
      [00:05.00]late early
      [00:08.00]<00:08.00>good<00:09.00>bye<00:10.00>
      [00:10.00]

      """
    expect stamped.stderr == """
      lost: the times of syllables (at 3:1)
      lost: the times of words and syllables (at 4:1)

      """
  })
}

test "a stamped sheet lists a line's time, whatever span its mark is in" with scenarios {
  with_tool(() => {
    expect run_on("sheet --stamps words", [
      "<p begin='10s' end='20s'>{span("4", "5", "Hello")}<span>!</span></p>",
      "<p begin='20s' end='30s'>{span("4", "5", "Bye")}<span ttm:agent='v2'>!</span></p>",
    ])
      == CommandResult {
        stdout: "[00:14.00]<00:14.00>Hello!<00:15.00>\n[00:15.00]\n"
          + "[00:24.00]<00:24.00>Bye!<00:25.00>\n[00:25.00]\n",
        stderr: "lost: the time that a line lasts before or after its words (at 3:1, 4:1)\n",
      }
  })
}

test "text that looks like a stamp is bad input, and nothing is written" with scenarios {
  lines = [
    "<p begin='1s' end='2s'>fine</p>",
    "<p begin='2s' end='4s'>meet at &lt;10:30.00&gt; sharp</p>",
  ]
  message = "-:4:1: a player would take part of this line's text or caption for a stamp:"
    + " it has <, then digits, then a colon"
  with_tool(() => {
    expect run_on("sheet --stamps words", lines) == refused(2, message)
    expect run_on("sheet --stamps words -o a.lrc", lines) == refused(2, message)
    expect read_file("a.lrc") is none
  })
}

test "--stamps with another value, or on another command, is a bad option" with scenarios {
  arguments = each(
    "sheet duet.ttml --stamps lines",
    "sheet duet.ttml --stamps",
    "check duet.ttml --stamps words",
    "words duet.ttml --stamps words",
    "ttml duet.ttml --stamps words",
  )
  with_tool(() => {
    outcome = run_command(arguments)
    expect outcome.exit_code == 2 and outcome.stdout == "" and outcome.stderr.contains("--stamps")
  })
}
