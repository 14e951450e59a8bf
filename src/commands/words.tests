// Runs `words`.
import server/scenarios { CommandResult, run_command }
import /src/helpers { span, with_body }
import /src/main { run_on, with_tool, word_rows }

test "words lists each word's absolute times" with scenarios {
  with_tool(() => {
    expect run_command("words duet.ttml") == word_rows([
      "1 10.000 11.000 v1 lead whole Stay",
      "1 11.000 13.000 v1 lead whole tonight",
      "1 12.000 14.000 v1 background whole (stay)",
      "2 12.500 13.167 v2 lead whole Or",
      "2 13.167 15.500 v2 lead cut forever",
    ])

    input = helpers.song("<p begin='1f'>on</p><p dur='0s'>off</p>")
    expect run_command("words - --exact", input: input)
      == word_rows(["1 1/30 - - lead whole on", "2 - - - lead never off"])
  })
}

test "frames and ticks add up exactly" with scenarios {
  input = with_body(
    [
      "<p begin='00:00:01:15' timeContainer='seq'><span dur='1f'>oh</span> <span dur='1t'>yes</span></p>",
    ],
    "ttp:frameRate='30' ttp:frameRateMultiplier='1000 1001' ttp:tickRate='7'",
  )
  with_tool(() => {
    expect run_command("words - --exact", input: input) == word_rows([
      "1 3001/2000 2876/1875 - lead whole oh",
      "1 2876/1875 22007/13125 - lead whole yes",
    ])
  })
}

test "a misspelled time is ignored" with scenarios {
  line = "<p begin='20s' end='30s'><span begin='2s' duration='1s'>long</span></p>"
  with_tool(() => {
    expect run_on("words", [line]) == word_rows(["1 22.000 30.000 - lead whole long"])
    expect run_on("check", [line]) == CommandResult {}
  })
}

test "Apple's files have absolute times, unless --times says otherwise" with scenarios {
  line = "<p begin='10'><span begin='11' end='12'>la</span></p>"
  apple = helpers.song(line, "itunes:timing='Word'")
  absolute = word_rows(["1 11.000 12.000 - lead whole la"])
  relative = word_rows(["1 21.000 22.000 - lead whole la"])
  with_tool(() => {
    expect run_command("words -", input: apple) == absolute
    expect run_command("words - --times relative", input: apple) == relative
    expect run_command("words -", input: helpers.song(line)) == relative
    expect run_command("words - --times absolute", input: helpers.song(line)) == absolute
  })
}

test "a spaced mark has its own row, with its syllable's times" with scenarios {
  line = "<p begin='1s' end='9s'>« <span begin='2s' end='3s'>Pour</span>"
    + "<span begin='3s' end='4s'>quoi</span> ? »</p>"
  with_tool(() => {
    expect run_on("words", [line]) == word_rows([
      "1 3.000 4.000 - lead whole «",
      "1 3.000 5.000 - lead whole Pourquoi",
      "1 4.000 5.000 - lead whole ?",
      "1 4.000 5.000 - lead whole »",
    ])
  })
}

test "a span or a line that holds only marks has its own times" with scenarios {
  line = "<p end='9s'><span end='1s'>stay</span>"
    + "<span ttm:role='x-bg'>(<span begin='1s' end='2s'>oh</span>)</span>"
    + " <span begin='3s' end='10s'>♪</span></p>"
  with_tool(() => {
    expect run_on("words", [line, "<p begin='10s' end='12s'>…</p>"]) == word_rows([
      "1 0.000 1.000 - lead whole stay",
      "1 1.000 2.000 - background whole (oh)",
      "1 3.000 9.000 - lead cut ♪",
      "2 10.000 12.000 - lead whole …",
    ])
  })
}

test "a mark lengthens its word only if its own span gives it a duration" with scenarios {
  line = "<p end='9s'><span end='1s'>100</span><span begin='1s' end='3s'>%</span>"
    + " <span begin='3s' end='4s'>yours</span><span begin='5s' end='5s'>,</span>"
    + " <span begin='5s' end='6s'>now</span><span>!</span>"
    + " <span begin='7s' end='8s'>oh</span><span begin='8s' dur='3s'>~</span></p>"
  with_tool(() => {
    expect run_on("words", [line]) == word_rows([
      "1 0.000 3.000 - lead whole 100%",
      "1 3.000 4.000 - lead whole yours,",
      "1 5.000 6.000 - lead whole now!",
      "1 7.000 9.000 - lead cut oh~",
    ])
  })
}

test "a held note is untimed if a styling span is between it and its times" with scenarios {
  held = span("1", "10", "<span style='s'>〜</span>")
  line = "<p begin='10s' end='14s'><span end='1s'>あ</span>{held}</p>"
  with_tool(() => {
    expect run_on("words", [line]) == word_rows(["1 10.000 11.000 - lead whole あ〜"])
    expect run_on("check", [line]) == CommandResult {}
  })
}

test "a comma that isn't loose adds no singer either" with scenarios {
  first = "<p end='9s' ttm:agent='v1'><span end='1s'>Hello</span>"
    + " <span begin='1s' end='2s' ttm:agent='v2'>there</span><span begin='0s'>,</span></p>"
  second =
    "<p begin='10s' end='14s' ttm:agent='v1'><span end='1s' ttm:agent='v2'>there</span>, you</p>"
  with_tool(() => {
    expect run_on("words", [first, second]) == word_rows([
      "1 0.000 1.000 v1 lead whole Hello",
      "1 1.000 2.000 v2 lead whole there,",
      "2 10.000 11.000 v2 lead whole there,",
      "2 10.000 14.000 v1 lead whole you",
    ])

    expect not run_on("sheet", [first, second]).stderr.contains("who sings which syllable")
  })
}

test "a styled mark doesn't keep a line open, but one with a singer isn't loose" with scenarios {
  with_tool(() => {
    expect run_on("words", [
      "<div timeContainer='seq' ttm:agent='v1'>",
      "<p><span dur='1s'>Hello</span><span tts:fontWeight='bold'>!</span></p>",
      "<p dur='4s'>{span("1", "2", "Go", "v2")} <span><span tts:fontStyle='italic'>…</span></span>"
        + " <span ttm:agent='v3'>?</span></p>",
      "</div>",
    ])
      == word_rows([
        "1 0.000 1.000 v1 lead whole Hello!",
        "2 2.000 3.000 v2 lead whole Go",
        "2 2.000 3.000 v2 lead whole …",
        "2 1.000 5.000 v3 lead whole ?",
      ])
  })
}
