// Runs `ttml`.
import server/scenarios { CommandResult, run_command }
import /src/helpers
import /src/main { duet_mistake, duet_sheet, run_on, with_tool }

// Returns what `ttml` prints for a song whose one line is Hi.
fn exported_hi(declarations: Str, head: Str) -> CommandResult {
  stdout = """
    <?xml version="1.0" encoding="UTF-8"?>
    <tt xmlns="http://www.w3.org/ns/ttml"{declarations}>
      {head}
      <body>
        <p begin="00:00:01.000" end="00:00:02.000">Hi</p>
      </body>
    </tt>

    """
  CommandResult { stdout }
}

test "ttml writes the same words at the same times, with nothing left to cut off" with scenarios {
  with_tool(() => {
    lost = "lost: exact times, which are rounded to 1/1000 of a second"
      + " (at 14:38, 14:63, 19:9 and 2 more)\n"
    expect run_command("ttml duet.ttml -o flat.ttml")
      == CommandResult { stderr: duet_mistake + lost }
    expect run_command("check flat.ttml") == CommandResult {}
    expect run_command("sheet flat.ttml").stdout == duet_sheet
    expect run_command("words flat.ttml").stdout
      == run_command("words duet.ttml").stdout.replace("cut", "whole")
  })
}

test "the export of a song with no times has none either" with scenarios {
  lines = [`<p ttm:agent="v1">one line</p>`, `<p ttm:agent="v1">and another</p>`]
  flat = """
    <?xml version="1.0" encoding="UTF-8"?>
    <tt xmlns="http://www.w3.org/ns/ttml" xmlns:ttm="http://www.w3.org/ns/ttml#metadata">
      <body>
        <p ttm:agent="v1">one line</p>
        <p ttm:agent="v1">and another</p>
      </body>
    </tt>

    """
  with_tool(() => {
    expect run_on("ttml", lines)
      == CommandResult { stdout: flat, stderr: "-:2:1: the song has no times\n" }
    expect run_command("check -", input: flat)
      == CommandResult { exit_code: 1, stdout: "-:3:3: the song has no times\n" }
  })
}

test "ttml keeps a declaration that only an attribute's value uses" with scenarios {
  declared = `xmlns:dc="http://purl.org/dc/elements/1.1/"`
    + ` xmlns:xsi="http://www.w3.org/2001/XMLSchema-instance"`
    + ` xmlns:dcterms="http://purl.org/dc/terms/"`
  head = `<head><metadata><dc:date xsi:type="dcterms:W3CDTF">2020</dc:date></metadata></head>`
  input = helpers.ttml("{head}<body><p begin='1s' end='2s'>Hi</p></body>", declared)
  with_tool(() => {
    expect run_command("ttml -", input: input) == exported_hi(" {declared}", head)
  })
}

test "ttml lists a value's prefix that already has another meaning" with scenarios {
  items = "<n:a xmlns:n='one'/>\n<n:b xmlns:n='two' type='n:c'/>"
  input = helpers.ttml("<head><metadata>{items}</metadata></head>")
  with_tool(() => {
    expect run_command("ttml -", input: input).stderr == "lost: the namespace prefix n (at 3:1)\n"
  })
}

test "ttml leaves metadata that has no namespace without one" with scenarios {
  head = `<head><metadata><note xmlns="">hi</note></metadata></head>`
  input = helpers.ttml("{head}<body><p begin='1s' end='2s'>Hi</p></body>")
  with_tool(() => {
    expect run_command("ttml -", input: input) == exported_hi("", head)
  })
}
