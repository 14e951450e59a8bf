// Runs the real main on a simulated machine. These tests are of what every command does, and those
// in commands/ share their helpers.
import server/scenarios { CommandResult, check_all_or_nothing, read_file, run_command }
import ./helpers { with_body }

const duet: [u8] = embed "../examples/duet.ttml"

pub const duet_mistake = `duet.ttml:19:60: "ever" in "forever" is cut off by the line at 18:7:`
  + " timed from 00:14+1/6 to 00:16+1/6, but active from 00:14+1/6 to 00:15.500\n"

pub const duet_sheet = """
  [ti:Harbor Lights]
  [00:10.00]Ann: Stay tonight
  [00:12.00]Ann (background): (stay)
  [00:12.50]Ben: Or forever
  [00:15.50]

  """

pub fn with_tool(scene: fn()) {
  scenarios.run(main, autostart: false, files: [("duet.ttml", duet.utf8_lossy())], scene)
}

// Runs a command on a song with this body, which begins at line 3.
pub fn run_on(command: Str, body: [Str]) -> CommandResult {
  run_command("{command} -", input: with_body(body))
}

// Writes the table of words for these rows, which have a space in place of each tab.
pub fn word_rows(rows: [Str]) -> CommandResult {
  text = "line begin end singers layer state word\n{rows.join("\n")}\n"
  CommandResult { stdout: text.replace(" ", "\t") }
}

pub fn refused(exit_code: Int, message: Str) -> CommandResult {
  CommandResult { exit_code, stderr: "lyricflat: {message}\n" }
}

test "input that can't be read exits with 2" with scenarios {
  with_tool(() => {
    expect run_command("words x") == refused(2, "x: no such file or folder")
    expect run_command("words -", input: [0xff]) == refused(2, "-: the file isn't UTF-8")
    expect run_command("words -", input: "<tt>") == refused(2, "-:1:1: <tt> is never closed")
    expect run_on("check", ["<p begin='1s' end='00:00:60'>late</p>"])
      == refused(2, `-:3:1: end="00:00:60" isn't a valid time`)
    expect run_command("words").exit_code == 2
  })
}

test "a label with 65 singers is refused" with scenarios {
  label = List.filled_by(65, at => "v{at + 1}").join(" ")
  with_tool(() => {
    expect run_on("words", ["<p end='1s' ttm:agent='{label}'>all</p>"])
      == refused(2, "-:3:1: ttm:agent can't name more than 64 different singers")
  })
}

test "--out saves the output, but never over the input" with scenarios {
  with_tool(() => {
    expect run_command("words duet.ttml -o words.tsv") == CommandResult {}
    expect read_file("words.tsv") == run_command("words duet.ttml").stdout
    expect run_command("words duet.ttml -o ./duet.ttml")
      == refused(2, "--out would overwrite the input")
    expect run_command("words duet.ttml -o no/words.tsv").exit_code == 3
  })
}

test "whatever fails, --out is written whole or not at all" with scenarios {
  with_tool(() => check_all_or_nothing("words duet.ttml -o words.tsv"))
}

test "both exports list a comment, but not the XML declaration" with scenarios {
  input = "<?xml version='1.0'?>\n<!-- © Jo Li -->\n<tt/>"
  with_tool(() => {
    for command in ["sheet", "ttml"] {
      expect run_command("{command} -", input: input).stderr
        == "lost: XML comments and processing instructions (at 2:1)\n"
    }
  })
}
