// The command line. This is the only module that reads or writes anything.
import cli
import io
import printf
import scan { Position }
import system { Stdin }
import unix { Stderr }
import ./document
import ./losses { Losses }
import ./mistakes
import ./normalize
import ./sheet
import ./sheet_losses
import ./song { Song }
import ./stamps
import ./timing { Times }
import ./word_table
import ./xml

// Resolves the nested timing of TTML lyrics into absolute word times. A FILE of - is standard
// input.
data Options {
  out: cli.File?,  // write to this file, and not to standard output
  times: Times?,   // how the file's times count (default: relative, unless it has itunes:timing)
  command: Command,
}

type Command =
  | check(file: cli.FileOrDash)  // report timing mistakes, and exit with 1 if there are any
  | words(file: cli.FileOrDash, WordOptions)  // list every word with its absolute times
  | sheet(file: cli.FileOrDash, SheetOptions)  // write a simple timed lyric sheet (LRC)
  | ttml(file: cli.FileOrDash)  // write normalized TTML

data WordOptions {
  exact: Bool,  // print times as exact fractions of seconds
}

data SheetOptions {
  stamps: stamps.Unit?,  // put the time of each of these in its row (enhanced LRC)
  singer: Text?,         // keep only what the singer with this id sings
}

Options is cli.Cli { out as "-o --out", times as "--times", command as "COMMAND" }
WordOptions is cli.Cli
SheetOptions is cli.Cli { stamps as "--stamps", singer as "--singer ID" }

const found_mistakes: u8 = 1
const bad_input: u8 = 2
const lost_output: u8 = 3

data Failure { exit_code: u8, message: Text }

fn Command.file(self) -> cli.FileOrDash {
  match self {
    :check(file) | :words(file, _) | :sheet(file, _) | :ttml(file) => file
  }
}

fn is_input(file: cli.FileOrDash, output: Path) -> Bool {
  if file.path() is some(input) { return io.is_same_file(input, output) }
  Stdin.stat_file() is :ok(redirected)
    and io.stat(output) is some(existing)
    and existing.is_same_file(redirected)
}

fn read_source(file: cli.FileOrDash, out: cli.File?) -> Text {
  if out is some(output) and is_input(file, output.path()) {
    fail Failure { exit_code: bad_input, message: "--out would overwrite the input" }
  }

  io.reader_or_stdin(file.path()).read_all().into_text()
    else fail Failure { exit_code: bad_input, message: "{file.text()}: the file isn't UTF-8" }
}

fn run(options: Options) -> u8 {
  file = options.command.file()
  source = read_source(file, options.out) catch io.Error(e) {
    fail Failure { exit_code: bad_input, message: "{e.unquoted()}" }
  }

  parsed = document.parse(source) catch e { fail refusal(file, e) }
  resolved = Song(parsed, options.times)
  match options.command {
    :check(_) => {
      report = list_mistakes(file, resolved)
      write(options.out, report.map(line => "{line}\n").join(""))
      if not report.is_empty() { return found_mistakes }
    }
    :words(_, chosen) => write(options.out, word_table.write(resolved.lines, chosen.exact))
    :sheet(_, chosen) => {
      text = sheet.write(resolved, chosen.stamps, chosen.singer) catch e {
        fail match e {
          xml.Invalid(invalid) => refusal(file, invalid)
          sheet.SingsNothing { singer } => Failure {
            exit_code: bad_input,
            message: "{file.text()}: {singer} sings nothing",
          }
        }
      }

      write(options.out, text)
      warn(file, resolved, sheet_losses.find(resolved, chosen.stamps, chosen.singer))
    }
    :ttml(_) => {
      normalized = normalize.write(resolved)
      write(options.out, normalized.text)
      warn(file, resolved, normalized.lost)
    }
  }

  0
}

fn refusal(file: cli.FileOrDash, invalid: xml.Invalid) -> Failure {
  Failure { exit_code: bad_input, message: located(file, invalid.position, invalid.message) }
}

fn located(file: cli.FileOrDash, position: Position, message: Str) -> Text {
  printf.replace_control_chars("{file.text()}:{xml.place(position)}: {message}")
}

fn list_mistakes(file: cli.FileOrDash, resolved: Song) -> List<Text> {
  mistakes.find(resolved).map(mistake => located(file, mistake.position, mistake.message))
}

// An export's warnings go to standard error, so that they can't end up in it.
fn warn(file: cli.FileOrDash, resolved: Song, lost: Losses) {
  for line in list_mistakes(file, resolved) + lost.report() {
    if Stderr.write("{printf.replace_control_chars(line)}\n") is not :done {
      fail Failure { exit_code: lost_output, message: "can't write the list of losses" }
    }
  }
}

fn write(out: cli.File?, text: Str) {
  io.save_or_print(out?.path(), add => add(text)) catch e {
    fail Failure { exit_code: lost_output, message: "can't write the output: {e.unquoted()}" }
  }
}

fn main() -> u8 {
  options = cli.read<Options>("lyricflat") catch e { return cli.report(e) }
  run(options) catch e {
    io.report(e.exit_code, "lyricflat: {system.unquoted_line(e.message)}")
  }
}
