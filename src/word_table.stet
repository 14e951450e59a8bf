// Lists every word with its absolute times, as tab-separated values.
import ./lyrics { Line }
import ./seconds { Seconds }
import ./time_text
import ./words { Word }

pub fn write(lines: [Line], is_exact: Bool) -> Text {
  var output = "line\tbegin\tend\tsingers\tlayer\tstate\tword\n"
  for index, line in lines {
    for word in line.words {
      voice = word.voice
      singers = if voice.singers.is_empty() { "-" } else { voice.singers.join(" ") }
      begin = time_cell(word.active?.begin, is_exact)
      end = time_cell(word.active?.end, is_exact)
      output.add("{index + 1}\t{begin}\t{end}\t{singers}\t{voice.layer.name}\t")
      output.add("{state(word)}\t{word.text()}\n")
    }
  }

  output
}

fn time_cell(time: Seconds?, is_exact: Bool) -> Text {
  known = time else return "-"
  if is_exact { known.text() } else { time_text.for_table(known) }
}

fn state(word: Word) -> Text {
  if word.active is none { "never" } else if word.is_whole() { "whole" } else { "cut" }
}
