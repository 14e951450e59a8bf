import ./composer { Draw }
import ./model
import ./sheet

test "the stamped sheet matches the model" (draw: Draw) {
  sample = draw.sample()
  song = sample.parse().song()
  for unit in Unit.all { expect sheet.write(song, unit) == model.sheet(sample, unit) }
}

// This reads the sheet as a player would, and doesn't depend on what a piece is.
test "stamps change nothing else, and never go back from their row's time" (draw: Draw) {
  song = draw.sample().parse().song()
  for unit in Unit.all {
    var unstamped = ""
    for row in sheet.write(song, unit).lines() {
      stretches = row.split('<').list()
      var times: List<Str> = [row[1..].cut(']').0]
      unstamped.add(stretches[0])
      for stretch in stretches[1..] {
        (time, some(text)) = stretch.cut('>') else panic("a stamp is closed")
        times.push(time)
        unstamped.add(text)
      }

      unstamped.add("\n")
      expect times.map(time => (time.size, time)).is_sorted()
    }

    expect unstamped == sheet.write(song)
  }
}
