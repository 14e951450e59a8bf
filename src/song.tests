// Tries each command on generated songs.
import tasks
import ./composer { Draw }
import ./helpers { Parsed, brief, units }
import ./mistakes
import ./model
import ./normalize
import ./samples { Gloss, Marks, Sample }
import ./seconds { Seconds }
import ./sheet
import ./sheet_losses
import ./word_table

test "the words match the model" (draw: Draw) {
  sample = draw.sample()
  expect word_table.write(sample.parse().song().lines, is_exact: true) == model.word_table(sample)
}

fn gist(message: Str) -> Text {
  if message.strip_prefix("this line overlaps the line at ") is some(rest) {
    return "{rest.cut(':').0} {rest.cut(' ').1 else ""}"
  }

  if not message.starts_with("\"") { return message }
  outcome = if message.contains("never active") {
    "never"
  } else {
    message.cut_text("but active ").1 else ""
  }

  "{message.trim_prefix("\"").cut('"').0} {outcome}"
}

test "the cut-off syllables and the overlaps match the model" (draw: Draw) {
  sample = draw.sample()
  found = mistakes.find(sample.parse().song())
  expect found.map(mistake => (mistake.position.line, gist(mistake.message)))
    == model.mistakes(sample)
}

test "any song that loses its times is told so first, and has no overlaps" (draw: Draw) {
  sample = draw.sample()
  var source = sample.source()
  for name in ["begin", "end", "dur"] { source = source.replace(" {name}=", " old-{name}=") }
  own = each("", " begin='1s'", " end='9s'", " dur='9s'")
  song = Parsed(source.replace("<body", "<body{own}"), sample.chosen).song()
  var found = mistakes.find(song)
  if not model.words(sample).is_empty() {
    expect found.first() == mistakes.Mistake {
      position: song.document.body.position,
      message: "the song has no times",
    }

    found.remove(0)
  }

  expect found.filter(mistake => not mistake.message.contains("is never active")) == []
}

// This doesn't depend on the model's mistakes.
test "a forgotten line never passes, and puts no blame on the others" (draw: Draw) {
  var sample = draw.sample()
  sample.group = samples.Group { label: sample.group.label, dur: each(none, samples.max_ticks) }
  source = sample.source().replace("</body>", "<p dur='1t'/>\n#</body>")
  forgotten =
    each("<p>x</p>", "<p ttm:agent='ann'><span>♪</span></p>", "<div><p ttm:agent='ben'>x</p></div>")
  with_line = Parsed(source.replace("\n#", "\n{forgotten}"), sample.chosen).song()
  without_line = Parsed(source.replace("\n#", ""), sample.chosen).song()
  expect mistakes.find(with_line).map(mistake => mistake.message)
    == mistakes.find(without_line).map(mistake => mistake.message) + ["this line has no times"]
}

test "a syllable is cut short just where the container that's blamed begins or ends" (draw: Draw) {
  sample = draw.sample()
  for word in sample.parse().song().lines.flat_map(line => line.words) {
    for syllable in word.syllables {
      (some(wanted), some(active), some(fault)) =
        (syllable.wanted, syllable.active, syllable.fault) else continue
      (begin, end) = model.own_edges(sample, fault.site.position.line)
      expect (active.begin != wanted.begin and is_at(active.begin, begin, sample))
        or (active.end != wanted.end and is_at(active.end, end, sample))
    }
  }
}

fn is_at(time: Seconds?, ticks: Int?, sample: Sample) -> Bool {
  ticks is some(count) and time == helpers.ratio(u64(count), u64(sample.tick.per_second))
}

test "the sheet's rows, times, order and blank rows match the model" (draw: Draw) {
  sample = draw.sample()
  expect sheet.write(sample.parse().song()) == model.sheet(sample)
}

test "each singer's sheet matches the model" (draw: Draw) {
  sample = draw.sample()
  song = sample.parse().song()
  for singer in samples.singers {
    for unit in units {
      if model.rows(sample, singer).is_empty() {
        expect sheet.write(song, unit, singer) fails sheet.SingsNothing { .. }
      } else {
        expect sheet.write(song, unit, singer) == model.sheet(sample, unit, singer)
      }
    }
  }
}

// This is what the team did by hand, and doesn't depend on the model.
test "a singer's rows are those of the full sheet that name them" (draw: Draw) {
  sample = draw.sample()
  song = sample.parse().song()
  for singer in samples.singers {
    for unit in units {
      own = sheet.write(song, unit, singer) catch sheet.SingsNothing(_) { "" }
      expect own.lines().filter(row => not row.ends_with("]"))
        == sheet.write(song, unit).lines().filter(row => row.contains(singer))
    }
  }
}

// Describes each syllable that isn't loose, and each mistake, but not the word that it quotes.
fn singing(source: Str, chosen: Times?) -> List<Text> {
  song = Parsed(source, chosen).song()
  var facts = List<Text>()
  for word in song.lines.flat_map(line => line.words) {
    for at, own in word.syllables.filter(syllable => not syllable.is_loose) {
      facts.push("{own.text} {brief(own.active)} {own.voice}")
      facts.push("at {at} in {brief(word.active)} {word.voice} {word.is_whole()}")
    }
  }

  for mistake in mistakes.find(song) {
    facts.push("{mistake.position} {mistake.message.cut_last('"').1 else mistake.message}")
  }

  facts
}

// This doesn't depend on which syllable a mark belongs to.
test "loose punctuation changes nothing that's sung, and no mistake" (draw: Draw) {
  sample = draw.sample()
  expect singing(sample.source(), sample.chosen)
    == singing(sample.source(Marks { are_hidden: true }), sample.chosen)
}

// Returns a comment that's as long as these tags, so that no element moves.
fn in_place_of(tags: Str) -> Text { "{"<!--".pad_end(tags.size - 3)}-->" }

// This doesn't depend on the model's rule for which syllable a mark belongs to, or on its times.
test "styling loose punctuation changes no word, and no mistake" (draw: Draw) {
  sample = draw.sample()
  (before, after) = each(
    ("<span style='s'>", "</span>"),
    ("<span><span tts:fontStyle='italic'><set/>", "</span></span>"),
  )
  styled = sample.parse(Marks { before, after }).song()
  bare = sample.parse(Marks { before: in_place_of(before), after: in_place_of(after) }).song()
  expect word_table.write(styled.lines, is_exact: true)
    == word_table.write(bare.lines, is_exact: true)
  expect mistakes.find(styled) == mistakes.find(bare)
}

test "endless unsung text after each letter changes nothing that's sung" (
  draw: Draw,
  gloss: Gloss,
) {
  sample = draw.sample()
  unsung = "<span {gloss.attribute}='{gloss.value}' begin='2t'><span>t</span></span>"

  // This is as long, so that no element moves, and gives the song a time too.
  empty = "{"<span dur='0t'".pad_end(unsung.size - 2)}/>"

  // Then every letter is sung.
  var source = sample.source()
  for other in Gloss.all { source = source.replace("{other.value}'", "'") }
  expect singing(source.replace("x<", "x{unsung}<"), sample.chosen)
    == singing(source.replace("x<", "x{empty}<"), sample.chosen)
  expect singing(source.replace("x</span>", "x</span>{unsung}"), sample.chosen)
    == singing(source.replace("x</span>", "x</span>{empty}"), sample.chosen)
}

test "wherever elements can nest, memory doesn't multiply with their depth" {
  (outside, wrapper, item) = each(
    ("<head>#</head>", "metadata", "<ttm:a/>"),
    ("<head><ttm:title>#</ttm:title></head>", "ttm:a", "<ttm:a/>"),
    ("<body>#</body>", "metadata", "<ttm:a/>"),
    ("<body>#</body>", "div", "<p>a</p>"),
    ("<body><p>#</p></body>", "span", "a<br/>"),
    ("<body><p ttm:role='x-roman'>#</p></body>", "span", "a<br/>"),
  )
  nested = "<{wrapper}>".repeat(200) + item.repeat(2000) + "</{wrapper}>".repeat(200)
  timed = outside.replace("<body>", "<body><div begin='0s'>").replace("</body>", "</div></body>")
  source = helpers.ttml(timed.replace("#", nested))
  expect tasks.isolated(limits: tasks.Limits { memory: 48 << 20 }, () => {
    song = Parsed(source).song()
    _ = (sheet.write(song), sheet_losses.find(song), normalize.write(song))
    mistakes.find(song).is_empty()
  })
}
