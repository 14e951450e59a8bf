// Checks the words of generated songs, and that what nobody sings doesn't change them.
import tasks
import ./composer { Draw }
import ./helpers { Parsed, brief }
import ./mistakes
import ./model
import ./normalize
import ./samples { Gloss, Marks }
import ./sheet
import ./sheet_losses
import ./word_table

test "the words match the model" (draw: Draw) {
  sample = draw.sample()
  expect word_table.write(sample.parse().song().lines, is_exact: true) == model.word_table(sample)
}

// Describes each syllable that isn't loose, and each mistake, but not the word that it quotes.
fn singing(source: Str, chosen: Times?) -> List<Text> {
  song = Parsed(source, chosen).song()
  var facts = List<Text>()
  for word in song.lines.flat_map(line => line.words) {
    for at, own in word.syllables.filter(syllable => syllable.kind is not :loose_mark) {
      facts.push("{own.text} {brief(own.active)} {own.voice}")
      facts.push("at {at} in {brief(word.active)} {word.voice} {word.is_whole()}")
    }
  }

  for mistake in mistakes.find(song) {
    facts.push("{mistake.position} {mistake.message.cut_last('"').1 else mistake.message}")
  }

  facts
}

// This doesn't depend on which syllable a mark belongs to.
test "loose punctuation changes nothing that's sung, and no mistake" (draw: Draw) {
  sample = draw.sample()
  expect singing(sample.source(), sample.chosen)
    == singing(sample.source(Marks { are_hidden: true }), sample.chosen)
}

// Returns a comment that's as long as these tags, so that no element moves.
fn in_place_of(tags: Str) -> Text { "{"<!--".pad_end(tags.size - 3)}-->" }

// This doesn't depend on the model's rule for which syllable a mark belongs to, or on its times.
test "styling loose punctuation changes no word, and no mistake" (draw: Draw) {
  sample = draw.sample()
  (before, after) = each(
    ("<span style='s'>", "</span>"),
    ("<span><span tts:fontStyle='italic'><set/>", "</span></span>"),
  )
  styled = sample.parse(Marks { before, after }).song()
  bare = sample.parse(Marks { before: in_place_of(before), after: in_place_of(after) }).song()
  expect word_table.write(styled.lines, is_exact: true)
    == word_table.write(bare.lines, is_exact: true)
  expect mistakes.find(styled) == mistakes.find(bare)
}

test "endless unsung text after each letter changes nothing that's sung" (
  draw: Draw,
  gloss: Gloss,
) {
  sample = draw.sample()
  unsung = "<span {gloss.attribute}='{gloss.value}' begin='2t'><span>t</span></span>"

  // This is as long, so that no element moves, and gives the song a time too.
  empty = "{"<span dur='0t'".pad_end(unsung.size - 2)}/>"

  // Then every letter is sung.
  var source = sample.source()
  for other in Gloss.all { source = source.replace("{other.value}'", "'") }
  expect singing(source.replace("x<", "x{unsung}<"), sample.chosen)
    == singing(source.replace("x<", "x{empty}<"), sample.chosen)
  expect singing(source.replace("x</span>", "x</span>{unsung}"), sample.chosen)
    == singing(source.replace("x</span>", "x</span>{empty}"), sample.chosen)
}

test "wherever elements can nest, memory doesn't multiply with their depth" {
  (outside, wrapper, item) = each(
    ("<head>#</head>", "metadata", "<ttm:a/>"),
    ("<head><ttm:title>#</ttm:title></head>", "ttm:a", "<ttm:a/>"),
    ("<body>#</body>", "metadata", "<ttm:a/>"),
    ("<body>#</body>", "div", "<p>a</p>"),
    ("<body><p>#</p></body>", "span", "a<br/>"),
    ("<body><p ttm:role='x-roman'>#</p></body>", "span", "a<br/>"),
  )
  nested = "<{wrapper}>".repeat(200) + item.repeat(2000) + "</{wrapper}>".repeat(200)
  timed = outside.replace("<body>", "<body><div begin='0s'>").replace("</body>", "</div></body>")
  source = helpers.ttml(timed.replace("#", nested))
  expect tasks.isolated(limits: tasks.Limits { memory: 48 << 20 }, () => {
    song = Parsed(source).song()
    _ = (sheet.write(song), sheet_losses.find(song), normalize.write(song))
    mistakes.find(song).is_empty()
  })
}
