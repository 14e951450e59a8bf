// Compares whole songs with a plain model, which counts in ticks and shares none of the code.
import ./helpers { brief, ttml }
import ./mistakes
import ./normalize
import ./sheet
import ./word_table

type Offset = Int where 0 <= it <= 3
type Length = Int where 0 <= it <= 12
type Singer = ann | ben

data Group {
  begin: Offset?,
  end: Length?,
  dur: Length?,
  is_sequence: Bool,
  singer: Singer?,
  is_background: Bool,
}

// A syllable is a span with one letter in it, and a note is one with a ♪. `letter` and `comma` have
// no span.
type Item = letter | comma | space | syllable(Group) | note(Group) | span(Group, List<Item>)
data Paragraph { group: Group, items: List<Item> }
data Verse { group: Group, paragraphs: List<Paragraph> }

fn Group.around(self, name: Str, content: Str) -> Text {
  var tag = "<{name}"
  if @begin is some(ticks) { tag.add(" begin='{ticks}t'") }
  if @end is some(ticks) { tag.add(" end='{ticks}t'") }
  if @dur is some(ticks) { tag.add(" dur='{ticks}t'") }
  if @is_sequence { tag.add(" timeContainer='seq'") }
  if @singer is some(singer) { tag.add(" ttm:agent='{singer.name}'") }
  if @is_background { tag.add(" ttm:role='x-bg'") }
  "{tag}>{content}</{name}>"
}

fn has_letter(items: [Item]) -> Bool {
  items.any(
    item => item is :letter | :syllable(_) or (item is :span(_, inner) and has_letter(inner))
  )
}

// The empty spans take no time. They stop letters from merging, and a span from being plain text.
fn markup(items: [Item], loose_comma: Str) -> Text {
  items
    .map(item => match item {
      :letter => "x<span/>"
      :comma => "{if has_letter(items) { loose_comma } else { "," }}<span/>"
      :space => " "
      :syllable(group) => group.around("span", "x")
      :note(group) => group.around("span", "♪")
      :span(group, inner) => group.around("span", markup(inner, loose_comma))
    })
    .join("")
}

fn Verse.source(self, root_attributes: Str, loose_comma: Str = ",") -> Text {
  lines =
    @paragraphs.map(paragraph => paragraph.group.around("p", markup(paragraph.items, loose_comma)))
  ttml("<body>{@group.around("div", lines.join("\n"))}</body>", root_attributes)
}

// Any time from here on stands for never.
const forever_ticks = 1_000_000

// How long after its slot starts an item ends.
fn reach(item: Item, is_in_sequence: Bool, siblings: [Item]) -> Int {
  text_length = if is_in_sequence { 0 } else { forever_ticks }
  match item {
    :space => 0
    :comma if has_letter(siblings) => 0
    :letter | :comma => text_length
    :syllable(group) | :note(group) => group.reach(text_length)
    :span(group, inner) => {
      reaches = inner.map(child => reach(child, group.is_sequence, inner))
      group.reach(if group.is_sequence { reaches.sum() } else { reaches.max() else 0 })
    }
  }
}

fn Group.reach(self, natural_length: Int) -> Int {
  begin = @begin else 0
  match (@end, @dur) {
    (none, none) => begin + natural_length
    (none, some(dur)) => begin + dur
    (some(end), none) => max(begin, end)
    (some(end), some(dur)) => max(begin, min(end, begin + dur))
  }
}

// `limit` is the earliest end of any container around it, and `end` is that of the nearest one
// that has an end.
data Letter {
  begin: Int,
  end: Int,
  limit: Int,
  singer: Singer?,
  is_background: Bool,
  text: Text = "x",
  is_loose: Bool = false,
}

// Lists an item's letters, with none for each space. `outer.begin` is where its slot starts.
fn letters(item: Item, is_in_sequence: Bool, siblings: [Item], outer: Letter) -> List<Letter?> {
  end = outer.begin + reach(item, is_in_sequence, siblings)
  var own = Letter { ..outer, limit: min(outer.limit, end) }
  if end < forever_ticks { own.end = end }
  (group, inner) = match item {
    :space => return [none]
    :letter => return [own]
    :comma => return [Letter { ..own, text: ",", is_loose: has_letter(siblings) }]
    :span(group, inner) => (group, inner)
    :syllable(group) | :note(group) => (group, List.filled(1, Item.letter))
  }

  if item is :note(_) { own.text = "♪" }
  own.begin += group.begin else 0
  own.singer = group.singer else outer.singer
  own.is_background = group.is_background or outer.is_background
  var found = List<Letter?>(), loose = List<Int>()
  for child in inner {
    if child is :comma and has_letter(inner) { loose.push(found.size) }
    found.append(letters(child, group.is_sequence, inner, own))
    if group.is_sequence { own.begin += reach(child, true, inner) }
  }

  for at in loose {
    owner = owner_between(found[..at].reversed(), found[at + 1..])
    found[at] = Letter { ..owner, text: ",", is_loose: true }
  }

  found
}

// Each side lists what a loose comma's element holds, going away from the comma.
fn owner_between(before: [Letter?], after: [Letter?]) -> Letter {
  touching = [touched(before), touched(after)].filter_map(letter => letter)
  sung = (before + after).filter_map(letter => letter).filter(letter => letter.text == "x")
  (touching.filter(letter => letter.text == "x") + touching + sung)[0]
}

fn touched(side: [Letter?]) -> Letter? {
  for next in side {
    if next?.is_loose != true { return next }
  }

  none
}

fn Verse.words(self) -> List<List<Letter>> {
  var lines = List<Item>()
  for paragraph in @paragraphs {
    lines.append([:span(paragraph.group, paragraph.items), :space])
  }

  whole = Letter {
    begin: 0,
    end: forever_ticks,
    limit: forever_ticks,
    singer: none,
    is_background: false,
  }

  var words = List<List<Letter>>()
  for run in letters(:span(@group, lines), false, [], whole)
      .chunks_by(letter => letter?.is_background) {
    if run[0] is not none { words.push(run.filter_map(letter => letter)) }
  }

  words
}

fn Letter.is_whole(self) -> Bool { @begin < @limit and @limit == @end }

// A word has the times of its letters, or else of its timed marks, or else of its loose ones.
fn timekeepers(word: [Letter]) -> List<Letter> {
  if word.any(letter => letter.text == "x") { return word.filter(letter => letter.text == "x") }
  without_loose(word)
}

fn without_loose(word: [Letter]) -> List<Letter> {
  word.filter(letter => not letter.is_loose or word.all(other => other.is_loose))
}

fn singers_of(word: [Letter]) -> List<Singer> {
  Singer.all.filter(singer => without_loose(word).any(letter => letter.singer == singer))
}

fn spelling(word: [Letter]) -> Text { word.map(letter => letter.text).join("") }

fn expected_row(word: [Letter]) -> Text {
  heard = timekeepers(word).filter(letter => letter.begin < letter.limit)
  begin = heard.map(letter => letter.begin).min() else forever_ticks
  end = heard.map(letter => letter.limit).max() else forever_ticks
  singers = singers_of(word)
  names = if singers.is_empty() { "-" } else { singers.map(singer => singer.name).join(" ") }
  layer = if word[0].is_background { "background" } else { "lead" }
  state = if heard.is_empty() {
    "never"
  } else if timekeepers(word).all(letter => letter.is_whole()) {
    "whole"
  } else {
    "cut"
  }

  "{thirds(begin)}\t{thirds(end)}\t{names}\t{layer}\t{state}\t{spelling(word)}"
}

fn thirds(ticks: Int) -> Text {
  if ticks >= forever_ticks { "-" } else if ticks % 3 == 0 { "{ticks / 3}" } else { "{ticks}/3" }
}

test "words and their mistakes match the model" (verse: Verse) {
  parsed = document.parse(verse.source("ttp:tickRate='3'"))
  song = Song(parsed)
  table = word_table.write(song.lines, is_exact: true)
  expect table.lines()[1..].filter_map(row => row.cut('\t').1).join("\n")
    == verse.words().map(word => expected_row(word)).join("\n")
  expect mistakes.find(song).count(mistake => mistake.message.starts_with("\""))
    == verse.words()
      .flat_map(word => timekeepers(word))
      .count(letter => not letter.is_loose and not letter.is_whole())
}

test "the sheet has each active word once, under its own singers" (verse: Verse) {
  var expected = List<Text>()
  for word in verse.words() {
    if timekeepers(word).all(letter => letter.begin >= letter.limit) { continue }
    singers = singers_of(word)
    names = singers.map(singer => singer.name).join(" & ")
    caption = if word[0].is_background { "{names} (background)" } else { names }
    expected.push("{caption.trim()} {spelling(word)}")
  }

  parsed = document.parse(verse.source("ttp:tickRate='3'"))
  var printed = List<Text>()
  for row in sheet.write(Song(parsed)).lines() {
    (first, rest) = (try row.cut(']').1).cut(':')
    caption = if rest is none { "" } else { first }
    for word in (rest else first).words() { printed.push("{caption} {word}") }
  }

  expect printed.sorted() == expected.sorted()
}

fn summary(song: Song) -> List<List<Text>> {
  song.lines.map(line => line.words.map(word => {
    var described = List<Text>()
    for syllable in word.syllables {
      // Two loose commas become one text when the empty span between them is dropped.
      pieces: List<Text> = if syllable.is_loose {
        syllable.text.chars.map(mark => "{mark}")
      } else {
        [syllable.text]
      }

      for piece in pieces {
        described.push("{piece} {brief(syllable.active)} {syllable.voice}")
      }
    }

    described.join("|")
  }))
}

test "normalized TTML has the same syllables, whichever way its times are read" (
  verse: Verse,
  is_apple: Bool,
) {
  parsed = document.parse(verse.source(if is_apple { "itunes:timing='Word'" } else { "" }))
  normalized = document.parse(normalize.write(Song(parsed)).text)
  expect summary(Song(normalized)) == summary(Song(parsed))
  expect summary(Song(normalized, :absolute)) == summary(Song(parsed))
}

// Returns the table of words without their states, since normalizing leaves nothing to cut off.
fn stateless_words(song: Song) -> Text {
  word_table.write(song.lines, is_exact: false).replace("cut", "whole")
}

test "normalized TTML has the same words, and no more mistakes" (verse: Verse, is_apple: Bool) {
  dialect = if is_apple { "itunes:timing='Word'" } else { "" }
  parsed = document.parse(verse.source("ttp:tickRate='3' {dialect}"))
  normalized = document.parse(normalize.write(Song(parsed)).text)
  expect stateless_words(Song(normalized)) == stateless_words(Song(parsed))
  expect mistakes.find(Song(normalized)).size <= mistakes.find(Song(parsed)).size
}

// Describes each sung syllable and each mistake, but not the word that a mistake is in.
fn singing(source: Str) -> List<Text> {
  parsed = document.parse(source)
  song = Song(parsed)
  var facts = List<Text>()
  for word in song.lines.flat_map(line => line.words) {
    for sung in word.syllables.filter(syllable => syllable.text == "x") {
      facts.push("{brief(sung.active)} {sung.voice} in {brief(word.active)} {word.voice()}")
    }
  }

  for mistake in mistakes.find(song) {
    facts.push("{mistake.position} {mistake.message.cut_last('"').1 else mistake.message}")
  }

  facts
}

// This doesn't depend on which syllable a mark belongs to.
test "loose punctuation changes nothing that's sung, and no mistake" (
  verse: Verse,
  is_apple: Bool,
) {
  dialect = if is_apple { "itunes:timing='Word'" } else { "" }

  // The comma and the comment are equally long, so that no element moves.
  expect singing(verse.source(dialect, loose_comma: "&#0044;"))
    == singing(verse.source(dialect, loose_comma: "<!---->"))
}
