// Compares whole songs with a plain model, which counts in ticks and shares none of the code.
import ./helpers { brief, ttml }
import ./mistakes
import ./normalize
import ./sheet
import ./word_table

type Offset = Int where 0 <= it <= 3
type Length = Int where 0 <= it <= 12
type Singer = ann | ben

data Group {
  begin: Offset?,
  end: Length?,
  dur: Length?,
  is_sequence: Bool,
  singer: Singer?,
  is_background: Bool,
}

// A syllable is a span with one letter in it, and `letter` is a letter with no span.
type Item = letter | space | syllable(Group) | span(Group, List<Item>)
data Paragraph { group: Group, items: List<Item> }
data Verse { group: Group, paragraphs: List<Paragraph> }

fn Group.around(self, name: Str, content: Str) -> Text {
  var tag = "<{name}"
  if @begin is some(ticks) { tag.add(" begin='{ticks}t'") }
  if @end is some(ticks) { tag.add(" end='{ticks}t'") }
  if @dur is some(ticks) { tag.add(" dur='{ticks}t'") }
  if @is_sequence { tag.add(" timeContainer='seq'") }
  if @singer is some(singer) { tag.add(" ttm:agent='{singer.name}'") }
  if @is_background { tag.add(" ttm:role='x-bg'") }
  "{tag}>{content}</{name}>"
}

// The empty spans take no time. They stop letters from merging, and a span from being plain text.
fn markup(items: [Item]) -> Text {
  items
    .map(item => match item {
      :letter => "x<span/>"
      :space => " "
      :syllable(group) => group.around("span", "x")
      :span(group, inner) => group.around("span", markup(inner))
    })
    .join("")
}

fn Verse.source(self, root_attributes: Str) -> Text {
  lines = @paragraphs.map(paragraph => paragraph.group.around("p", markup(paragraph.items)))
  ttml("<body>{@group.around("div", lines.join("\n"))}</body>", root_attributes)
}

// Any time from here on stands for never.
const forever_ticks = 1_000_000

// How long after its slot starts an item ends.
fn reach(item: Item, is_in_sequence: Bool) -> Int {
  text_length = if is_in_sequence { 0 } else { forever_ticks }
  match item {
    :space => 0
    :letter => text_length
    :syllable(group) => group.reach(text_length)
    :span(group, inner) => {
      reaches = inner.map(child => reach(child, group.is_sequence))
      group.reach(if group.is_sequence { reaches.sum() } else { reaches.max() else 0 })
    }
  }
}

fn Group.reach(self, natural_length: Int) -> Int {
  begin = @begin else 0
  match (@end, @dur) {
    (none, none) => begin + natural_length
    (none, some(dur)) => begin + dur
    (some(end), none) => max(begin, end)
    (some(end), some(dur)) => max(begin, min(end, begin + dur))
  }
}

// `limit` is the earliest end of any container around it, and `end` is that of the nearest one
// that has an end.
data Letter { begin: Int, end: Int, limit: Int, singer: Singer?, is_background: Bool }

// Lists an item's letters, with none for each space. `outer.begin` is where its slot starts.
fn letters(item: Item, is_in_sequence: Bool, outer: Letter) -> List<Letter?> {
  end = outer.begin + reach(item, is_in_sequence)
  var own = Letter { ..outer, limit: min(outer.limit, end) }
  if end < forever_ticks { own.end = end }
  (group, inner) = match item {
    :space => return [none]
    :letter => return [own]
    :span(group, inner) => (group, inner)
    :syllable(group) => (group, List.filled(1, Item.letter))
  }

  own.begin += group.begin else 0
  own.singer = group.singer else outer.singer
  own.is_background = group.is_background or outer.is_background
  var found = List<Letter?>()
  for child in inner {
    found.append(letters(child, group.is_sequence, own))
    if group.is_sequence { own.begin += reach(child, true) }
  }

  found
}

fn Verse.words(self) -> List<List<Letter>> {
  var lines = List<Item>()
  for paragraph in @paragraphs {
    lines.append([:span(paragraph.group, paragraph.items), :space])
  }

  whole = Letter {
    begin: 0,
    end: forever_ticks,
    limit: forever_ticks,
    singer: none,
    is_background: false,
  }

  var words = List<List<Letter>>()
  for run in letters(:span(@group, lines), false, whole)
      .chunks_by(letter => letter?.is_background) {
    if run[0] is not none { words.push(run.filter_map(letter => letter)) }
  }

  words
}

fn Letter.is_whole(self) -> Bool { @begin < @limit and @limit == @end }

fn expected_row(word: [Letter]) -> Text {
  heard = word.filter(letter => letter.begin < letter.limit)
  begin = heard.map(letter => letter.begin).min() else forever_ticks
  end = heard.map(letter => letter.limit).max() else forever_ticks
  singers = Singer.all.filter(singer => word.any(letter => letter.singer == singer))
  names = if singers.is_empty() { "-" } else { singers.map(singer => singer.name).join(" ") }
  layer = if word[0].is_background { "background" } else { "lead" }
  state = if heard.is_empty() {
    "never"
  } else if word.all(letter => letter.is_whole()) {
    "whole"
  } else {
    "cut"
  }

  "{thirds(begin)}\t{thirds(end)}\t{names}\t{layer}\t{state}\t{"x".repeat(word.size)}"
}

fn thirds(ticks: Int) -> Text {
  if ticks >= forever_ticks { "-" } else if ticks % 3 == 0 { "{ticks / 3}" } else { "{ticks}/3" }
}

test "words and their mistakes match the model" (verse: Verse) {
  parsed = document.parse(verse.source("ttp:tickRate='3'"))
  song = Song(parsed)
  table = word_table.write(song.lines, is_exact: true)
  expect table.lines()[1..].filter_map(row => row.cut('\t').1).join("\n")
    == verse.words().map(word => expected_row(word)).join("\n")
  expect mistakes.find(song).count(mistake => mistake.message.starts_with("\"x\""))
    == verse.words().sum(word => word.count(letter => not letter.is_whole()))
}

test "the sheet has each active word once, under its own singers" (verse: Verse) {
  var expected = List<Text>()
  for word in verse.words() {
    if word.all(letter => letter.begin >= letter.limit) { continue }
    singers = Singer.all.filter(singer => word.any(letter => letter.singer == singer))
    names = singers.map(singer => singer.name).join(" & ")
    caption = if word[0].is_background { "{names} (background)" } else { names }
    expected.push("{caption.trim()} {word.size}")
  }

  parsed = document.parse(verse.source("ttp:tickRate='3'"))
  var printed = List<Text>()
  for row in sheet.write(Song(parsed)).lines() {
    (first, rest) = (try row.cut(']').1).cut(':')
    caption = if rest is none { "" } else { first }
    for word in (rest else first).words() { printed.push("{caption} {word.size}") }
  }

  expect printed.sorted() == expected.sorted()
}

fn summary(song: Song) -> List<List<Text>> {
  song.lines.map(line => line.words.map(word => {
    word.syllables.map(each => "{each.text} {brief(each.active)} {each.voice}").join("|")
  }))
}

test "normalized TTML has the same syllables, whichever way its times are read" (
  verse: Verse,
  is_apple: Bool,
) {
  parsed = document.parse(verse.source(if is_apple { "itunes:timing='Word'" } else { "" }))
  normalized = document.parse(normalize.write(Song(parsed)).text)
  expect summary(Song(normalized)) == summary(Song(parsed))
  expect summary(Song(normalized, :absolute)) == summary(Song(parsed))
}
