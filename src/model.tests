// A plain model of what a song means, which counts in ticks and shares none of the code.
import ./samples { Group, Item, Singer, Verse, has_letter }

// Any time from here on stands for never.
const forever_ticks = 1_000_000

// How long after its slot starts an item ends.
fn reach(item: Item, is_in_sequence: Bool, siblings: [Item]) -> Int {
  text_length = if is_in_sequence { 0 } else { forever_ticks }
  match item {
    :space => 0
    :comma if has_letter(siblings) => 0
    :letter | :comma => text_length
    :syllable(group) | :note(group) => group.reach(text_length)
    :span(group, inner) => {
      reaches = inner.map(child => reach(child, group.is_sequence, inner))
      group.reach(if group.is_sequence { reaches.sum() } else { reaches.max() else 0 })
    }
  }
}

fn Group.reach(self, natural_length: Int) -> Int {
  begin = @begin else 0
  match (@end, @dur) {
    (none, none) => begin + natural_length
    (none, some(dur)) => begin + dur
    (some(end), none) => max(begin, end)
    (some(end), some(dur)) => max(begin, min(end, begin + dur))
  }
}

// `limit` is the earliest end of any container around it, and `end` is that of the nearest one
// that has an end.
pub data Letter {
  begin: Int,
  end: Int,
  limit: Int,
  singer: Singer?,
  is_background: Bool,
  text: Text = "x",
  is_loose: Bool = false,
}

// Lists an item's letters, with none for each space. `outer.begin` is where its slot starts.
fn letters(item: Item, is_in_sequence: Bool, siblings: [Item], outer: Letter) -> List<Letter?> {
  end = outer.begin + reach(item, is_in_sequence, siblings)
  var own = Letter { ..outer, limit: min(outer.limit, end) }
  if end < forever_ticks { own.end = end }
  (group, inner) = match item {
    :space => return [none]
    :letter => return [own]
    :comma => return [Letter { ..own, text: ",", is_loose: has_letter(siblings) }]
    :span(group, inner) => (group, inner)
    :syllable(group) | :note(group) => (group, List.filled(1, Item.letter))
  }

  if item is :note(_) { own.text = "♪" }
  own.begin += group.begin else 0
  own.singer = group.singer else outer.singer
  own.is_background = group.is_background or outer.is_background
  var found = List<Letter?>(), loose = List<Int>()
  for child in inner {
    if child is :comma and has_letter(inner) { loose.push(found.size) }
    found.append(letters(child, group.is_sequence, inner, own))
    if group.is_sequence { own.begin += reach(child, true, inner) }
  }

  for at in loose {
    owner = owner_between(found[..at].reversed(), found[at + 1..])
    found[at] = Letter { ..owner, text: ",", is_loose: true }
  }

  found
}

// Each side lists what a loose comma's element holds, going away from the comma.
fn owner_between(before: [Letter?], after: [Letter?]) -> Letter {
  touching = [touched(before), touched(after)].filter_map(letter => letter)
  sung = (before + after).filter_map(letter => letter).filter(letter => letter.text == "x")
  (touching.filter(letter => letter.text == "x") + touching + sung)[0]
}

fn touched(side: [Letter?]) -> Letter? {
  for next in side {
    if next?.is_loose != true { return next }
  }

  none
}

pub fn words(verse: Verse) -> List<List<Letter>> {
  var lines = List<Item>()
  for paragraph in verse.paragraphs {
    lines.append([:span(paragraph.group, paragraph.items), :space])
  }

  whole = Letter {
    begin: 0,
    end: forever_ticks,
    limit: forever_ticks,
    singer: none,
    is_background: false,
  }

  var found = List<List<Letter>>()
  for run in letters(:span(verse.group, lines), false, [], whole)
      .chunks_by(letter => letter?.is_background) {
    if run[0] is not none { found.push(run.filter_map(letter => letter)) }
  }

  found
}

pub fn Letter.is_whole(self) -> Bool { @begin < @limit and @limit == @end }

// A word has the times of its letters, or else of its timed marks, or else of its loose ones.
pub fn timekeepers(word: [Letter]) -> List<Letter> {
  if word.any(letter => letter.text == "x") { return word.filter(letter => letter.text == "x") }
  without_loose(word)
}

fn without_loose(word: [Letter]) -> List<Letter> {
  word.filter(letter => not letter.is_loose or word.all(other => other.is_loose))
}

pub fn singers_of(word: [Letter]) -> List<Singer> {
  Singer.all.filter(singer => without_loose(word).any(letter => letter.singer == singer))
}

pub fn spelling(word: [Letter]) -> Text { word.map(letter => letter.text).join("") }

pub fn expected_row(word: [Letter]) -> Text {
  heard = timekeepers(word).filter(letter => letter.begin < letter.limit)
  begin = heard.map(letter => letter.begin).min() else forever_ticks
  end = heard.map(letter => letter.limit).max() else forever_ticks
  singers = singers_of(word)
  names = if singers.is_empty() { "-" } else { singers.map(singer => singer.name).join(" ") }
  layer = if word[0].is_background { "background" } else { "lead" }
  state = if heard.is_empty() {
    "never"
  } else if timekeepers(word).all(letter => letter.is_whole()) {
    "whole"
  } else {
    "cut"
  }

  "{thirds(begin)}\t{thirds(end)}\t{names}\t{layer}\t{state}\t{spelling(word)}"
}

fn thirds(ticks: Int) -> Text {
  if ticks >= forever_ticks { "-" } else if ticks % 3 == 0 { "{ticks / 3}" } else { "{ticks}/3" }
}
