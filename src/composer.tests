// Makes up songs that are like real ones. Those that Stet draws are short, and have so many times
// that most of their words are never active.
import random
import ./samples {
  Gloss, Group, Item, Label, Paragraph, Phrase, RubyBox, Sample, Section, Tick, Verse, max_ticks,
}
import ./timing { Times }

const composed_per_draw = 10
const karaoke_per_draw = 2

// The input of a test on songs.
pub data Draw { drawn: Sample, seed: u32 }

// Runs the rest of the test on the drawn song, which shrinks if it fails, and on some composed
// ones.
pub fn Draw.sample(self) -> Sample {
  number = each(0..=composed_per_draw)
  if number == 0 { return @drawn }

  // Stet often draws the same seed, so the drawn song is mixed in.
  var seed = u64(@seed) * composed_per_draw + u64(number)
  for byte in @drawn.source().bytes { seed = seed *% 31 +% u64(byte) }
  composed = compose(seed, is_karaoke: number <= karaoke_per_draw)
  _ = each([composed.source()])  // This puts the song's TTML in the report of a failure.
  composed
}

// `timed_share` is how many of the elements have times, and `odd_share` how many have each of the
// rarer features. They vary, so that some songs are plain and others crowded.
type Composer {
  rng: random.Rng,
  is_absolute: Bool,
  is_karaoke: Bool,
  timed_share: F64,
  odd_share: F64,
}

fn compose(seed: u64, is_karaoke: Bool) -> Sample {
  var rng = random.new(seed)
  is_absolute = rng.chance(0.5)
  timed_share = [0.4, 0.8, 1.0][rng.below(3)]
  odd_share = [0.0, 0.1, 0.3][rng.below(3)]
  var composer = Composer { rng, is_absolute, is_karaoke, timed_share, odd_share }
  composer.song()
}

fn Composer.one_of<T: Copy>(edit self, choices: [T]) -> T { choices[@rng.below(choices.size)] }

fn Composer.is_odd(edit self) -> Bool { @rng.chance(@odd_share) }

// Returns a group that begins up to `delay` ticks after its parent, and lasts for up to `length`.
// In absolute times the parent begins at `start`, and the group may be a little early.
fn Composer.group(edit self, start: Int, delay: Int, length: Int) -> Group {
  begin = (if @is_absolute {
    start + @rng.between(-1, delay)
  } else {
    @rng.between(0, delay)
  }).clamp(0, max_ticks)

  var group = Group { is_sequence: @is_odd(), is_background: @is_odd() and @rng.chance(0.5) }
  group.has_style = @is_odd()
  if @is_odd() { group.label = @one_of(Label.all) }
  if not @rng.chance(@timed_share) { return group }

  if not @is_odd() { group.begin = begin }
  if not @is_odd() {
    group.end = min(begin + @rng.between(length / 3, length), max_ticks)
  }

  if @is_odd() { group.dur = @rng.between(0, length) }
  group
}

fn Composer.song(edit self) -> Sample {
  var group = @group(0, delay: 1, length: max_ticks)
  if @rng.chance(0.5) { group.label = @one_of(Label.all) }
  is_overridden = @is_odd()
  times: Times = if @is_absolute { :absolute } else { :relative }
  Sample {
    tick: @one_of(Tick.all),
    is_apple: @is_absolute != is_overridden,
    chosen: if is_overridden { times } else { none },
    group,
    sections: List.filled_by(@rng.between(1, 3), _ => @section(group.begin else 0)),
  }
}

fn Composer.section(edit self, start: Int) -> Section {
  if @rng.chance(0.4) { return :line(@paragraph(start)) }
  group = @group(start, delay: 8, length: 18)
  paragraphs = List.filled_by(@rng.between(1, 2), _ => @paragraph(group.begin else start))
  :verse(Verse { group, paragraphs })
}

fn Composer.paragraph(edit self, start: Int) -> Paragraph {
  if @is_karaoke { return @karaoke_line(start) }
  group = @group(start, delay: 5, length: 9)
  Paragraph { group, items: @items(group.begin else start, most: 5) }
}

// Returns a long line whose syllables are mostly in order, with some ties, gaps and overlaps.
fn Composer.karaoke_line(edit self, start: Int) -> Paragraph {
  var items = List<Item>(), begin = if @is_absolute { start } else { 0 }
  for _ in 0..@rng.between(3, 8) {
    begin = (begin + @rng.between(if @is_odd() { -2 } else { 0 }, 3)).clamp(0, max_ticks)
    group = Group { begin, dur: if @is_odd() { none } else { @rng.between(1, 4) } }
    items.push(:leaf(group, if @rng.chance(0.7) { :letter } else { @one_of(Phrase.all) }))
    if @rng.chance(0.4) {
      items.push(:bare(@one_of([Phrase.space, :comma, :spaced_marks])))
    }

    if @is_odd() { items.push(@item(begin, most: 1)) }
  }

  Paragraph { group: Group {}, items }
}

fn Composer.items(edit self, start: Int, most: Int) -> List<Item> {
  List.filled_by(@rng.between(1, most), _ => @item(start, most))
}

// Half of the time, this puts a space on each side of each item.
fn Composer.indented(edit self, items: [Item]) -> List<Item> {
  if @rng.chance(0.5) { return items }
  items.flat_map(item => [Item.bare(:space), item]) + [Item.bare(:space)]
}

fn Composer.item(edit self, start: Int, most: Int) -> Item {
  if most > 1 and @rng.chance(0.2) {
    group = @group(start, delay: 1, length: 6)
    items = @items(group.begin else start, most - 2)
    if @is_odd() { return :ruby(@one_of(RubyBox.all), group, @indented(items)) }
    if @is_odd() { return :glossed(@one_of(Gloss.all), group, @indented(items)) }
    return :span(group, items)
  }

  if @rng.chance(0.4) {
    return if @is_odd() {
      @one_of([Item.line_break, :animation])
    } else {
      :bare(@one_of(Phrase.all))
    }
  }

  phrase = if @rng.chance(0.6) { Phrase.letter } else { @one_of(Phrase.all) }
  :leaf(@group(start, delay: 3, length: 3), phrase)
}
