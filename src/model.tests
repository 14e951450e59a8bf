// A plain model of what a song means, which counts in ticks and shares none of the code.
import ./samples { Label, Piece, Sample, Tick }
import ./stamps { Unit }

// Any time from here on stands for never.
pub const forever_ticks = 1_000_000

// A piece, with all that it gets from the elements around it. It's timed from `begin` to `end`,
// which is the end of the nearest element that has one. Its containers only leave it the time
// between `since` and `until`.
pub data Placed {
  piece: Piece,
  is_absolute: Bool,
  is_loose: Bool = false,
  is_timed_mark: Bool = false,
  is_layout: Bool = false,
  is_scheduled: Bool = false,  // It's in a verse that has times, or in a sequence.
  begin: Int = 0,
  end: Int = forever_ticks,
  since: Int = 0,
  until: Int = forever_ticks,
  label: Label? = none,
  is_background: Bool = false,
}

pub fn Placed.is_active(self) -> Bool { @since < @until }

pub fn Placed.is_whole(self) -> Bool { @is_active() and @since == @begin and @until == @end }

pub fn Placed.active(self) -> (Int, Int)? {
  if @is_active() { (@since, @until) } else { none }
}

pub fn Placed.singers(self) -> List<Text> {
  samples.singers.filter(singer => @label is some(label) and label.ids.contains(singer))
}

// Returns when each child of an element begins and ends, if the element begins at `start`.
fn schedule(parent: Piece, start: Int, is_absolute: Bool) -> List<(Int, Int)> {
  var times = List<(Int, Int)>(), slot = start
  for child in parent.children {
    group = child.group
    origin = if is_absolute { 0 } else { slot }
    begin = group.begin.map(ticks => origin + ticks) else slot
    stated = [
      group.end.map(ticks => origin + ticks),
      group.dur.map(ticks => begin + ticks),
    ].filter_map(time => time)
    end = max(begin, stated.min() else natural_end(parent, child, begin, is_absolute))
    times.push((begin, end))
    if parent.group.is_sequence and not is_endless_gloss(parent, child, end) { slot = end }
  }

  times
}

// Nothing waits for a translation or a reading that's beside singing, and would never end.
fn is_endless_gloss(parent: Piece, child: Piece, end: Int) -> Bool {
  child.gloss is not none and end >= forever_ticks and parent.holds_singing()
}

fn natural_end(parent: Piece, child: Piece, begin: Int, is_absolute: Bool) -> Int {
  if parent.has_loose(child) { return begin }
  is_just_text = child.kind is :span
    and child.children.any(inner => not inner.text.is_blank() and not child.has_loose(inner))
    and child.children.all(inner => inner.kind is not :span or inner.is_just_punctuation())
  if is_just_text or not child.text.is_blank() {
    return if parent.group.is_sequence { begin } else { forever_ticks }
  }

  var latest = begin
  for at, (_, end) in schedule(child, begin, is_absolute) {
    if not is_endless_gloss(child, child.children[at], end) { latest = max(latest, end) }
  }

  latest
}

fn Placed.children(self) -> List<Placed> {
  var placed = List<Placed>()
  for at, (begin, end) in schedule(@piece, @begin, @is_absolute) {
    piece = @piece.children[at]
    placed.push(Placed {
      piece,
      is_absolute: @is_absolute,
      is_loose: @piece.has_loose(piece),
      is_layout: @piece.has_layout(piece),
      is_scheduled: @is_scheduled
        or @piece.group.is_sequence
        or (@piece.kind is :div and @piece.group.has_times()),
      is_timed_mark: @piece.times_its_marks() and begin < min(end, @end),
      begin,
      end: if end < forever_ticks { end } else { @end },
      since: max(@since, begin),
      until: min(@until, end),
      label: piece.group.label else @label,
      is_background: piece.group.is_background or @is_background,
    })
  }

  placed
}

pub fn Placed.descendants(self) -> List<Placed> {
  @children().flat_map(child => [child] + child.descendants())
}

// Returns all of a sample's elements and texts, in the order of the source.
pub fn pieces(sample: Sample) -> List<Placed> {
  is_absolute = sample.chosen.map(times => times is :absolute) else sample.is_apple
  Placed { piece: Piece { kind: :body, children: [sample.body()] }, is_absolute }.descendants()
}

// Returns the begin and the end that the element on this line sets, and doesn't just inherit.
pub fn own_edges(sample: Sample, line: Int) -> (Int?, Int?) {
  placed = pieces(sample)
  element = placed.first_where(one => one.piece.line == line) else panic("an element is there")
  group = element.piece.group
  is_in_sequence = placed.any(
    outer => outer.piece.group.is_sequence
      and outer.piece.children.any(child => child.kind is not :text and child.line == line)
  )
  (
    if group.begin is not none or is_in_sequence { element.begin } else { none },
    if group.end is not none or group.dur is not none { element.end } else { none },
  )
}

// It has the times and the voice of `owner`, which is its own text unless it's loose.
pub data Syllable { text: Text, line: Int, is_loose: Bool, owner: Placed }

fn Syllable.is_sung(self) -> Bool { @text.contains("x") }

// Lists the syllables, with none for each space.
fn Placed.syllables(self) -> List<Syllable?> {
  if @is_layout { return [] }
  if @piece.kind is :br { return [none] }
  if @piece.is_unsung {
    shown = @descendants()
      .filter(inner => not inner.is_layout)
      .map(inner => if inner.piece.kind is :br { " " } else { inner.piece.text })
      .join("")
    return if shown.starts_with(" ") or shown.ends_with(" ") { [none] } else { [] }
  }

  var found = List<Syllable?>(), loose = List<Int>()
  for at, text in @piece.text.split(' ').list() {
    if at > 0 { found.push(none) }
    if text.is_empty() { continue }
    found.push(Syllable { text, line: @piece.line, is_loose: @is_loose, owner: self })
  }

  for child in @children() {
    for syllable in child.syllables() {
      if child.is_loose or (child.piece.styles_singing and syllable?.is_loose == true) {
        loose.push(found.size)
      }

      found.push(syllable)
    }
  }

  if @piece.styles_singing { return found }

  for at in loose {
    mark = found[at] else continue
    found[at] = Syllable { ..mark, owner: owner_between(found[..at].reversed(), found[at + 1..]) }
  }

  found
}

// Each side lists what a loose mark's element holds, going away from the mark.
fn owner_between(before: [Syllable?], after: [Syllable?]) -> Placed {
  touching = [touched(before), touched(after)].filter_map(syllable => syllable)
  sung = (before + after).filter_map(syllable => syllable).filter(syllable => syllable.is_sung())
  (touching.filter(syllable => syllable.is_sung()) + touching + sung)[0].owner
}

fn touched(side: [Syllable?]) -> Syllable? {
  for next in side {
    if next?.is_loose != true { return next }
  }

  none
}

pub data Word { syllables: List<Syllable> }

// `line` is where its <p> is in the file.
pub data Line { line: Int, words: List<Word>, is_untimed: Bool }

pub fn lines(sample: Sample) -> List<Line> {
  pieces(sample).filter(placed => placed.piece.kind is :p).map(placed => {
    runs = placed.syllables()
      .chunks_by(syllable => syllable?.owner.is_background)
      .map(run => Word { syllables: run.filter_map(syllable => syllable) })
    words = runs.filter(word => not word.syllables.is_empty())
    has_times = ([placed] + placed.descendants()).any(inner => inner.piece.group.has_times())
    is_untimed = not (words.is_empty() or has_times or placed.is_scheduled)
    Line { line: placed.piece.line, words, is_untimed }
  })
}

pub fn words(sample: Sample) -> List<Word> { lines(sample).flat_map(line => line.words) }

fn Word.is_loose(self) -> Bool { @syllables.all(syllable => syllable.is_loose) }

fn Word.without_loose(self) -> List<Syllable> {
  @syllables.filter(syllable => not syllable.is_loose or @is_loose())
}

// A word has the times and singers of its letters and its timed marks. If it has no letter, it has
// those of its marks that aren't loose, or else of its loose ones.
pub fn Word.counted_or_all(self) -> List<Syllable> {
  if not @text().contains("x") { return @without_loose() }
  @without_loose().filter(syllable => syllable.is_sung() or syllable.owner.is_timed_mark)
}

fn Word.heard(self) -> List<Placed> {
  @counted_or_all().map(syllable => syllable.owner).filter(owner => owner.is_active())
}

pub fn Word.is_active(self) -> Bool { not @heard().is_empty() }

fn Word.begin(self) -> Int { @heard().map(owner => owner.since).min() else forever_ticks }

fn Word.end(self) -> Int { @heard().map(owner => owner.until).max() else forever_ticks }

pub fn Word.singers(self) -> List<Text> {
  named = @counted_or_all().flat_map(syllable => syllable.owner.singers())
  samples.singers.filter(singer => named.has(singer))
}

pub fn Word.is_background(self) -> Bool { @syllables[0].owner.is_background }

pub fn Word.text(self) -> Text { @syllables.map(syllable => syllable.text).join("") }

fn Word.state(self) -> Text {
  if not @is_active() { return "never" }
  if @counted_or_all().all(syllable => syllable.owner.is_whole()) { "whole" } else { "cut" }
}

// Returns what `words --exact` prints.
pub fn word_table(sample: Sample) -> Text {
  var table = "line\tbegin\tend\tsingers\tlayer\tstate\tword\n"
  for index, line in lines(sample) {
    for word in line.words {
      names = if word.singers().is_empty() { "-" } else { word.singers().join(" ") }
      layer = if word.is_background() { "background" } else { "lead" }
      times = [word.begin(), word.end()].map(ticks => exact(ticks, sample.tick)).join("\t")
      table.add("{index + 1}\t{times}\t{names}\t{layer}\t{word.state()}\t{word.text()}\n")
    }
  }

  table
}

fn exact(ticks: Int, tick: Tick) -> Text {
  if ticks >= forever_ticks { return "-" }
  common = ticks.gcd(tick.per_second)
  "{ticks / common}/{tick.per_second / common}".trim_suffix("/1")
}

// A singer's sheet keeps their syllables, and so the rest of each word that has one.
pub fn Word.is_kept(self, singer: Str?) -> Bool {
  id = singer else return true
  @counted_or_all().any(syllable => syllable.owner.singers().has(id))
}

// What one voice sings of a line.
pub data Row { line: Int, words: List<Word> }

pub fn Row.begin(self) -> Int { @words.map(word => word.begin()).min() else forever_ticks }

pub fn Row.end(self) -> Int { @words.map(word => word.end()).max() else forever_ticks }

// Returns the rows of the active words, in the order in which they begin.
pub fn rows(sample: Sample, singer: Str? = none) -> List<Row> {
  var found = List<Row>()
  for line in lines(sample) {
    kept = line.words.filter(word => word.is_active() and word.is_kept(singer))
    for _, words in kept.group_by(word => word.caption()) {
      found.push(Row { line: line.line, words })
    }
  }

  found.sorted_by(row => row.begin())
}

fn Word.caption(self) -> Text {
  names = "{@singers().join(" & ")} {if @is_background() { "(background)" } else { "" }}"
  if names.is_blank() { "" } else { "{names.trim()}: " }
}

// Returns the nearest whole number of steps, where a second has `steps`, or none for never.
pub fn rounded(ticks: Int, tick: Tick, steps: Int) -> Int? {
  if ticks >= forever_ticks { return none }
  (2 * ticks * steps + tick.per_second) / (2 * tick.per_second)
}

// A begin and an end, in hundredths.
pub data Rounded { begin: Int, end: Int? }

pub fn in_hundredths(since: Int, until: Int, tick: Tick) -> Rounded {
  Rounded {
    begin: rounded(since, tick, 100) else panic("it's active"),
    end: rounded(until, tick, 100),
  }
}

// A stretch of a row's text. It's what the rules for stamps call a piece, unless it has no times.
// `exact` has the ticks that those were rounded from, and `syllables` those of each that counts.
pub data Run {
  text: Text,
  times: Rounded? = none,
  exact: List<(Int, Int)> = [],
  syllables: List<(Int, Int)> = [],
}

fn Word.runs(self, unit: Unit, tick: Tick) -> List<Run> {
  if @is_loose() { return [Run { text: @text() }] }
  if unit is :words {
    times = in_hundredths(@begin(), @end(), tick)
    syllables = @heard().filter_map(owner => owner.active())
    return [Run { text: @text(), times, exact: [(@begin(), @end())], syllables }]
  }

  counted = @counted_or_all().filter(syllable => syllable.owner.is_active())
  places = List.filled_by(@syllables.size, at => at).filter(at => counted.has(@syllables[at]))
  var runs = List<Run>()
  for number, at in places {
    held =
      @syllables[(if number == 0 { 0 } else { at })..(places.get(number + 1) else @syllables.size)]
    owner = @syllables[at].owner
    runs.push(Run {
      text: Word { syllables: held }.text(),
      times: in_hundredths(owner.since, owner.until, tick),
      exact: [(owner.since, owner.until)],
      syllables: [(owner.since, owner.until)],
    })
  }

  runs
}

fn Row.runs(self, unit: Unit, tick: Tick) -> List<Run> {
  var runs = List<Run>()
  for run in @words.map(word => word.runs(unit, tick)).join([Run { text: " " }]) {
    previous = runs.find_last_where(other => other.times is not none)
    runs.push(run)
    if previous is some(at) and runs[at].times == run.times {
      joined = runs.split_off(at)
      runs.push(Run {
        text: joined.map(other => other.text).join(""),
        times: run.times,
        exact: joined.flat_map(other => other.exact),
        syllables: joined.flat_map(other => other.syllables),
      })
    }
  }

  runs
}

// Returns none if the row falls back to no stamps, or if none were asked for.
pub fn Row.stamped_runs(self, unit: Unit?, tick: Tick) -> List<Run>? {
  runs = @runs(try unit, tick)
  if runs.filter_map(run => run.times?.begin).is_sorted() { return runs }
  if unit == :syllables { @stamped_runs(:words, tick) } else { none }
}

pub fn Row.text(self, unit: Unit?, tick: Tick) -> Text {
  runs = @stamped_runs(unit, tick) else return @words.map(word => word.text()).join(" ")
  var text = ""
  for at, run in runs {
    next = runs[at + 1..].filter_map(other => other.times).first()
    if run.times is some(times) { text.add("<{sheet_time(times.begin)}>") }
    text.add(run.text)
    if run.times?.end is some(end) and not (next is some(later) and later.begin <= end) {
      text.add("<{sheet_time(end)}>")
    }
  }

  text
}

// Returns what `sheet` prints.
pub fn sheet(sample: Sample, unit: Unit? = none, singer: Str? = none) -> Text {
  var printed = List<(Int, Text)>(), sung = List<(Int, Int?)>()
  for row in rows(sample, singer) {
    begin = rounded(row.begin(), sample.tick, 100) else panic("a row is active")
    printed.push((begin, row.words[0].caption() + row.text(unit, sample.tick)))
    sung.push((begin, rounded(row.end(), sample.tick, 100)))
  }

  // There's a blank row wherever one ends and nobody is singing.
  for time in Set.of(sung.filter_map(((_, end)) => end)) {
    if sung.all(((begin, end)) => time < begin or (end is some(last) and last <= time)) {
      printed.push((time, ""))
    }
  }

  printed
    .sorted_by(((time, _)) => time)
    .map(((time, text)) => "[{sheet_time(time)}]{text}\n")
    .join("")
}

pub fn sheet_time(hundredths: Int) -> Text {
  "{minutes_and_seconds(hundredths / 100)}.{(hundredths % 100).zero_pad(2)}"
}

fn minutes_and_seconds(seconds: Int) -> Text {
  "{(seconds / 60).zero_pad(2)}:{(seconds % 60).zero_pad(2)}"
}

// Returns the line and the gist of each mistake. A gist names no column, and no container to blame.
pub fn mistakes(sample: Sample) -> List<(Int, Text)> {
  if has_no_times(sample) {
    return [(2, "the song has no times")] + cut_syllables(sample).sorted_by(((line, _)) => line)
  }

  untimed: List<(Int, Text)> =
    lines(sample).filter(line => line.is_untimed).map(line => (line.line, "this line has no times"))
  (untimed + cut_syllables(sample) + overlaps(sample)).sorted_by(((line, _)) => line)
}

fn has_no_times(sample: Sample) -> Bool {
  not words(sample).is_empty()
    and not pieces(sample)
      .any(placed => placed.piece.kind is not :body and placed.piece.group.has_times())
}

pub fn is_exported_with_times(sample: Sample) -> Bool {
  pieces(sample).any(placed => placed.piece.group.has_times() or placed.piece.group.is_sequence)
}

fn cut_syllables(sample: Sample) -> List<(Int, Text)> {
  words(sample)
    .flat_map(word => word.counted_or_all())
    .filter(syllable => not syllable.is_loose and not syllable.owner.is_whole())
    .map(syllable => {
      owner = syllable.owner
      left = if owner.is_active() {
        stretch(owner.since, owner.until, sample.tick)
      } else {
        "never"
      }

      (syllable.line, "{syllable.text} {left}")
    })
}

// Named leads sing a line from the first syllable that's theirs to the last.
data Turn { line: Int, singers: List<Text>, begin: Int, end: Int }

fn Line.turns(self) -> List<Turn> {
  @words
    .flat_map(word => if word.is_loose() { [] } else { word.heard() })
    .filter(text => not text.is_background and not text.singers().is_empty())
    .group_by(text => text.singers())
    .map((singers, texts) => Turn {
      line: @line,
      singers,
      begin: texts.map(text => text.since).min() else panic("a group isn't empty"),
      end: texts.map(text => text.until).max() else panic("a group isn't empty"),
    })
}

// A line that begins during others by the same singers is reported with the one that ends last.
fn overlaps(sample: Sample) -> List<(Int, Text)> {
  turns = lines(sample)
    .filter(line => not line.is_untimed)
    .flat_map(line => line.turns())
    .sorted_by(turn => turn.begin)
  var found = List<(Int, Text)>()
  for at, turn in turns {
    during = turns[..at].filter(other => other.singers == turn.singers and turn.begin < other.end)
    longest = during.min_by(other => -other.end) else continue
    shared = stretch(turn.begin, min(turn.end, longest.end), sample.tick)
    names = turn.singers.join(" & ")
    found.push((turn.line, "{longest.line} {shared}, and both are sung by {names}"))
  }

  found
}

fn stretch(begin: Int, end: Int, tick: Tick) -> Text {
  "from {clock(begin, tick)} {if end < forever_ticks { "to {clock(end, tick)}" } else { "on" }}"
}

fn clock(ticks: Int, tick: Tick) -> Text {
  whole = minutes_and_seconds(ticks / tick.per_second)
  rest = ticks % tick.per_second
  if rest * 1000 % tick.per_second != 0 { return "{whole}+{exact(rest, tick)}" }
  "{whole}.{(rest * 1000 / tick.per_second).zero_pad(3)}"
}
