// The list of what an export leaves out.
import scan { Position }
import ./interval { Interval, hull }
import ./seconds { Precision, Seconds }
import ./timing { Timed }
import ./xml

const places_shown = 3

// For each thing that's lost, the lines and columns of the elements that had it.
pub type Losses { places: Map<Text, Set<(Int, Int)>> }

pub fn Losses.new() -> Losses { Losses { places: Map() } }

pub spec fn Losses.lists(self, what: Str, position: Position) -> Bool {
  @places.get(what) is some(places) and places.has((position.line, position.column))
}

pub spec fn Losses.includes(self, other: Losses) -> Bool {
  every what: Text {
    every position: Position { not other.lists(what, position) or @lists(what, position) }
  }
}

pub fn Losses.add(edit self, what: Str, position: Position) {
  claim @lists(what, position) and @includes(old self)

  @places.get_or_insert(what, Set()).add((position.line, position.column))
}

pub fn Losses.add_remarks(edit self, remarks: [Position]) {
  claim @includes(old self)

  for position in remarks { @add("XML comments and processing instructions", position) }
}

// Records that an export rounds this interval, if that changes it.
pub fn Losses.add_rounding(edit self, active: Interval, precision: Precision, position: Position) {
  @add_rounded_time(active.begin, precision, position)
  if active.end is some(end) { @add_rounded_time(end, precision, position) }
}

pub fn Losses.add_rounded_time(edit self, time: Seconds, precision: Precision, position: Position) {
  if not time.fits(precision) {
    @add("exact times, which are rounded to 1/{precision} of a second", position)
  }
}

// Records that an export drops this container's own times, unless its words have the same ones.
// The texts directly in the elements at `skipped` don't count.
pub fn Losses.add_container_times(edit self, timed: Timed, skipped: Set<Position> = Set()) {
  :container(level) = timed.node.kind else return
  if not timed.node.timing.has_times() { return }
  if timed.active != time_of_words(timed, timed.node.voice.layer is :unsung, skipped) {
    @add("the time that a {level.name} lasts before or after its words", timed.node.position)
  }
}

// A translation's words count toward its own time, but not toward that of the line around it.
fn time_of_words(timed: Timed, is_unsung: Bool, skipped: Set<Position>) -> Interval? {
  if timed.node.voice.layer is :unsung and not is_unsung { return none }
  if timed.node.kind is :text(_) {
    return if skipped.has(timed.node.position) { none } else { timed.active }
  }

  var covered: Interval? = none
  for child in timed.children {
    covered = hull(covered, time_of_words(child, is_unsung, skipped))
  }

  covered
}

// Returns a line for each thing that's lost.
pub fn Losses.report(self) -> List<Text> {
  @places.map((what, places) => {
    shown = places.keys()
      .sorted()
      .first_items(places_shown)
      .map(((line, column)) => xml.place(Position { line, column }))
    rest = if places.size > shown.size { " and {places.size - shown.size} more" } else { "" }
    "lost: {what} (at {shown.join(", ")}{rest})"
  })
}
