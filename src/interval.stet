// Stretches of time. Something that's never active has none.
import ./seconds { Seconds, precedes }
import ./time_text

// It includes its begin and not its end. If it has no end, it lasts until the song is over.
pub type Interval { pub readonly begin: Seconds, pub readonly end: Seconds? }
  claim is_before_end(@begin, @end)

pub Interval is Shown {
  fn text(self) -> Text {
    end = @end else return "from {time_text.exact(@begin)} on"
    "from {time_text.exact(@begin)} to {time_text.exact(end)}"
  }
}

spec fn is_before_end(moment: Seconds, end: Seconds?) -> Bool {
  if end is some(limit) { precedes(moment, limit) } else { true }
}

pub spec fn is_active_at(interval: Interval?, moment: Seconds) -> Bool {
  interval is some(active)
    and not precedes(moment, active.begin)
    and is_before_end(moment, active.end)
}

pub spec fn has_begun(interval: Interval?, moment: Seconds) -> Bool {
  interval is some(active) and not precedes(moment, active.begin)
}

pub spec fn is_unfinished(interval: Interval?, moment: Seconds) -> Bool {
  interval is some(active) and is_before_end(moment, active.end)
}

pub spec fn is_within(inner: Interval?, outer: Interval?) -> Bool {
  part = inner else return true
  whole = outer else return false
  if precedes(part.begin, whole.begin) { return false }
  limit = whole.end else return true
  part.end is some(end) and not precedes(limit, end)
}

// What's within an interval is never active at a moment when that interval isn't.
pub proof fn never_active_outside(inner: Interval?, outer: Interval?, moment: Seconds) {
  require is_within(inner, outer) and is_active_at(inner, moment)
  claim is_active_at(outer, moment)
}

pub fn between(begin: Seconds, end: Seconds?) -> Interval? {
  if end is some(limit) and not begin.is_before(limit) { return none }
  Interval { begin, end }
}

// Compares two ends, where none comes after every time.
pub fn ends_before(a: Seconds?, b: Seconds?) -> Bool {
  first = a else return false
  second = b else return true
  first.is_before(second)
}

pub fn earlier_end(a: Seconds?, b: Seconds?) -> Seconds? {
  if ends_before(b, a) { b } else { a }
}

pub fn later_end(a: Seconds?, b: Seconds?) -> Seconds? {
  if ends_before(a, b) { b } else { a }
}

pub fn intersection(a: Interval?, b: Interval?) -> Interval? {
  claim is_within(result, a) and is_within(result, b)
  claim every moment: Seconds {
    is_active_at(result, moment) == (is_active_at(a, moment) and is_active_at(b, moment))
  }

  first = try a
  second = try b
  begin = if first.begin.is_before(second.begin) { second.begin } else { first.begin }
  between(begin, earlier_end(first.end, second.end))
}

// Returns the shortest interval that covers both.
pub fn hull(a: Interval?, b: Interval?) -> Interval? {
  claim is_within(a, result) and is_within(b, result)
  claim every outer: Interval? {
    if is_within(a, outer) and is_within(b, outer) { is_within(result, outer) }
  }

  claim every moment: Seconds {
    has_begun(result, moment) == (has_begun(a, moment) or has_begun(b, moment))
  }

  claim every moment: Seconds {
    is_unfinished(result, moment) == (is_unfinished(a, moment) or is_unfinished(b, moment))
  }

  first = a else return b
  second = b else return a
  begin = if second.begin.is_before(first.begin) { second.begin } else { first.begin }
  Interval { begin: copy begin, end: later_end(first.end, second.end) }
}
