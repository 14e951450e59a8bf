// Resolves a document's nested times into absolute intervals.
import scan { Position }
import ./document { Level, Node }
import ./interval { Interval, earlier_end, intersection, is_within, later_end }
import ./seconds { Seconds }

// What `begin` and `end` count from. In standard TTML that's the parent's begin, or in a sequence
// the previous sibling's end. In some lyric files it's the start of the song.
pub type Times = relative | absolute

// `wanted` is when the node would be active if no container cut it off, and `fault` says why it
// isn't active for all of that, or at all.
pub type Timed {
  pub readonly node: read Node,
  pub readonly wanted: Interval?,
  pub readonly active: Interval?,
  pub readonly fault: Fault?,
  pub readonly children: List<Timed>,
}
  // Nothing is active outside its parent's interval.
  claim every child in @children { is_within(child.active, @active) }

  // Whatever loses any time has a fault, and nothing else does.
  claim (@fault is none) == is_whole(@wanted, @active)

spec fn is_whole(wanted: Interval?, active: Interval?) -> Bool {
  active is not none and active == wanted
}

// `site` is the node that's to blame.
pub data Fault { cause: Cause, site: Site }
pub type Cause = cuts_off | has_no_duration | never_starts

// Names a node in a message. A text has no level.
pub data Site { level: Level?, position: Position }

fn site_of(node: Node) -> Site {
  Site { level: if node.kind is :container(level) { level } else { none }, position: node.position }
}

// What a node needs to know about the element that holds it.
type Parent { site: Site, wanted: Interval?, active: Interval?, fault: Fault? }
  claim (@fault is none) == is_whole(@wanted, @active)

pub fn resolve(body: Node, times: Times) -> Timed {
  start = Seconds.whole(0)
  always = interval.between(start, none)
  song = Parent { site: site_of(body), wanted: always, active: always, fault: none }
  var slot = Slot { start, is_in_sequence: false, times }
  resolve_node(body, edit slot, song)
}

// Where a node stands among its siblings. It has no `start` if it follows one that never ends.
data Slot { start: Seconds?, is_in_sequence: Bool, times: Times }

fn Slot.at(self, offset: Seconds) -> Seconds? {
  match @times {
    :relative => (try @start).plus(offset)
    :absolute => offset
  }
}

fn Slot.begin_of(self, node: Node) -> Seconds? {
  if node.timing.begin is some(offset) { @at(offset) } else { @start }
}

// Returns the slot of the node's first child.
fn Slot.inside(self, node: Node) -> Slot {
  Slot { start: @begin_of(node), is_in_sequence: node.timing.is_sequence, times: @times }
}

// Moves on to the next sibling, given the end of this one.
fn Slot.advance(edit self, end: Seconds?) {
  if @is_in_sequence { @start = end }
}

// Returns when the node would end if no container cut it off, or none if it never would. An end
// that's written before the begin counts as the begin.
fn Slot.end_of(self, node: Node) -> Seconds? {
  begin = try @begin_of(node)
  written_end = if node.timing.end is some(offset) { @at(offset) } else { none }
  stated = earlier_end(written_end, node.timing.duration.map(duration => begin.plus(duration)))
  if stated is not none { return later_end(stated, begin) }
  if is_plain_text(node) {
    return if @is_in_sequence { begin } else { none }
  }

  var latest: Seconds? = begin, slot = @inside(node)
  for child in node.children {
    end = slot.end_of(child)
    latest = later_end(latest, end)
    slot.advance(end)
  }

  latest
}

// TTML times a span that holds nothing but text as it does bare text.
fn is_plain_text(node: Node) -> Bool {
  if node.kind is not :container(:span) { return node.kind is :text(_) }
  node.children.any(child => child.kind is :text(_))
    and not node.children.any(child => child.kind is :container(_))
}

fn resolve_node(node: Node, edit slot: Slot, parent: Parent) -> Timed {
  from node
  claim is_within(result.active, parent.active)

  var child_slot = slot.inside(node)
  end = slot.end_of(node)
  slot.advance(end)

  own = clip(node, child_slot.start, end, parent)
  is_wrapper =
    node.kind is :container(_) and not node.timing.has_times() and not slot.is_in_sequence
  holder = if is_wrapper { own.blaming(parent) } else { own }
  var children = List<Timed>()
  for child in node.children { children.push(resolve_node(child, edit child_slot, holder)) }
  Timed { node, wanted: own.wanted, active: own.active, fault: own.fault, children }
}

// A wrapper with no times, as around a background vocal, only begins when it does because `outer`
// does. So it's `outer` that cuts off a word that's timed before them both.
fn Parent.blaming(self, outer: Parent) -> Parent {
  fault: Fault? = if @wanted is not none {
    @fault
  } else if outer.wanted is none {
    outer.fault
  } else {
    Fault { cause: :cuts_off, site: outer.site }
  }

  Parent { ..self, site: outer.site, fault }
}

// Confines a node to its parent, and works out who's to blame if that costs it any time.
fn clip(node: Node, begin: Seconds?, end: Seconds?, parent: Parent) -> Parent {
  site = site_of(node)
  scheduled = if begin is some(moment) { interval.between(moment, end) } else { none }
  active = intersection(scheduled, parent.active)
  inside_parent = intersection(scheduled, parent.wanted)

  // A node with no end of its own is meant to end with its parent, so that doesn't cut it off.
  wanted = if scheduled is some(open) and open.end is none and inside_parent is some(shared) {
    interval.between(open.begin, shared.end)
  } else {
    scheduled
  }

  fault: Fault? = if begin is none {
    if parent.wanted is none { parent.fault } else { Fault { cause: :never_starts, site } }
  } else if scheduled is none {
    Fault { cause: :has_no_duration, site }
  } else if active == wanted {
    none
  } else if parent.wanted is not none and active == inside_parent {
    Fault { cause: :cuts_off, site: parent.site }
  } else {
    parent.fault
  }

  Parent { site, wanted, active, fault }
}
