// Resolves a document's nested times into absolute intervals.
part proofs/timing

import scan { Position }
import ./document { Level, Node, Timing, Voice }
import ./interval { Interval, earlier_end, intersection, is_within, later_end }
import ./seconds { Seconds }

// What `begin` and `end` count from. In standard TTML that's the parent's begin, or in a sequence
// the previous sibling's end. In some lyric files it's the start of the song.
pub type Times = relative | absolute

// `wanted` is when the node would be active if no container cut it off, and `fault` says why it
// isn't active for all of that, or at all.
pub type Timed {
  pub readonly node: read Node,
  pub readonly wanted: Interval?,
  pub readonly active: Interval?,
  pub readonly fault: Fault?,
  pub readonly children: List<Timed>,
}
  // Nothing is active outside its parent's interval.
  claim every child in @children { is_within(child.active, @active) }

  // Whatever loses any time has a fault, and nothing else does.
  claim (@fault is none) == is_whole(@wanted, @active)

pub spec fn is_whole(wanted: Interval?, active: Interval?) -> Bool {
  active is not none and active == wanted
}

// A text that isn't loose punctuation. It's cut off just if `active` is none or isn't `wanted`.
pub data TimedText { text: Text, voice: Voice, wanted: Interval?, active: Interval? }

pub spec fn timed_texts(timed: Timed) -> [TimedText] {
  match timed.node.kind {
    :text(text) => [
      TimedText { text, voice: timed.node.voice, wanted: timed.wanted, active: timed.active },
    ]
    :container(_) => timed.children.flat_map(child => timed_texts(child))
    else => []
  }
}

// Removes the loose punctuation at any depth, and the spans that are there just for it.
pub spec fn without_marks(node: Node) -> Node {
  Node { ..node, children: all_without_marks(node.children) }
}

spec fn all_without_marks(nodes: [Node]) -> [Node] {
  claim result.size <= nodes.size
  claim has_text(result) == has_text(nodes) and has_container(result) == has_container(nodes)

  last = nodes.last() else return []
  others = all_without_marks(nodes[..nodes.size - 1])
  is_mark = last.kind is :loose_punctuation(_) or (last.extra == :punctuation and is_textless(last))
  if is_mark { others } else { others + [without_marks(last)] }
}

spec fn is_textless(node: Node) -> Bool {
  node.kind is not :text(_) and every child in node.children { is_textless(child) }
}

// Loose punctuation can be added, changed, styled or removed anywhere, and no text's times or voice
// change.
pub proof fn marks_change_no_time(body: Node, other: Node, times: Times) {
  require without_marks(body) == without_marks(other)
  claim if resolve(body, times) returns first and resolve(other, times) returns second {
    timed_texts(first) == timed_texts(second)
  }
}

// `site` is the node that's to blame.
pub data Fault { cause: Cause, site: Site }
pub type Cause = cuts_off | has_no_duration | never_starts

// Names a node in a message. A text has no level.
pub data Site { level: Level?, position: Position }

fn site_of(node: Node) -> Site {
  Site { level: if node.kind is :container(level) { level } else { none }, position: node.position }
}

// What a node needs to know about the element that holds it. `opener` and `closer` are the
// containers whose own times set the begin and the end of `active`.
type Parent { opener: Site, closer: Site, wanted: Interval?, active: Interval?, fault: Fault? }
  claim (@fault is none) == is_whole(@wanted, @active)

pub fn resolve(body: Node, times: Times) -> Timed {
  claim timed_texts(result) == planned_song(without_marks(body), times)

  start = Seconds.whole(0)
  always = interval.between(start, none)
  site = site_of(body)
  song = Parent { opener: site, closer: site, wanted: always, active: always, fault: none }
  var slot = Slot { start, is_in_sequence: false, times }
  resolve_node(body, edit slot, song)
}

// Where a node stands among its siblings. It has no `start` if it follows one that never ends.
data Slot { start: Seconds?, is_in_sequence: Bool, times: Times }

fn Slot.at(self, offset: Seconds) -> Seconds? {
  match @times {
    :relative => (try @start).plus(offset)
    :absolute => offset
  }
}

fn Slot.begin_of(self, timing: Timing) -> Seconds? {
  if timing.begin is some(offset) { @at(offset) } else { @start }
}

// An end that's written before the begin counts as the begin.
fn Slot.stated_end(self, timing: Timing, begin: Seconds) -> Seconds? {
  written_end = if timing.end is some(offset) { @at(offset) } else { none }
  later_end(earlier_end(written_end, timing.duration.map(duration => begin.plus(duration))), begin)
}

// Returns the slot of the node's first child.
fn Slot.inside(self, node: Node) -> Slot {
  Slot { start: @begin_of(node.timing), is_in_sequence: node.timing.is_sequence(), times: @times }
}

// Moves on to the next sibling, given the end of this one.
fn Slot.advance(edit self, end: Seconds?) {
  if @is_in_sequence { @start = end }
}

// Returns when the node would end if no container cut it off, or none if it never would.
fn Slot.end_of(self, node: Node) -> Seconds? {
  claim result == planned_end(self, without_marks(node))

  begin = try @begin_of(node.timing)
  if @stated_end(node.timing, begin) is some(stated) { return stated }
  if is_plain_text(node) {
    return if @is_in_sequence { begin } else { none }
  }

  var latest: Seconds? = begin, slot = @inside(node)
  for at, child in node.children {
    invariant (slot, latest) == planned_slot(@inside(node), all_without_marks(node.children[..at]))

    if takes_no_time(child) { continue }
    end = slot.end_of(child)
    if is_endless_unsung_text(child, end) { continue }
    latest = later_end(latest, end)
    slot.advance(end)
  }

  latest
}

// Loose punctuation takes none, whether it's bare or in spans that are there just for it.
fn takes_no_time(node: Node) -> Bool {
  node.kind is :loose_punctuation(_) or node.extra == :punctuation
}

// Neither its parent nor its next sibling waits for unsung text that would never end.
fn is_endless_unsung_text(node: Node, end: Seconds?) -> Bool {
  node.extra == :unsung_text and end is none
}

// TTML times a span that holds nothing but text as it does bare text. Styling its loose punctuation
// doesn't change that.
fn is_plain_text(node: Node) -> Bool {
  if node.kind is not :container(:span) { return node.kind is :text(_) }
  node.children.any(child => child.kind is :text(_))
    and not node.children.any(child => child.kind is :container(_) and child.extra != :punctuation)
}

fn resolve_node(node: Node, edit slot: Slot, parent: Parent) -> Timed {
  from node
  claim is_within(result.active, parent.active)
  claim if is_textless(node) { timed_texts(result) == [] }
  claim timed_texts(result)
    == planned_texts(without_marks(node), old slot, parent.wanted, parent.active)
  claim slot
    == if takes_no_time(node) { old slot } else { slot_after(old slot, without_marks(node)) }

  var child_slot = slot.inside(node)
  end = slot.end_of(node)
  if not takes_no_time(node) and not is_endless_unsung_text(node, end) { slot.advance(end) }

  own = clip(node, child_slot.start, end, slot.is_in_sequence, parent)
  is_wrapper =
    node.kind is :container(_) and not node.timing.has_times() and not slot.is_in_sequence
  holder = if is_wrapper { own.blaming(parent) } else { own }
  var children = List<Timed>()
  spec first_slot = child_slot
  for at, child in node.children {
    invariant if is_textless(node) { children.flat_map(timed => timed_texts(timed)) == [] }
    invariant child_slot == planned_slot(first_slot, all_without_marks(node.children[..at])).0
    invariant children.flat_map(timed => timed_texts(timed)) == all_planned_texts(
      all_without_marks(node.children[..at]),
      first_slot,
      own.wanted,
      own.active,
    )

    children.push(resolve_node(child, edit child_slot, holder))
  }

  Timed { node, wanted: own.wanted, active: own.active, fault: own.fault, children }
}

// A wrapper with no times, as around a background vocal, only begins when it does because `outer`
// does. So it's `outer` that cuts off a word that's timed before them both.
fn Parent.blaming(self, outer: Parent) -> Parent {
  fault: Fault? = if @wanted is not none {
    @fault
  } else if outer.wanted is none {
    outer.fault
  } else {
    Fault { cause: :cuts_off, site: outer.opener }
  }

  Parent { ..self, fault }
}

// Confines a node to its parent, and works out who's to blame if that costs it any time.
fn clip(
  node: Node,
  begin: Seconds?,
  end: Seconds?,
  is_in_sequence: Bool,
  parent: Parent,
) -> Parent {
  site = site_of(node)
  scheduled = if begin is some(moment) { interval.between(moment, end) } else { none }
  active = intersection(scheduled, parent.active)
  wanted = meant_time(scheduled, parent.wanted)

  fault: Fault? = if begin is none {
    if parent.wanted is none { parent.fault } else { Fault { cause: :never_starts, site } }
  } else if scheduled is none {
    Fault { cause: :has_no_duration, site }
  } else if active == wanted {
    none
  } else if parent.active is some(room) {
    is_early = begin is some(moment) and moment.is_before(room.begin)
    Fault { cause: :cuts_off, site: if is_early { parent.opener } else { parent.closer } }
  } else {
    parent.fault
  }

  timing = node.timing
  opens = (timing.begin is not none or is_in_sequence) and active?.begin == begin
  closes = timing.has_end() and active?.end == end
  Parent {
    opener: if opens { site } else { parent.opener },
    closer: if closes { site } else { parent.closer },
    wanted,
    active,
    fault,
  }
}

// A node with no end of its own is meant to end with its parent, so that doesn't cut it off.
fn meant_time(scheduled: Interval?, outer: Interval?) -> Interval? {
  // A parent can't hide a cut: a node is meant to have its own begin, and any end of its own.
  claim result?.begin == scheduled?.begin
  claim if scheduled?.end is not none { result == scheduled }

  if scheduled is some(open)
      and open.end is none
      and intersection(scheduled, outer) is some(shared) {
    interval.between(open.begin, shared.end)
  } else {
    scheduled
  }
}
