// Restates `resolve` in a form that proofs can unfold. The code claims to give what these give for
// a song without its loose punctuation, and so can't depend on it. They share the code's helpers,
// so they don't show that the times are right, which is the job of model.tests.
part of timing

spec fn planned_song(body: Node, times: Times) -> [TimedText] {
  start = Seconds.whole(0)
  always = interval.between(start, none)
  planned_texts(body, Slot { start, is_in_sequence: false, times }, always, always)
}

spec fn first_slot_in(slot: Slot, node: Node) -> Slot {
  Slot { ..slot, start: slot.begin_of(node.timing), is_in_sequence: node.timing.is_sequence() }
}

spec fn slot_after(slot: Slot, node: Node) -> Slot {
  end = planned_end(slot, node)
  if node.extra == :unsung_text and end is none { return slot }
  if slot.is_in_sequence { Slot { ..slot, start: end } } else { slot }
}

spec fn planned_end(slot: Slot, node: Node) -> Seconds? {
  begin = try slot.begin_of(node.timing)
  if slot.stated_end(node.timing, begin) is some(stated) { return stated }
  is_text = node.kind is :text(_)
    or (node.kind is :container(:span)
      and has_text(node.children)
      and not has_container(node.children))
  if is_text {
    return if slot.is_in_sequence { begin } else { none }
  }

  planned_slot(first_slot_in(slot, node), node.children).1
}

spec fn has_text(nodes: [Node]) -> Bool {
  any node in nodes { node.kind is :text(_) }
}

spec fn has_container(nodes: [Node]) -> Bool {
  any node in nodes { node.kind is :container(_) and node.extra != :punctuation }
}

// Returns the slot that follows these siblings, and the latest of their ends.
spec fn planned_slot(first: Slot, nodes: [Node]) -> (Slot, Seconds?) {
  last = nodes.last() else return (first, first.start)
  (slot, latest) = planned_slot(first, nodes[..nodes.size - 1])
  end = planned_end(slot, last)
  if last.extra == :punctuation or (last.extra == :unsung_text and end is none) {
    return (slot, latest)
  }

  (if slot.is_in_sequence { Slot { ..slot, start: end } } else { slot }, later_end(latest, end))
}

spec fn planned_texts(
  node: Node,
  slot: Slot,
  outer_wanted: Interval?,
  outer_active: Interval?,
) -> [TimedText] {
  first = first_slot_in(slot, node)
  scheduled = if first.start is some(begin) {
    interval.between(begin, planned_end(slot, node))
  } else {
    none
  }

  wanted = meant_time(scheduled, outer_wanted)
  active = intersection(scheduled, outer_active)
  match node.kind {
    :text(text) => [TimedText { text, voice: node.voice, wanted, active }]
    :container(_) => all_planned_texts(node.children, first, wanted, active)
    else => []
  }
}

spec fn all_planned_texts(
  nodes: [Node],
  first: Slot,
  wanted: Interval?,
  active: Interval?,
) -> [TimedText] {
  last = nodes.last() else return []
  others = nodes[..nodes.size - 1]
  all_planned_texts(others, first, wanted, active)
    + planned_texts(last, planned_slot(first, others).0, wanted, active)
}
