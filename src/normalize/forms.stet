// Decides what becomes of each container: whether it's written, and with whose times.
import /src/document { Node, tt }
import /src/timing { Timed }
import /src/xml { Element }
import ./scheme { Scheme }

pub table Form | has_times: Bool {
  leaf         | true   // It has text, and its times do for all that it holds.
  timed        | true   // What it holds is timed too.
  untimed      | false  // Only what it holds is timed.
  unwrapped    | false  // Only what it holds is written.
}

// `has_attributes` is about those that it would be written with, apart from any times.
pub fn choose(timed: Timed, scheme: Scheme, has_attributes: Bool, marks_stay_loose: Bool) -> Form {
  node = timed.node
  if is_timed_as_one(timed) { return :leaf }
  if not has_attributes and can_unwrap(node, marks_stay_loose) { return :unwrapped }

  // Marks wouldn't be loose in a span that had times.
  if scheme is :containers_too and not passes_marks_up(node) { :timed } else { :untimed }
}

// Whether this container has text, and its own times do for everything in it.
fn is_timed_as_one(timed: Timed) -> Bool {
  has_several_texts =
    timed.children.count(child => child.node.kind is :text(_) | :loose_punctuation(_)) > 1
  timed.children.any(child => child.node.kind is :text(_) | :line_break)
    and timed.children.all(child => match child.node.kind {
      :container(_) => false
      :text(_) => child.active == timed.active
      // In a span, a mark may be part of a word that's outside it.
      :loose_punctuation(_) => timed.node.kind is :container(:line)
      // Dropping it would join two texts, and a mark that's joined to a letter isn't loose.
      :other(other) => not (has_several_texts and is_animation(other))
      :space(_) | :layout(_) | :line_break => true
    })
}

// Outside their span, metadata would describe more text, and loose marks could belong to another
// syllable.
fn can_unwrap(node: Node, marks_stay_loose: Bool) -> Bool {
  node.kind is :container(:span)
    and not node.children.any(child => child.kind is :other(other) and not is_animation(other))
    and not (marks_stay_loose and node.children.any(passes_marks_up))
}

// Whether it is or holds a loose mark that looks for its syllable in an element around it. Unlike a
// span that's just punctuation, it may hold other spans too, such as a timed ♪.
fn passes_marks_up(node: Node) -> Bool {
  node.kind is :loose_punctuation(_)
    or (node.is_styling_span() and node.children.any(child => passes_marks_up(child)))
}

// Spacing and loose marks take no time, so their span isn't active for as long as they're shown.
pub fn shows_with_parent(node: Node) -> Bool { passes_marks_up(node) or node.is_just_spacing() }

// TTML can't say that a container never ends, so it reads back as ending with its last text.
// If it holds singing, an endless translation won't keep it open.
pub fn gains_an_end(timed: Timed) -> Bool {
  is_endless(timed) and not has_endless_text(timed, skips_unsung: timed.node.holds_singing)
}

fn is_endless(timed: Timed) -> Bool { timed.active is some(active) and active.end is none }

fn has_endless_text(timed: Timed, skips_unsung: Bool) -> Bool {
  if skips_unsung and timed.node.voice.layer is :unsung { return false }
  is_endless(timed)
    and (timed.node.kind is :text(_)
      or timed.children.any(child => has_endless_text(child, skips_unsung)))
}

pub fn is_animation(other: Element) -> Bool {
  other.tag.name.matches(tt, "set") or other.tag.name.matches(tt, "animate")
}
