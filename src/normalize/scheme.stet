// How an export is timed. No other module knows that it may have no times at all.
import scan { Position }
import /src/document { Document, Node, Voice }
import /src/interval { Interval }
import /src/losses { Losses }
import /src/seconds { Seconds, milliseconds }
import /src/time_text
import /src/words { Word }
import /src/xml { Attribute, Name }

pub type Scheme =
  | texts_only      // In standard TTML, a container's begin would shift all that it holds.
  | containers_too  // In Apple's dialect it doesn't.
  | no_times        // The source has none, and none are made up.

pub fn Scheme.new(source: Document) -> Scheme {
  if not needs_times(source.body) { return :no_times }
  if source.is_apple_dialect() { :containers_too } else { :texts_only }
}

// A sequence can leave a text never active, and the export needs times to say so.
fn needs_times(node: Node) -> Bool {
  node.timing.has_times()
    or node.timing.is_sequence()
    or node.children.any(child => needs_times(child))
}

// Returns the attributes for this interval. What's never active both begins and ends at `anchor`.
pub fn Scheme.times(
  self,
  interval: Interval?,
  anchor: Seconds,
  position: Position,
  edit lost: Losses,
) -> List<Attribute> {
  if self is :no_times { return [] }

  active = interval else return [time("begin", anchor), time("end", anchor)]
  lost.add_rounding(active, milliseconds, position)
  end = active.end else return [time("begin", active.begin)]
  if end.rounded(milliseconds) == active.begin.rounded(milliseconds) {
    lost.add("a duration so short that it rounds to nothing", position)
  }

  [time("begin", active.begin), time("end", end)]
}

fn time(local: Str, moment: Seconds) -> Attribute {
  Attribute { name: Name { local }, value: time_text.for_ttml(moment) }
}

// With no times, a span of marks could read back as a styling span, and its marks as loose. Returns
// an attribute that prevents that, if this node needs one.
pub fn Scheme.stand_in_for_times(self, node: Node) -> Attribute? {
  if self is not :no_times or not would_start_styling(node) { return none }
  Attribute { name: Name { local: "timeContainer" }, value: "par" }
}

// Whether it shows something, and would be a styling span but for its timeContainer.
fn would_start_styling(node: Node) -> Bool {
  node.kind is :container(:span)
    and node.timing.order is not none
    and not (node.holds_singing or node.has_label() or node.is_just_spacing())
}

// Whether a line's loose marks would keep their voices in spans of their own. With no times, such a
// span may only style, so that its mark reads back as loose, perhaps in a wider element.
pub fn Scheme.keeps_voices_of_marks(self, words: [Word]) -> Bool {
  self is not :no_times or not has_mark_beside_other_voice(words)
}

// Whether a word that has a loose mark touches another word, or follows another voice's singing.
fn has_mark_beside_other_voice(words: [Word]) -> Bool {
  var last_sung: Voice? = none
  for at, word in words {
    if word.is_sung() { last_sung = word.voice }
    if word.loose_marks().is_empty() { continue }

    touches_another = words[at..].first_items(2).any(each => not each.syllables[0].follows_space)
    if touches_another or (last_sung is some(voice) and voice != word.voice) { return true }
  }

  false
}
