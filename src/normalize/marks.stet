// Writes a line's marks, so that each reads back in the same word and changes nothing about it.
import scan { Position }
import unicode
import /src/document { Node, background_role }
import /src/interval { hull }
import /src/losses { Losses }
import /src/lyrics { Line }
import /src/seconds { Seconds }
import /src/syllables { Syllable }
import /src/timing { Timed }
import /src/words { Word }
import /src/xml { Content }
import /src/xml_reader
import ./markup { agent, element, label }
import ./scheme { Scheme }

pub type MarkWriter {
  scheme: Scheme,

  // The current line's loose marks that have yet to get their spans, with the next one last. It's
  // none if they stay loose.
  pending: List<Syllable>? = none,

  // Where the current line has untimed marks that would change their words if they were timed.
  uncounted: Set<Position> = Set(),
}

pub fn MarkWriter.new(scheme: Scheme) -> MarkWriter { MarkWriter { scheme } }

// Other players would show a loose mark for the whole song, so each gets a span if that's safe. A
// line that's a leaf needs none, since its own times do for its marks.
pub fn MarkWriter.begin_line(
  edit self,
  line: Line,
  node: Node,
  is_leaf: Bool,
  depth: Int,
  edit lost: Losses,
) {
  @uncounted = Set.of(line.uncounted_time_places())
  @pending = none
  loose = line.words.flat_map(word => word.loose_marks())
  if is_leaf or loose.is_empty() { return }

  if has_mark_too_deep(node, depth) or not line.words.all(allows_timed_marks) {
    lost.add("the times of loose punctuation", line.position)
  } else if @scheme.keeps_voices_of_marks(line.words) {
    @pending = loose.reversed()
  }
}

pub fn MarkWriter.leaves_marks_loose(self) -> Bool { @pending is none }

// Whether a span around one of the loose marks in this node would be too deep to read back.
fn has_mark_too_deep(node: Node, depth: Int) -> Bool {
  if node.kind is :loose_punctuation(_) { return depth >= xml_reader.max_levels }
  node.children.any(child => has_mark_too_deep(child, depth + 1))
}

// A mark in a span of its own reads back as a timed one, which counts toward its word's singers and
// times. If the word has no letter, one that's never active is a mistake too.
fn allows_timed_marks(word: Word) -> Bool {
  if word.syllables.any(syllable => syllable.voice != word.syllables[0].voice) { return false }
  if word.is_sung() {
    // With no end, a mark still isn't timed.
    return word.loose_marks()
      .all(mark => mark.active?.end is none or hull(word.active, mark.active) == word.active)
  }

  word.loose_marks().all(mark => mark.active is not none and mark.active == word.active)
}

// Writes a text that isn't loose. An untimed mark gets a bare span, so that the end that's written
// around it doesn't make it timed.
pub fn MarkWriter.text(self, text: Str, timed: Timed) -> Content {
  node = timed.node
  would_become_timed =
    not node.holds_singing and timed.active?.end is not none and @uncounted.has(node.position)
  if would_become_timed { element("span", [], [:text(text)], node.position) } else { :text(text) }
}

// Unless they stay loose, puts each mark in a span with its syllable's times and labels.
pub fn MarkWriter.loose_punctuation(
  edit self,
  text: Str,
  node: Node,
  anchor: Seconds,
  edit lost: Losses,
) -> List<Content> {
  if @leaves_marks_loose() { return [:text(text)] }

  var pieces = List<Content>(), rest = text
  loop {
    (spaces, after) = unicode.split_prefix_where(rest, char => char.is_space())
    if not spaces.is_empty() { pieces.push(:text(spaces)) }
    if after.is_empty() { return pieces }

    mark = @pending?.pop() else panic("a line's words have all of its loose marks")
    var attributes = @scheme.times(mark.active, anchor, node.position, edit lost)
    if mark.voice.singers != node.voice.singers { attributes.push(agent(mark.voice.singers)) }
    if mark.voice.layer != node.voice.layer { attributes.push(label("role", background_role)) }
    pieces.push(element("span", attributes, [:text(mark.text)], node.position))
    rest = after[mark.text.size..]
  }
}
