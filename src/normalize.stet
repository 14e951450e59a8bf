// Writes normalized TTML, in which every time is absolute and every line names its singers.
import ./document { Level, Node, tt, ttm }
import ./interval
import ./losses { Losses }
import ./lyrics { Line }
import ./normalize/marks { MarkWriter }
import ./normalize/markup { agent, element }
import ./normalize/repairs
import ./normalize/scheme { Scheme }
import ./normalize/spacing
import ./seconds { Seconds }
import ./song { Song }
import ./syllables
import ./time_text
import ./timing { Timed }
import ./words
import ./xml { Attribute, Content, Element }
import ./xml_writer

pub data Normalized { text: Text, lost: Losses }

type Builder {
  scheme: Scheme,
  marks: MarkWriter,
  lost: Losses,
  lines: [Line],  // These haven't been begun yet.
}

pub fn write(song: Song) -> Normalized {
  scheme = Scheme(song.document)
  var builder = Builder { scheme, marks: MarkWriter(scheme), lost: Losses(), lines: song.lines }

  var sections = song.document.preamble.map(section => Content.element(section))
  sections.append(builder.container(song.body, song.body, :body, Seconds.whole(0), depth: 1))
  builder.lost.add_remarks(song.document.remarks)
  var root = Element { tag: song.document.root, children: spacing.indented(sections, depth: 0) }
  repairs.apply(edit root, edit builder.lost)
  written = xml_writer.write(root)
  for (prefix, position) in written.lost_prefixes {
    builder.lost.add("the namespace prefix {prefix}", position)
  }

  Normalized { text: written.text, lost: builder.lost }
}

// What's never active keeps its text, and both begins and ends at `anchor`, which is the edge of
// the nearest container that is active.
fn Builder.container(
  edit self,
  timed: Timed,
  parent: Timed,
  level: Level,
  anchor: Seconds,
  depth: Int,
) -> List<Content> {
  node = timed.node

  // Such a span isn't active when its marks are, and with times they wouldn't be loose.
  styles_marks = node.is_styling_span() and has_own_marks(node)
  shown = if styles_marks or node.is_just_spacing() { parent } else { timed }
  own_anchor = timed.active?.end else timed.active?.begin else anchor
  is_leaf = is_timed_as_one(timed)
  if level is :line { @begin_line(node, is_leaf, depth) }
  children = @content(timed, shown, is_leaf, own_anchor, depth + 1)
  var attributes = @kept_attributes(node, level)
  if @scheme.stand_in_for_times(node) is some(stand_in) { attributes.push(stand_in) }

  // Outside its own element, loose punctuation could belong to another syllable.
  has_loose_marks = @marks.leaves_marks_loose() and has_own_marks(node)
  has_metadata = node.children.any(child => child.kind is :other(other) and not is_animation(other))
  is_needless =
    level is :span and attributes.is_empty() and not (is_leaf or has_loose_marks or has_metadata)
  if is_leaf or (@scheme is :containers_too and not (is_needless or styles_marks)) {
    attributes = @scheme.times(shown.active, anchor, shown.node.position, edit @lost) + attributes
    if gains_an_end(timed) { @lost.add_container_times(timed) }
  } else {
    @lost.add_container_times(timed)
  }

  if is_needless { return children }
  [element(level.element, attributes, spacing.lay_out(children, node, level, depth), node.position)]
}

fn Builder.content(
  edit self,
  timed: Timed,
  shown: Timed,
  is_leaf: Bool,
  anchor: Seconds,
  depth: Int,
) -> List<Content> {
  node = timed.node
  if not node.is_ruby_container {
    return timed.children.flat_map(child => @child(child, shown, is_leaf, anchor, depth))
  }

  keeps_layout = spacing.keeps_layout(node)
  var content = List<Content>()
  for child in timed.children {
    written = @child(child, shown, is_leaf, anchor, depth)
    if child.node.kind is not :layout(_) {
      content.append(spacing.with_spaces_in_spans(written, node.position))
    } else if keeps_layout {
      content.append(written)
    }
  }

  content
}

// Whether loose punctuation is in this element, with at most spans that only style around it.
fn has_own_marks(node: Node) -> Bool {
  node.children.any(
    child => child.kind is :loose_punctuation(_)
      or (child.is_styling_span() and has_own_marks(child))
  )
}

// TTML can't say that a container never ends, so it reads back as ending with its last text.
// If it holds singing, an endless translation won't keep it open.
fn gains_an_end(timed: Timed) -> Bool {
  is_endless(timed) and not has_endless_text(timed, skips_unsung: timed.node.holds_singing)
}

fn is_endless(timed: Timed) -> Bool { timed.active is some(active) and active.end is none }

fn has_endless_text(timed: Timed, skips_unsung: Bool) -> Bool {
  if skips_unsung and timed.node.voice.layer is :unsung { return false }
  is_endless(timed)
    and (timed.node.kind is :text(_)
      or timed.children.any(child => has_endless_text(child, skips_unsung)))
}

// Whether this container has text, and its own times do for everything in it.
fn is_timed_as_one(timed: Timed) -> Bool {
  has_several_texts =
    timed.children.count(child => child.node.kind is :text(_) | :loose_punctuation(_)) > 1
  timed.children.any(child => child.node.kind is :text(_) | :line_break)
    and timed.children.all(child => match child.node.kind {
      :container(_) => false
      :text(_) => child.active == timed.active
      // In a span, a mark may be part of a word that's outside it.
      :loose_punctuation(_) => timed.node.kind is :container(:line)
      // Dropping it would join two texts, and a mark that's joined to a letter isn't loose.
      :other(other) => not (has_several_texts and is_animation(other))
      :space(_) | :layout(_) | :line_break => true
    })
}

fn is_animation(other: Element) -> Bool {
  other.tag.name.matches(tt, "set") or other.tag.name.matches(tt, "animate")
}

fn Builder.begin_line(edit self, node: Node, is_leaf: Bool, depth: Int) {
  @marks.begin_line(@lines[0], node, is_leaf, depth, edit @lost)
  @lines = @lines[1..]
}

fn Builder.child(
  edit self,
  timed: Timed,
  parent: Timed,
  is_in_leaf: Bool,
  anchor: Seconds,
  depth: Int,
) -> List<Content> {
  node = timed.node
  match node.kind {
    :container(level) => @container(timed, parent, level, anchor, depth)
    :space(text) | :layout(text) => [:text(text)]
    :loose_punctuation(text) => @marks.loose_punctuation(text, node, anchor, edit @lost)
    :text(text) => {
      content = @marks.text(text, timed)
      [if is_in_leaf { content } else { @timed_span(content, timed, anchor) }]
    }
    :line_break => {
      // An untimed break would leave a blank line on the screen for the whole song.
      bare = element("br", node.attributes, [], node.position)
      [if is_in_leaf { bare } else { @timed_span(bare, parent, anchor) }]
    }
    :other(other) if is_animation(other) => {
      @lost.add("animations", node.position)
      []
    }
    :other(other) => [:element(other)]
  }
}

fn Builder.timed_span(edit self, content: Content, timed: Timed, anchor: Seconds) -> Content {
  element(
    "span",
    @scheme.times(timed.active, anchor, timed.node.position, edit @lost),
    [content],
    timed.node.position,
  )
}

fn Builder.kept_attributes(edit self, node: Node, level: Level) -> List<Attribute> {
  var kept = List<Attribute>()
  if level is :line and not node.voice.singers.is_empty() { kept.push(line_agent(node)) }

  for attribute in node.attributes {
    if attribute.name.matches("", "animate") {
      @lost.add("animations", node.position)
    } else if not (level is :line and attribute.name.matches(ttm, "agent")) {
      kept.push(attribute)
    }
  }

  kept
}

fn line_agent(line: Node) -> Attribute {
  written = agent(line.voice.singers)
  own = line.attributes.first_where(
    each => each.name.matches(ttm, "agent") and each.value == written.value
  )
  Attribute { ..written, value_namespace: own?.value_namespace else "" }
}
