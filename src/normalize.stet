// Writes normalized TTML, in which every time is absolute and every line names its singers.
//
// In standard TTML a container's begin shifts all that it holds, so only the element that's
// directly around a text gets times. In Apple's dialect it doesn't, and containers keep theirs.
import scan { Position }
import ./document { Level, Node, tt, ttm }
import ./losses { Losses }
import ./seconds { Seconds, milliseconds }
import ./song { Song }
import ./time_text
import ./timing { Timed }
import ./xml { Attribute, Content, Element, Name, Tag }
import ./xml_writer

pub data Normalized { text: Text, lost: Losses }

type Builder { times_containers: Bool, lost: Losses }

pub fn write(song: Song) -> Normalized {
  var builder = Builder { times_containers: song.document.is_apple_dialect(), lost: Losses() }
  var sections = song.document.preamble.map(section => Content.element(section))
  sections.append(builder.container(song.body, :body, Seconds.whole(0), depth: 1))
  root = Element { tag: song.document.root, children: indented(sections, depth: 0) }
  Normalized { text: xml_writer.write(root), lost: builder.lost }
}

// What's never active keeps its text, and both begins and ends at `anchor`, which is the edge of
// the nearest container that is active.
fn Builder.container(
  edit self,
  timed: Timed,
  level: Level,
  anchor: Seconds,
  depth: Int,
) -> List<Content> {
  node = timed.node
  own_anchor = timed.active?.end else timed.active?.begin else anchor
  is_leaf = is_timed_as_one(timed)
  var children = List<Content>()
  for child in timed.children {
    children.append(@child(child, timed, is_leaf, own_anchor, depth + 1))
  }

  var attributes = @kept_attributes(node, level)

  // Outside its own element, loose punctuation could belong to another syllable.
  has_loose_marks = node.children.any(child => child.kind is :loose_punctuation(_))
  is_needless = level is :span and attributes.is_empty() and not is_leaf and not has_loose_marks
  if is_leaf or (@times_containers and not is_needless) {
    attributes = @times(timed, anchor) + attributes
  } else {
    @lost.add_container_times(timed)
  }

  if is_needless { return children }
  if not level.holds_text {
    children = indented(children, depth)
  } else if not node.keeps_spaces {
    children = without_spare_spaces(children, level)
  }

  [element(level.element, attributes, children, node.position)]
}

// Whether this container has text, and its own times do for everything in it.
fn is_timed_as_one(timed: Timed) -> Bool {
  timed.children.any(child => child.node.kind is :text(_) | :line_break)
    and timed.children.all(child => match child.node.kind {
      :container(_) => false
      :text(_) => child.active == timed.active
      // In a span, a mark may be part of a word that's outside it.
      :loose_punctuation(_) => timed.node.kind is :container(:line)
      :space(_) | :line_break | :other(_) => true
    })
}

fn Builder.child(
  edit self,
  timed: Timed,
  parent: Timed,
  is_in_leaf: Bool,
  anchor: Seconds,
  depth: Int,
) -> List<Content> {
  node = timed.node
  match node.kind {
    :container(level) => @container(timed, level, anchor, depth)
    :space(text) | :loose_punctuation(text) => [:text(text)]
    :text(text) => [if is_in_leaf { :text(text) } else { @timed_span(:text(text), timed, anchor) }]
    :line_break => {
      // An untimed break would leave a blank line on the screen for the whole song.
      bare = element("br", node.attributes, [], node.position)
      [if is_in_leaf { bare } else { @timed_span(bare, parent, anchor) }]
    }
    :other(other) if other.tag.name.matches(tt, "set") or other.tag.name.matches(tt, "animate") => {
      @lost.add("animations", node.position)
      []
    }
    :other(other) => [:element(other)]
  }
}

fn Builder.timed_span(edit self, content: Content, timed: Timed, anchor: Seconds) -> Content {
  element("span", @times(timed, anchor), [content], timed.node.position)
}

fn Builder.times(edit self, timed: Timed, anchor: Seconds) -> List<Attribute> {
  active = timed.active else return [time("begin", anchor), time("end", anchor)]
  @lost.add_rounding(active, milliseconds, timed.node.position)
  end = active.end else return [time("begin", active.begin)]
  if end.rounded(milliseconds) == active.begin.rounded(milliseconds) {
    @lost.add("a duration so short that it rounds to nothing", timed.node.position)
  }

  [time("begin", active.begin), time("end", end)]
}

fn Builder.kept_attributes(edit self, node: Node, level: Level) -> List<Attribute> {
  var kept = List<Attribute>()
  if level is :line and not node.voice.singers.is_empty() {
    name = Name { namespace: ttm, prefix: "ttm", local: "agent" }
    kept.push(Attribute { name, value: node.voice.singers.join(" ") })
  }

  for attribute in node.attributes {
    if attribute.name.matches("", "animate") {
      @lost.add("animations", node.position)
    } else if not (level is :line and attribute.name.matches(ttm, "agent")) {
      kept.push(attribute)
    }
  }

  kept
}

fn time(local: Str, moment: Seconds) -> Attribute {
  Attribute { name: Name { local }, value: time_text.for_ttml(moment) }
}

fn element(
  local: Str,
  take attributes: List<Attribute>,
  take children: List<Content>,
  position: Position,
) -> Content {
  :element(Element {
    tag: Tag { name: Name { namespace: tt, local }, attributes, position },
    children,
  })
}

// Puts each child of an element that's at this depth on a line of its own.
fn indented(take children: List<Content>, depth: Int) -> List<Content> {
  var laid_out = List<Content>()
  for child in take children {
    laid_out.push(:text("\n" + "  ".repeat(depth + 1)))
    laid_out.push(child)
  }

  if not laid_out.is_empty() { laid_out.push(:text("\n" + "  ".repeat(depth))) }
  laid_out
}

// Removes a space that follows another, or that's at either end of a line.
fn without_spare_spaces(take children: List<Content>, level: Level) -> List<Content> {
  var kept = List<Content>(), follows_space = level is :line
  for child in take children {
    is_space = child is :text(" ")
    if not (is_space and follows_space) { kept.push(child) }
    follows_space = is_space
  }

  if level is :line and follows_space { _ = kept.pop() }
  kept
}
