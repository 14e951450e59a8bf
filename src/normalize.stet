// Writes normalized TTML, in which every time is absolute and every line names its singers. This
// module walks the song, and those in normalize/ decide how each thing in it is written.
import ./document { Level, Node, ttm }
import ./losses { Losses }
import ./lyrics { Line }
import ./normalize/forms { Form }
import ./normalize/marks { MarkWriter }
import ./normalize/markup { agent, element }
import ./normalize/repairs
import ./normalize/scheme { Scheme }
import ./normalize/spacing
import ./seconds { Seconds }
import ./song { Song }
import ./timing { Timed }
import ./xml { Attribute, Content, Element }
import ./xml_writer

pub data Normalized { text: Text, lost: Losses }

type Builder {
  scheme: Scheme,
  marks: MarkWriter,
  lost: Losses,
  lines: [Line],  // These haven't been begun yet.
}

// What a node needs to know about the container that it's written in.
data Context {
  shown: read Timed,  // Breaks show while this is active. It's the container, or one around it.
  anchor: Seconds,    // What's never active goes here, at the edge of the nearest active container.
  is_leaf: Bool,
  depth: Int,
}

fn Context.inside(self, container: Timed, form: Form) -> Context {
  Context {
    shown: if forms.shows_with_parent(container.node) { @shown } else { container },
    anchor: container.active?.end else container.active?.begin else @anchor,
    is_leaf: form is :leaf,
    depth: @depth + 1,
  }
}

pub fn write(song: Song) -> Normalized {
  scheme = Scheme(song.document)
  var builder = Builder { scheme, marks: MarkWriter(scheme), lost: Losses(), lines: song.lines }

  var sections = song.document.preamble.map(section => Content.element(section))
  in_root = Context { shown: song.body, anchor: Seconds.whole(0), is_leaf: false, depth: 1 }
  sections.append(builder.container(song.body, :body, in_root))
  builder.lost.add_remarks(song.document.remarks)

  var root = Element { tag: song.document.root, children: spacing.indented(sections, depth: 0) }
  repairs.apply(edit root, edit builder.lost)
  written = xml_writer.write(root)
  for (prefix, position) in written.lost_prefixes {
    builder.lost.add("the namespace prefix {prefix}", position)
  }

  Normalized { text: written.text, lost: builder.lost }
}

fn Builder.container(edit self, timed: Timed, level: Level, outer: Context) -> List<Content> {
  node = timed.node
  var attributes = kept_attributes(node, level)
  if @scheme.stand_in_for_times(node) is some(stand_in) { attributes.push(stand_in) }
  form = forms.choose(
    timed,
    @scheme,
    has_attributes: not attributes.is_empty(),
    marks_stay_loose: @marks.leaves_marks_loose(),
  )

  if level is :line { @begin_line(node, form, outer.depth) }
  inner = outer.inside(timed, form)
  content = @content(timed, inner)

  // The list of losses is in the order of recording, so a container's follow its content's.
  if node.attributes.any(names_animation) { @lost.add("animations", node.position) }
  if form.has_times { attributes = @times(inner.shown, outer.anchor) + attributes }
  if not form.has_times or forms.gains_an_end(timed) { @lost.add_container_times(timed) }

  if form is :unwrapped { return content }
  laid_out = spacing.lay_out(content, node, level, outer.depth)
  [element(level.element, attributes, laid_out, node.position)]
}

fn Builder.begin_line(edit self, node: Node, form: Form, depth: Int) {
  @marks.begin_line(@lines[0], node, form is :leaf, depth, edit @lost)
  @lines = @lines[1..]
}

fn Builder.content(edit self, timed: Timed, context: Context) -> List<Content> {
  if timed.node.is_ruby_container { return @ruby_content(timed, context) }
  timed.children.flat_map(child => @child(child, context))
}

fn Builder.ruby_content(edit self, ruby: Timed, context: Context) -> List<Content> {
  keeps_layout = spacing.keeps_layout(ruby.node)
  var content = List<Content>()
  for child in ruby.children {
    written = @child(child, context)
    if child.node.kind is not :layout(_) {
      content.append(spacing.with_spaces_in_spans(written, ruby.node.position))
    } else if keeps_layout {
      content.append(written)
    }
  }

  content
}

fn Builder.child(edit self, timed: Timed, context: Context) -> List<Content> {
  node = timed.node
  match node.kind {
    :container(level) => @container(timed, level, context)
    :space(text) | :layout(text) => [:text(text)]
    :loose_punctuation(text) => @marks.loose_punctuation(text, node, context.anchor, edit @lost)
    :text(text) => [@with_times_of(timed, @marks.text(text, timed), context)]
    // An untimed break would leave a blank line on the screen for the whole song.
    :line_break => [
      @with_times_of(context.shown, element("br", node.attributes, [], node.position), context),
    ]
    :other(other) if forms.is_animation(other) => {
      @lost.add("animations", node.position)
      []
    }
    :other(other) => [:element(other)]
  }
}

// Puts the content in a timed span, unless it's in a leaf, which has those times already.
fn Builder.with_times_of(
  edit self,
  timed: Timed,
  take content: Content,
  context: Context,
) -> Content {
  if context.is_leaf { return content }
  element("span", @times(timed, context.anchor), [content], timed.node.position)
}

fn Builder.times(edit self, timed: Timed, anchor: Seconds) -> List<Attribute> {
  @scheme.times(timed.active, anchor, timed.node.position, edit @lost)
}

// A line's singers come first, even if it only inherited them.
fn kept_attributes(node: Node, level: Level) -> List<Attribute> {
  var kept = node.attributes.filter(attribute => not names_animation(attribute))
  if level is :line {
    kept.retain(attribute => not attribute.name.matches(ttm, "agent"))
    if not node.voice.singers.is_empty() { kept.insert(0, line_agent(node)) }
  }

  kept
}

fn names_animation(attribute: Attribute) -> Bool { attribute.name.matches("", "animate") }

fn line_agent(line: Node) -> Attribute {
  written = agent(line.voice.singers)
  own = line.attributes.first_where(
    each => each.name.matches(ttm, "agent") and each.value == written.value
  )
  Attribute { ..written, value_namespace: own?.value_namespace else "" }
}
