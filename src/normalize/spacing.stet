// Lays out the export's spaces, so that it's easy to read and its words end where they did.
import scan { Position }
import /src/document { Level, Node }
import /src/xml { Content }
import ./markup { element }

// Lays out what's written for a container that's at this depth.
pub fn lay_out(take content: List<Content>, node: Node, level: Level, depth: Int) -> List<Content> {
  if not level.holds_text { return indented(content, depth) }
  if node.keeps_spaces { content } else { without_spare_spaces(content, level) }
}

// Puts each child of an element that's at this depth on a line of its own.
pub fn indented(take children: List<Content>, depth: Int) -> List<Content> {
  var laid_out = List<Content>()
  for child in take children {
    laid_out.push(:text("\n" + "  ".repeat(depth + 1)))
    laid_out.push(child)
  }

  if not laid_out.is_empty() { laid_out.push(:text("\n" + "  ".repeat(depth))) }
  laid_out
}

// Removes a space that follows another, or that's at either end of a line.
fn without_spare_spaces(take children: List<Content>, level: Level) -> List<Content> {
  var kept = List<Content>(), follows_space = level is :line
  for child in take children {
    is_space = child is :text(" ")
    if not (is_space and follows_space) { kept.push(child) }
    follows_space = is_space
  }

  if level is :line and follows_space { _ = kept.pop() }
  kept
}

// Whether a ruby container's own indentation is written. If it has text, and what's between the two
// is dropped, they would join, and the indentation would read back as a space.
pub fn keeps_layout(ruby: Node) -> Bool {
  not ruby.children.any(child => child.kind is :text(_) | :loose_punctuation(_))
}

// Directly in a ruby container, a space would read back as layout.
pub fn with_spaces_in_spans(take children: List<Content>, position: Position) -> List<Content> {
  for edit child in children {
    if child is :text(text) and document.is_indentation(text) {
      child = element("span", [], [:text(text)], position)
    }
  }

  children
}
