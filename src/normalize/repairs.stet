// Mends the finished tree where it wouldn't read back as it's meant.
import /src/document { tt }
import /src/losses { Losses }
import /src/xml { Element }
import /src/xml_reader

pub fn apply(edit root: Element, edit lost: Losses) {
  keep_within(xml_reader.max_levels, edit root, edit lost)
  if not root.tag.had_no_namespace { restore_namespaces(edit root, is_in_metadata: false) }
}

// A span that was added may be a level too deep to read back. Then its parent takes its content and
// its times, or if it's around a break, it gives way to the break.
fn keep_within(levels: Int, edit outer: Element, edit lost: Losses) {
  if levels > 1 {
    for edit child in outer.children {
      if edit child is :element(inner) { keep_within(levels - 1, edit inner, edit lost) }
    }
  } else if outer.children is [:element(inner)] {
    lost.add("the times of a span that's nested too deeply", outer.tag.position)
    kept = outer.tag.attributes.filter(attribute => not document.is_timing(attribute.name))
    outer = copy inner
    outer.tag.attributes.append(kept)
  }
}

// An element with no namespace is read as TTML's, but inside <metadata> it's the author's own.
fn restore_namespaces(edit outer: Element, is_in_metadata: Bool) {
  holds_metadata = is_in_metadata or outer.tag.name.matches(tt, "metadata")
  if is_in_metadata and outer.tag.had_no_namespace { outer.tag.name.namespace = "" }
  for edit child in outer.children {
    if edit child is :element(inner) { restore_namespaces(edit inner, holds_metadata) }
  }
}
