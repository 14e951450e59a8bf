// The title and the singers' names, from a document's head.
import unicode
import ./document { Document, tt, ttm }
import ./xml { Element }

// Returns what the head holds, with its <metadata> wrappers removed.
pub fn items(source: Document) -> List<read Element> { source.preamble.flat_map(unwrap) }

pub fn is_wrapper(element: Element) -> Bool {
  element.tag.name.matches(tt, "head") or element.tag.name.matches(tt, "metadata")
}

fn unwrap(element: Element) -> List<read Element> {
  if not is_wrapper(element) { return [element] }
  element.elements().flat_map(child => unwrap(child))
}

pub fn title(source: Document) -> Text? { first_text(items(source), "title") }

// Returns a label for each of these ids. It's the singer's name, with the id if another has the
// same name, or just the id if there's no name.
pub fn labels(source: Document, ids: Set<Text>) -> Map<Text, Text> {
  var names = Map.of(ids.keys(), id => (id, id))
  for item in items(source) {
    if item.tag.name.matches(ttm, "agent")
        and item.tag.get(xml.namespace, "id") is some(id)
        and ids.has(id)
        and first_text(item.elements(), "name") is some(name) {
      names[id] = name
    }
  }

  var counts = Map<Text, Int>()
  for _, name in names { counts.increment(name) }
  Map.of_pairs(names.map((id, name) => (id, if counts[name] > 1 { "{name} ({id})" } else { name })))
}

// Returns the text of the first ttm element with this name, on one line, unless it's blank.
fn first_text(elements: [read Element], local: Str) -> Text? {
  element = try elements.first_where(each => each.tag.name.matches(ttm, local))
  text = unicode.words(element.own_text()).join(" ")
  if text.is_empty() { none } else { text }
}
