// An XML document as a tree, with its namespaces resolved.
import scan { Position }

pub const namespace = "http://www.w3.org/XML/1998/namespace"

// The prefix is only how the file spelled the namespace, so compare names with `matches`.
pub data Name { namespace: Text = "", prefix: Text = "", local: Text }

// If the value begins with a declared prefix and a colon, `value_namespace` is what that stands
// for.
pub data Attribute { name: Name, value: Text, value_namespace: Text = "" }

pub data Tag {
  name: Name,
  attributes: List<Attribute> = [],
  position: Position,
  had_no_namespace: Bool = false,  // The reader has given its name the default one.
}

pub data Element { tag: Tag, children: List<Content> = [] }
pub type Content = element(Element) | text(Text)

// `remarks` says where the comments and processing instructions were. They aren't in the tree.
pub data File { root: Element, remarks: List<Position> }

// Why a file can't be read, and where.
pub data Invalid { position: Position, message: Text }

pub Name is Shown {
  fn text(self) -> Text {
    if @prefix.is_empty() { @local } else { "{@prefix}:{@local}" }
  }
}

pub fn place(position: Position) -> Text { "{position.line}:{position.column}" }

pub fn Name.matches(self, uri: Str, local: Str) -> Bool { @local == local and @namespace == uri }

pub fn Tag.get(self, uri: Str, local: Str) -> Str? {
  from self

  (try @attributes.first_where(attribute => attribute.name.matches(uri, local))).value
}

pub fn Tag.invalid(self, message: Str) -> Invalid { Invalid { position: @position, message } }

pub fn Element.elements(self) -> List<read Element> {
  var found = List<read Element>()
  for child in @children {
    if child is :element(element) { found.push(element) }
  }

  found
}

pub fn Element.named(self, uri: Str, local: Str) -> List<read Element> {
  from self

  @elements().filter(child => child.tag.name.matches(uri, local))
}

pub fn Element.own_text(self) -> Text {
  var joined = ""
  for child in @children {
    if child is :text(text) { joined.add(text) }
  }

  joined
}
