// Checks that names and values in normalized TTML keep their namespaces.
import scan { Position }
import /src/document { tt }
import /src/helpers
import /src/losses { Losses }
import /src/normalize { normalized }
import /src/xml { Element }
import /src/xml_reader

// The export has a use for ttm, and makes up prefixes such as ns2.
type Prefix = a | b | ttm | ns2

table Space | uri: Str {
  one       | "one"
  two       | "two"
  home      | "http://www.w3.org/ns/ttml"
  labels    | "http://www.w3.org/ns/ttml#metadata"
}

// An element of metadata. Its attribute's value begins with `value`, and its name may use the
// prefix that it declares.
data Note {
  declared: (Prefix, Space)?,
  unprefixed: Unprefixed,
  is_prefixed: Bool,
  value: Prefix,
  children: List<Note>,
}

// The namespace that an element gives to names with no prefix.
type Unprefixed = inherited | nothing | own(Space)

// Each element begins on a new line.
fn Note.markup(self) -> Text {
  var name = "note", attributes = "type='{@value.name}:x'"
  match @unprefixed {
    :inherited => {}
    :nothing => attributes.add(" xmlns=''")
    :own(space) => attributes.add(" xmlns='{space.uri}'")
  }

  if @declared is some((prefix, space)) {
    attributes.add(" xmlns:{prefix.name}='{space.uri}'")
    if @is_prefixed { name = "{prefix.name}:note" }
  }

  "\n<{name} {attributes}>{@children.map(child => child.markup()).join("")}</{name}>"
}

// Returns each value's prefix, and what it means there, in the order of the source.
fn Note.meanings(self, outer: Map<Prefix, Space>) -> List<(Prefix, Space?)> {
  var scope = copy outer
  if @declared is some((prefix, space)) { scope[prefix] = space }
  own: List<(Prefix, Space?)> = [(@value, scope.get(@value))]
  own + @children.flat_map(child => child.meanings(scope))
}

// The notes begin at line 2.
fn annotated(notes: [Note]) -> Text {
  metadata = "<metadata>{notes.map(note => note.markup()).join("")}</metadata>"
  label = "xmlns:m='{Space.labels.uri}' m:agent='v1'"
  content = each("<head>{metadata}</head>", "<body {label}><p end='1s'>a{metadata}</p></body>")
  "<tt xmlns='{Space.home.uri}'>{content}</tt>"
}

test "a value's prefix keeps its meaning, or else is listed" (notes: List<Note>) {
  exported = normalized(annotated(notes))
  root = exported.text.lines()[1]
  var expected = Losses()
  for at, (prefix, meaning) in notes.flat_map(note => note.meanings(Map())) {
    space = meaning else continue
    if root.contains(" xmlns:{prefix.name}=\"{space.uri}\"") { continue }

    // It's only lost if the root gives it another meaning.
    expect root.contains(" xmlns:{prefix.name}=")
    expected.add("the namespace prefix {prefix.name}", Position { line: at + 2, column: 1 })
  }

  expect exported.lost.report() == expected.report()
  for prefix in Prefix.all {
    expect root.count(" xmlns:{prefix.name}=") <= min(exported.text.count("{prefix.name}:"), 1)
  }
}

test "a lyric's attribute keeps its value's prefix, unless the export drops it" {
  (attribute, count) = each(("style", 1), ("ttm:agent", 1), ("animate", 0))
  source = helpers.song("<p xmlns:n='one' {attribute}='n:1'>a</p>")
  expect normalized(source).text.count(`xmlns:n="one"`) == count
}

fn note_namespaces(outer: Element) -> List<Text> {
  own: List<Text> = if outer.tag.name.local == "note" { [outer.tag.name.namespace] } else { [] }
  own + outer.elements().flat_map(inner => note_namespaces(inner))
}

// These are read as any XML tool would, with no namespace put in place of none.
test "every element of metadata keeps its namespace, or its lack of one" (notes: List<Note>) {
  source = annotated(notes)
  expect note_namespaces(xml_reader.parse(normalized(source).text, "").root)
    == note_namespaces(xml_reader.parse(source, "").root)
}

fn exported_head(source: Str) -> Text { normalized(source).text.lines()[2].trim() }

test "an element with no namespace is TTML's outside metadata, or if the root has none" {
  head = "<head xmlns=''><metadata><note>hi</note></metadata><styling/></head>"
  expect exported_head("<tt>{head}</tt>")
    == "<head><metadata><note>hi</note></metadata><styling/></head>"
  expect exported_head(each(helpers.ttml(head), "<t:tt xmlns:t='{tt}'>{head}</t:tt>"))
    == `<head><metadata><note xmlns="">hi</note></metadata><styling/></head>`
}
