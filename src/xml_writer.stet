// Writes XML. The root's namespace is the default one, and the root declares all the others.
import scan { Position }
import ./xml { Attribute, Element, Name }

// `lost_prefixes` are those that begin an attribute's value, and no longer mean what they did.
pub data Written { text: Text, lost_prefixes: List<(Text, Position)> }

type Writer {
  default_namespace: Text,
  prefixes: Map<Text, Text> = Map(),  // The prefix that names use for each namespace.
  declared: Map<Text, Text> = Map(),  // The namespace of each prefix, in order of first use.
  lost_prefixes: List<(Text, Position)> = [],
  output: Text = "",
}

pub fn write(root: Element) -> Written {
  var writer = Writer { default_namespace: root.tag.name.namespace }
  writer.after_name(root, root.tag.name.namespace)
  var declarations = " xmlns=\"{escape_attribute(writer.default_namespace)}\""
  for prefix, uri in writer.declared {
    declarations.add(" xmlns:{prefix}=\"{escape_attribute(uri)}\"")
  }

  prolog = `<?xml version="1.0" encoding="UTF-8"?>`
  text = "{prolog}\n<{root.tag.name.local}{declarations}{writer.output}\n"
  Written { text, lost_prefixes: writer.lost_prefixes }
}

// Writes all of an element that follows the name in its opening tag. `unprefixed` is the namespace
// of a name with no prefix there, which is the root's or none.
fn Writer.after_name(edit self, element: Element, unprefixed: Str) {
  for attribute in element.tag.attributes {
    name = @attribute_name(attribute.name)
    @keep_value_prefix(attribute, element.tag.position)
    @output.add(" {name}=\"{escape_attribute(attribute.value)}\"")
  }

  if element.children.is_empty() { return @output.add("/>") }
  @output.add(">")
  for content in element.children {
    match content {
      :text(text) => @output.add(escape_text(text))
      :element(child) => {
        name = @element_name(child.tag.name)
        @output.add("<{name}")
        inner = if name == child.tag.name.local { child.tag.name.namespace[..] } else { unprefixed }
        if inner != unprefixed { @output.add(" xmlns=\"{escape_attribute(inner)}\"") }
        @after_name(child, inner)
      }
    }
  }

  name = @element_name(element.tag.name)
  @output.add("</{name}>")
}

fn Writer.element_name(edit self, name: Name) -> Text {
  if name.namespace == @default_namespace or name.namespace.is_empty() { return name.local }
  "{@prefix_for(name)}:{name.local}"
}

fn Writer.attribute_name(edit self, name: Name) -> Text {
  if name.namespace.is_empty() { name.local } else { "{@prefix_for(name)}:{name.local}" }
}

// Keeps the source's prefix, unless it had none or used that one for another namespace too.
fn Writer.prefix_for(edit self, name: Name) -> Text {
  if name.namespace == xml.namespace { return "xml" }
  if @prefixes.get(name.namespace) is some(chosen) { return chosen }

  var prefix = name.prefix, number = @declared.size
  while prefix.is_empty() or not @declare(prefix, name.namespace) {
    number += 1
    prefix = "ns{number}"
  }

  @prefixes[name.namespace] = prefix
  prefix
}

// A value is written as it was, so unlike a name it can't be given another prefix.
fn Writer.keep_value_prefix(edit self, attribute: Attribute, position: Position) {
  if attribute.value_namespace.is_empty() { return }

  prefix = attribute.value.cut(':').0
  if prefix == "xml" { return }  // It needs no declaration.
  if not @declare(prefix, attribute.value_namespace) { @lost_prefixes.push((prefix, position)) }
}

// Returns false if the prefix already stands for another namespace.
fn Writer.declare(edit self, prefix: Str, uri: Str) -> Bool {
  @declared.get_or_insert(prefix, uri) == uri
}

fn escape_text(text: Str) -> Text {
  text.replace("&", "&amp;").replace("<", "&lt;").replace(">", "&gt;").replace("\r", "&#13;")
}

fn escape_attribute(value: Str) -> Text {
  escape_text(value).replace("\"", "&quot;").replace("\n", "&#10;").replace("\t", "&#9;")
}
