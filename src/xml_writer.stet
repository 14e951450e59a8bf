// Writes XML. The root's namespace is the default one, and the root declares all the others.
import ./xml { Element, Name }

// `prefixes` has the prefix that's been chosen for each namespace.
type Writer { default_namespace: Text, prefixes: Map<Text, Text>, taken: Set<Text>, output: Text }

pub fn write(root: Element) -> Text {
  var writer = Writer {
    default_namespace: root.tag.name.namespace,
    prefixes: Map(),
    taken: Set(),
    output: "",
  }

  writer.after_name(root)
  var declarations = " xmlns=\"{escape_attribute(writer.default_namespace)}\""
  for uri, prefix in writer.prefixes {
    declarations.add(" xmlns:{prefix}=\"{escape_attribute(uri)}\"")
  }

  prolog = `<?xml version="1.0" encoding="UTF-8"?>`
  "{prolog}\n<{root.tag.name.local}{declarations}{writer.output}\n"
}

// Writes all of an element that follows the name in its opening tag.
fn Writer.after_name(edit self, element: Element) {
  for attribute in element.tag.attributes {
    name = @attribute_name(attribute.name)
    @output.add(" {name}=\"{escape_attribute(attribute.value)}\"")
  }

  if element.children.is_empty() { return @output.add("/>") }
  @output.add(">")
  for content in element.children {
    match content {
      :text(text) => @output.add(escape_text(text))
      :element(child) => {
        name = @element_name(child.tag.name)
        @output.add("<{name}")
        @after_name(child)
      }
    }
  }

  name = @element_name(element.tag.name)
  @output.add("</{name}>")
}

fn Writer.element_name(edit self, name: Name) -> Text {
  if name.namespace == @default_namespace { name.local } else { "{@prefix_for(name)}:{name.local}" }
}

fn Writer.attribute_name(edit self, name: Name) -> Text {
  if name.namespace.is_empty() { name.local } else { "{@prefix_for(name)}:{name.local}" }
}

// Keeps the source's prefix, unless it had none or used that one for another namespace too.
fn Writer.prefix_for(edit self, name: Name) -> Text {
  if name.namespace == xml.namespace { return "xml" }
  if @prefixes.get(name.namespace) is some(chosen) { return chosen }

  var prefix = name.prefix, number = @taken.size
  while prefix.is_empty() or @taken.has(prefix) {
    number += 1
    prefix = "ns{number}"
  }

  @taken.add(prefix)
  @prefixes[name.namespace] = prefix
  prefix
}

fn escape_text(text: Str) -> Text {
  text.replace("&", "&amp;").replace("<", "&lt;").replace(">", "&gt;").replace("\r", "&#13;")
}

fn escape_attribute(value: Str) -> Text {
  escape_text(value).replace("\"", "&quot;").replace("\n", "&#10;").replace("\t", "&#9;")
}
