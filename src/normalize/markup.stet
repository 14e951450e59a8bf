// Builds TTML's elements and labels.
import scan { Position }
import /src/document { tt, ttm }
import /src/xml { Attribute, Content, Element, Name, Tag }

pub fn element(
  local: Str,
  take attributes: List<Attribute>,
  take children: List<Content>,
  position: Position,
) -> Content {
  :element(Element {
    tag: Tag { name: Name { namespace: tt, local }, attributes, position },
    children,
  })
}

pub fn agent(singers: [Text]) -> Attribute { label("agent", singers.join(" ")) }

pub fn label(local: Str, value: Str) -> Attribute {
  Attribute { name: Name { namespace: ttm, prefix: "ttm", local }, value }
}
