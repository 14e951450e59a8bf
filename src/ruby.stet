// Finds ruby readings and containers, whether tts:ruby is on an element or on one of its styles.
import ./document { tt, tts }
import ./xml { Element, Tag }

data Ruby { is_reading: Bool, is_container: Bool }

// The tts:ruby that each style sets, by its id.
pub type Styles { ruby: Map<Text, Ruby?> }

type Step = enter(Text) | settle(Text, Tag)

pub fn Styles.new(root: Element) -> Styles {
  declared = declared_styles(root)

  // A style is settled after those that it refers to. Until then it sets nothing, so a loop ends.
  var styles = Styles { ruby: Map() }, steps = declared.keys().map(id => Step.enter(id))
  while steps.pop() is some(step) {
    match step {
      :enter(id) => if declared.get(id) is some(tag) and not styles.ruby.has(id) {
        styles.ruby[id] = none
        steps.push(:settle(id, tag))
        for other in references(tag) { steps.push(:enter(other)) }
      }
      :settle(id, tag) => styles.ruby[id] = styles.ruby_of(tag)
    }
  }

  styles
}

fn declared_styles(root: Element) -> Map<Text, Tag> {
  var declared = Map<Text, Tag>()
  for head in root.named(tt, "head") {
    for styling in head.named(tt, "styling") {
      for style in styling.named(tt, "style") {
        if style.tag.get(xml.namespace, "id") is some(id) { declared[id] = style.tag }
      }
    }
  }

  declared
}

fn references(tag: Tag) -> List<Str> { (tag.get("", "style") else "").words().list() }

// An element's own attribute wins, and then the last of its styles that has one.
fn Styles.ruby_of(self, tag: Tag) -> Ruby? {
  if tag.get(tts, "ruby") is some(own) {
    return Ruby {
      is_reading: own is "text" | "textContainer" | "delimiter",
      is_container: own is "container" | "baseContainer" | "textContainer",
    }
  }

  references(tag).filter_map(id => try @ruby.get(id)).last()
}

pub fn Styles.is_reading(self, tag: Tag) -> Bool { @ruby_of(tag)?.is_reading else false }

pub fn Styles.is_container(self, tag: Tag) -> Bool { @ruby_of(tag)?.is_container else false }
