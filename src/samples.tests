// The songs that tests generate, and how they're written as TTML.
import ./helpers { ttml }

pub type Offset = Int where 0 <= it <= 3
pub type Length = Int where 0 <= it <= 12
pub type Singer = ann | ben

pub data Group {
  begin: Offset?,
  end: Length?,
  dur: Length?,
  is_sequence: Bool,
  singer: Singer?,
  is_background: Bool,
}

// A syllable is a span with one letter in it, and a note is one with a ♪. `letter` and `comma` have
// no span.
pub type Item = letter | comma | space | syllable(Group) | note(Group) | span(Group, List<Item>)
pub data Paragraph { group: Group, items: List<Item> }
pub data Verse { group: Group, paragraphs: List<Paragraph> }

fn Group.around(self, name: Str, content: Str) -> Text {
  var tag = "<{name}"
  if @begin is some(ticks) { tag.add(" begin='{ticks}t'") }
  if @end is some(ticks) { tag.add(" end='{ticks}t'") }
  if @dur is some(ticks) { tag.add(" dur='{ticks}t'") }
  if @is_sequence { tag.add(" timeContainer='seq'") }
  if @singer is some(singer) { tag.add(" ttm:agent='{singer.name}'") }
  if @is_background { tag.add(" ttm:role='x-bg'") }
  "{tag}>{content}</{name}>"
}

pub fn has_letter(items: [Item]) -> Bool {
  items.any(
    item => item is :letter | :syllable(_) or (item is :span(_, inner) and has_letter(inner))
  )
}

// The empty spans take no time. They stop letters from merging, and a span from being plain text.
fn markup(items: [Item], loose_comma: Str) -> Text {
  items
    .map(item => match item {
      :letter => "x<span/>"
      :comma => "{if has_letter(items) { loose_comma } else { "," }}<span/>"
      :space => " "
      :syllable(group) => group.around("span", "x")
      :note(group) => group.around("span", "♪")
      :span(group, inner) => group.around("span", markup(inner, loose_comma))
    })
    .join("")
}

pub fn Verse.source(self, root_attributes: Str, loose_comma: Str = ",") -> Text {
  lines =
    @paragraphs.map(paragraph => paragraph.group.around("p", markup(paragraph.items, loose_comma)))
  ttml("<body>{@group.around("div", lines.join("\n"))}</body>", root_attributes)
}
