// The songs that tests generate, and how they're written as TTML.
import ./helpers { Parsed, ttml }
import ./timing { Times }

pub const max_ticks = 24

pub type Ticks = Int where 0 <= it <= max_ticks

pub const singers: List<Text> = ["ann", "ben"]

pub table Label | ids: Str {
  ann           | "ann"
  ben           | "ben"
  both          | "ann ben"
  both_reversed | "ben ann"
}

// The ways to mark text that nobody sings.
pub table Gloss | attribute: Str | value: Str {
  translation   | "ttm:role"     | "x-translation"
  romanization  | "ttm:role"     | "x-roman"
  ruby          | "tts:ruby"     | "text"
  readings      | "tts:ruby"     | "textContainer"
}

// The ruby containers whose content is sung.
pub table RubyBox | value: Str {
  whole           | "container"
  bases           | "baseContainer"
}

// An element's attributes.
pub data Group {
  begin: Ticks? = none,
  end: Ticks? = none,
  dur: Ticks? = none,
  is_sequence: Bool = false,
  label: Label? = none,
  is_background: Bool = false,
  has_style: Bool = false,
}

pub fn Group.has_times(self) -> Bool { [@begin, @end, @dur].any(time => time is not none) }

// The only letter is x.
pub table Phrase | text: Str {
  letter         | "x"
  comma          | ","
  space          | " "
  note           | "♪"
  two_words      | "x xx"
  word_end       | "x "
  word_start     | " x"
  clause_end     | ", "
  spaced_marks   | " ! ("
  dashed_words   | "x, - x"
}

// A `leaf` is a span that holds just its phrase.
pub type Item =
  | bare(Phrase)
  | leaf(Group, Phrase)
  | span(Group, List<Item>)
  | glossed(Gloss, Group, List<Item>)
  | ruby(RubyBox, Group, List<Item>)
  | line_break
  | animation

pub data Paragraph { group: Group, items: List<Item> }
pub data Verse { group: Group, paragraphs: List<Paragraph> }
pub type Section = line(Paragraph) | verse(Verse)

// The exports round all but the first. The last two make ties, and times that round together.
pub table Tick        | per_second: Int {
  second              | 1
  third               | 3
  quarter_hundredth   | 400
  quarter_millisecond | 4000
}

// `chosen` is what --times says.
pub data Sample {
  tick: Tick,
  is_apple: Bool,
  chosen: Times?,
  group: Group,
  sections: List<Section>,
}

// An element or a text of a sample. Each element begins on a new line of the file, so that `line`
// says which one a message is about. A text has its element's line.
pub data Piece {
  kind: Kind,
  group: Group = Group {},
  gloss: Gloss? = none,
  ruby: RubyBox? = none,
  text: Text = "",
  children: List<Piece> = [],
  line: Int = 0,
  is_unsung: Bool = false,       // It has a gloss, or is inside an element that has.
  styles_singing: Bool = false,  // It only styles, as does all between it and what holds singing.
}

pub type Kind = body | div | p | span | br | set | text

pub fn Sample.body(self) -> Piece {
  var body = element(:body, @group, @sections.map(section => section.piece()))
  var last_line = 1
  body.lay_out(edit last_line)
  body.find_styling()
  body
}

fn Section.piece(self) -> Piece {
  match self {
    :line(paragraph) => paragraph.piece()
    :verse(verse) => element(:div, verse.group, verse.paragraphs.map(line => line.piece()))
  }
}

fn Paragraph.piece(self) -> Piece { element(:p, @group, @items.map(item => item.piece())) }

fn Item.piece(self) -> Piece {
  match self {
    :bare(phrase) => Piece { kind: :text, text: phrase.text }
    :leaf(group, phrase) => element(:span, group, [Item.bare(phrase).piece()])
    :span(group, items) => element(:span, group, items.map(item => item.piece()))
    :glossed(gloss, group, items) => Piece { ..Item.span(group, items).piece(), gloss }
    :ruby(ruby, group, items) => Piece { ..Item.span(group, items).piece(), ruby }
    :line_break => Piece { kind: :br }
    :animation => Piece { kind: :set }
  }
}

// An empty span, which takes no time, stops two texts from merging.
fn element(kind: Kind, group: Group, content: [Piece]) -> Piece {
  var children = List<Piece>()
  for piece in content {
    if piece.kind is :text and children.last()?.kind == :text {
      children.push(Piece { kind: :span })
    }

    children.push(piece)
  }

  Piece { kind, group, children }
}

// Fills in each piece's `line` and `is_unsung`.
fn Piece.lay_out(edit self, edit last_line: Int) {
  last_line += 1
  @line = last_line
  for edit child in @children {
    child.is_unsung = @is_unsung or child.gloss is not none
    if child.kind is :text { child.line = @line } else { child.lay_out(edit last_line) }
  }
}

// Fills in each piece's `styles_singing`.
fn Piece.find_styling(edit self) {
  is_near_singing = @holds_singing() or @styles_singing
  for edit child in @children {
    child.styles_singing = is_near_singing
      and child.kind is :span
      and not (child.holds_singing() or child.is_unsung)
      and child.group == Group { has_style: child.group.has_style }
    child.find_styling()
  }
}

pub fn Piece.holds_singing(self) -> Bool {
  not @is_unsung and (@text.contains("x") or @children.any(child => child.holds_singing()))
}

// Whether this child of the piece is loose punctuation.
pub fn Piece.has_loose(self, child: Piece) -> Bool {
  not child.text.is_blank()
    and not child.text.contains("x")
    and (@holds_singing() or @styles_singing)
}

// Whether this is a span whose only texts are loose punctuation, with some in each of its spans.
pub fn Piece.is_just_punctuation(self) -> Bool {
  spans = @children.filter(child => child.kind is :span)
  @styles_singing
    and spans.all(span => span.is_just_punctuation())
    and (not spans.is_empty() or @children.any(child => @has_loose(child)))
}

fn Piece.is_ruby_container(self) -> Bool { @ruby is not none or @gloss == :readings }

// Whether this child of the piece is a ruby container's indentation.
pub fn Piece.has_layout(self, child: Piece) -> Bool { child.text == " " and @is_ruby_container() }

// Whether this is a span that has nothing sung in it, and gives its marks an end.
pub fn Piece.times_its_marks(self) -> Bool {
  @kind is :span and not @holds_singing() and (@group.end is not none or @group.dur is not none)
}

fn Piece.attributes(self) -> Text {
  var values = Map<Text, List<Text>>()
  if @group.begin is some(ticks) { values["begin"] = ["{ticks}t"] }
  if @group.end is some(ticks) { values["end"] = ["{ticks}t"] }
  if @group.dur is some(ticks) { values["dur"] = ["{ticks}t"] }
  if @group.is_sequence { values["timeContainer"] = ["seq"] }
  if @group.label is some(label) { values["ttm:agent"] = [label.ids] }
  if @group.is_background { values["ttm:role"] = ["x-bg"] }
  if @group.has_style { values["style"] = ["s"] }
  if @ruby is some(ruby) { values["tts:ruby"] = [ruby.value] }
  if @gloss is some(gloss) { values.get_or_insert(gloss.attribute, []).push(gloss.value) }
  values.map((name, words) => " {name}='{words.join(" ")}'").join("")
}

// A mark and the comment that hides it are equally long, so that no element moves.
fn escaped(text: Str, hides_marks: Bool) -> Text {
  text.chars
    .map(char => match char {
      'x' | ' ' => "{char}"
      _ if hides_marks => "<!---->"
      else => "&#{Int(char).zero_pad(4)};"
    })
    .join("")
}

// How to write loose punctuation. It's only hidden where it's directly beside singing.
pub data Marks { are_hidden: Bool = false, before: Text = "", after: Text = "" }

fn Piece.markup(self, marks: Marks) -> Text {
  content = @children.map(child => if child.kind is not :text {
    child.markup(marks)
  } else if @has_loose(child) {
    is_hidden = marks.are_hidden and @holds_singing()
    text = marks.before + escaped(child.text, is_hidden) + marks.after

    // The spaces that hidden marks leave mustn't turn into layout.
    if is_hidden and @is_ruby_container() { text.replace(" ", "\u{a0}") } else { text }
  } else {
    escaped(child.text, hides_marks: false)
  })

  "<{@kind.name}{@attributes()}\n>{content.join("")}</{@kind.name}>"
}

pub fn span_around(items: [Item]) -> Text { Item.span(Group {}, items).piece().markup(Marks {}) }

pub fn Sample.source(self, marks: Marks = Marks {}) -> Text {
  dialect = if @is_apple { "itunes:timing='Word'" } else { "" }
  ttml(@body().markup(marks), "ttp:tickRate='{@tick.per_second}' {dialect}")
}

pub fn Sample.parse(self, marks: Marks = Marks {}) -> Parsed { Parsed(@source(marks), @chosen) }
