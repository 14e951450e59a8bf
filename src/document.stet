// A TTML document as it's written: its times are still relative, but its labels are inherited.
import big { Nat }
import scan { Position }
import unicode
import ./extras
import ./ruby { Styles }
import ./seconds { Seconds }
import ./time_text { Rate, Rates }
import ./xml { Attribute, Element, Tag }
import ./xml_reader

pub const tt = "http://www.w3.org/ns/ttml"
pub const ttm = "http://www.w3.org/ns/ttml#metadata"
pub const ttp = "http://www.w3.org/ns/ttml#parameter"
pub const tts = "http://www.w3.org/ns/ttml#styling"

const max_singers = 64  // This limits a label, since each of its words has a copy of it.

const apple_namespaces: List<Text> = [
  "http://music.apple.com/lyric-ttml-internal",
  "http://itunes.apple.com/lyric-ttml-extensions",
]

// `preamble` is what the root holds apart from the body, which is usually just the head.
pub data Document { root: Tag, preamble: List<Element>, body: Node, remarks: List<Position> }

pub data Node {
  kind: Kind,
  position: Position,  // For a text, this is the position of the element that holds it.
  voice: Voice,
  timing: Timing = Timing {},
  keeps_spaces: Bool = false,
  is_ruby_container: Bool = false,
  holds_singing: Bool = false,       // It has a sung letter or digit, at any depth.
  extra: Extra? = none,              // This is none for all but the two kinds of span below.
  attributes: List<Attribute> = [],  // These leave out the ones that `timing` came from.
  children: List<Node> = [],
}

// A span that's beside singing, and mustn't hold it up. See extras.stet.
pub type Extra =
  | unsung_text  // It takes no time if it would never end.
  | punctuation  // It's just loose punctuation and spacing, and takes no time at all.

pub type Kind =
  | container(Level)
  | text(Text)               // It has something to show, and takes time.
  | loose_punctuation(Text)  // It has no letter or digit, but is beside a sung one.
  | space(Text)
  | layout(Text)  // This is a ruby container's indentation, which doesn't end a word.
  | line_break
  | other(Element)  // This is metadata or an animation.

pub table Level | element: Str | holds_text: Bool {
  body          | "body"       | false
  verse         | "div"        | false
  line          | "p"          | true
  span          | "span"       | true
}

pub data Timing {
  begin: Seconds? = none,
  end: Seconds? = none,
  duration: Seconds? = none,
  order: Order? = none,  // This is its timeContainer.
}

pub type Order = par | seq

pub fn Timing.is_sequence(self) -> Bool { @order == :seq }

pub fn Timing.has_times(self) -> Bool { @begin is not none or @has_end() }

pub fn Timing.has_end(self) -> Bool { @end is not none or @duration is not none }

// Whether its own times say when lyrics are sung. The body's don't, since they only give the song's
// length.
pub fn Node.times_lyrics(self) -> Bool { @timing.has_times() and @kind is not :container(:body) }

pub fn Node.holds_lyric_times(self) -> Bool {
  @times_lyrics() or @children.any(child => child.holds_lyric_times())
}

pub fn Node.has_label(self) -> Bool { @attributes.any(attribute => is_label(attribute.name)) }

// A styling span needn't have a style. It just says nothing about who sings, what or when.
pub fn Node.is_styling_span(self) -> Bool {
  @kind is :container(:span) and not @holds_singing and @timing == Timing {} and not @has_label()
}

// Whether it shows only spaces and breaks, if anything, and has no times.
pub fn Node.is_just_spacing(self) -> Bool {
  match @kind {
    :container(:span) => not @timing.has_times() and @children.all(child => child.is_just_spacing())
    :container(_) | :text(_) | :loose_punctuation(_) => false
    :space(_) | :layout(_) | :line_break | :other(_) => true
  }
}

// `singers` holds sorted ids, and is empty if nothing has a label.
pub data Voice { singers: List<Text> = [], layer: Layer = :lead }

// Unsung text is a translation or a reading.
pub type Layer = lead | background | unsung

// What holds for every element of a document.
data Context { rates: Rates, styles: Styles }

// What an element passes down to its children.
data Inherited { voice: Voice = Voice {}, keeps_spaces: Bool = false }

pub fn parse(text: Str) -> Document {
  xml.File { root, remarks } = xml_reader.parse(text, tt)
  if not root.tag.name.matches(tt, "tt") { fail root.tag.invalid("expected TTML's <tt> element") }
  context = Context { rates: read_rates(root.tag), styles: Styles(root) }
  inherited = Inherited {}.through(root.tag, context.styles)

  var preamble = List<Element>(), body: Node? = none
  for content in root.children {
    match content {
      :text(stray) => refuse_text(root.tag, stray)
      :element(child) if child.tag.name.matches(tt, "body") and body is none =>
        body = read_container(child, :body, inherited, context)
      :element(child) if child.tag.name.matches(tt, "head") or child.tag.name.namespace != tt =>
        preamble.push(child)
      :element(child) => fail misplaced(child.tag, root.tag)
    }
  }

  if edit body is some(found) { extras.classify(edit found) }
  empty = Node { kind: :container(:body), position: root.tag.position, voice: Voice {} }
  Document { root: root.tag, preamble, body: body else empty, remarks }
}

// Apple's lyric files look like TTML, but all of their times count from the start of the song.
pub fn Document.is_apple_dialect(self) -> Bool {
  @root.attributes.any(attribute => is_apple_mark(attribute.name))
}

fn is_apple_mark(name: xml.Name) -> Bool {
  apple_namespaces.any(uri => name.matches(uri, "timing"))
}

// Whether this attribute of the root only says how to read the times.
pub fn is_time_setting(name: xml.Name) -> Bool {
  settings = ["timeBase", "frameRate", "frameRateMultiplier", "subFrameRate", "tickRate"]
  is_apple_mark(name) or settings.any(local => name.matches(ttp, local))
}

fn read_container(element: Element, level: Level, outer: Inherited, context: Context) -> Node {
  tag = element.tag
  inherited = outer.through(tag, context.styles)
  is_ruby_container = context.styles.is_container(tag)
  var children = List<Node>()
  for content in element.children {
    match content {
      :text(text) if level.holds_text =>
        children.push(read_text(text, tag.position, inherited, is_ruby_container))
      :text(stray) => refuse_text(tag, stray)
      :element(child) => children.push(
        read_child(child, level, inherited, context) else fail misplaced(child.tag, tag)
      )
    }
  }

  Node {
    kind: :container(level),
    position: tag.position,
    voice: inherited.voice,
    timing: read_timing(tag, context.rates),
    keeps_spaces: inherited.keeps_spaces,
    is_ruby_container,
    holds_singing: children.any(child => child.holds_singing),
    attributes: tag.attributes.filter(attribute => not is_timing(attribute.name)),
    children,
  }
}

pub fn has_letter_or_digit(text: Str) -> Bool {
  text.chars.any(char => is_alphabetic(char) or unicode.is_digit(char))
}

// These are the first and last code of each range, in order.
const alphabetic: List<Int> =
  unicode.property_ranges("Alphabetic") else panic("Unicode has this property")

// Unlike `unicode.is_letter`, this is true of a vowel sign, and of a numeral such as 〇.
fn is_alphabetic(char: Char) -> Bool {
  at = alphabetic.partition_point(code => code < Int(char))
  at % 2 == 1 or alphabetic.get(at) == Int(char)
}

// Returns none if the element can't be in this parent.
fn read_child(element: Element, parent: Level, inherited: Inherited, context: Context) -> Node? {
  name = element.tag.name
  kind: Kind = match name.local {
    _ if name.namespace != tt => :other(element)
    "metadata" | "set" | "animate" => :other(element)
    "br" if not is_plain_break(element) =>
      fail element.tag.invalid("<br> can't have times or content")
    "br" if parent.holds_text => :line_break
    "span" if parent.holds_text => return read_container(element, :span, inherited, context)
    "p" if not parent.holds_text => return read_container(element, :line, inherited, context)
    "div" if not parent.holds_text => return read_container(element, :verse, inherited, context)
    else => return none
  }

  attributes: List<Attribute> = if kind is :line_break { element.tag.attributes } else { [] }
  Node { kind, position: element.tag.position, voice: inherited.voice, attributes }
}

fn is_plain_break(element: Element) -> Bool {
  element.children.all(child => child is :text(text) and text.is_blank())
    and not element.tag.attributes.any(attribute => is_timing(attribute.name))
}

fn misplaced(child: Tag, parent: Tag) -> xml.Invalid {
  child.invalid("unexpected <{child.name}> in <{parent.name}>")
}

fn refuse_text(parent: Tag, text: Str) {
  if not text.is_blank() {
    fail parent.invalid("<{parent.name}> has text that isn't in a <p>")
  }
}

fn read_text(written: Str, position: Position, inherited: Inherited, is_in_ruby: Bool) -> Node {
  text: Text = if inherited.keeps_spaces { written } else { collapse_spaces(written) }
  kind: Kind = if is_in_ruby and is_indentation(text) {
    :layout(text)
  } else if unicode.trim(text).is_empty() {
    :space(text)
  } else {
    :text(text)
  }

  holds_singing = inherited.voice.layer is not :unsung and has_letter_or_digit(text)
  Node { kind, position, voice: inherited.voice, holds_singing }
}

pub fn is_indentation(text: Str) -> Bool { collapse_spaces(text) == " " }

fn collapse_spaces(text: Str) -> Text {
  var collapsed = ""
  for char in text.chars {
    if char is not ' ' | '\t' | '\n' | '\r' {
      collapsed.push_char(char)
    } else if not collapsed.ends_with(" ") {
      collapsed.push(' ')
    }
  }

  collapsed
}

// Returns what holds inside the element that has this tag.
fn Inherited.through(self, tag: Tag, styles: Styles) -> Inherited {
  var singers: List<Text> = (tag.get(ttm, "agent") else "").words().map(id => "{id}").sorted()
  singers.dedup()
  if singers.size > max_singers {
    fail tag.invalid("ttm:agent can't name more than {max_singers} different singers")
  }

  if singers.is_empty() { singers = @voice.singers }
  Inherited {
    voice: Voice { singers, layer: layer_of(tag, @voice.layer, styles) },
    keeps_spaces: tag.get(xml.namespace, "space").map(mode => mode == "preserve")
      else @keeps_spaces,
  }
}

pub const background_role = "x-bg"

fn layer_of(tag: Tag, outer: Layer, styles: Styles) -> Layer {
  roles = (tag.get(ttm, "role") else "").words().list()
  is_unsung = outer is :unsung
    or roles.any(role => role is "x-translation" | "x-roman")
    or styles.is_reading(tag)
  if is_unsung { :unsung } else if roles.has(background_role) { :background } else { outer }
}

pub fn is_timing(name: xml.Name) -> Bool {
  name.namespace.is_empty() and name.local is "begin" | "end" | "dur" | "timeContainer"
}

fn is_label(name: xml.Name) -> Bool { name.matches(ttm, "agent") or name.matches(ttm, "role") }

fn read_timing(tag: Tag, rates: Rates) -> Timing {
  order = read_order(tag)
  Timing {
    begin: read_time(tag, "begin", rates),
    end: read_time(tag, "end", rates),
    duration: read_time(tag, "dur", rates),
    order,
  }
}

fn read_order(tag: Tag) -> Order? {
  name = try tag.get("", "timeContainer")
  Order.from_name(name) else fail tag.invalid("timeContainer has to be par or seq")
}

fn read_time(tag: Tag, name: Str, rates: Rates) -> Seconds? {
  text = try tag.get("", name)
  time_text.parse(text.trim(), rates) else fail tag.invalid("{name}=\"{text}\" isn't a valid time")
}

fn read_rates(root: Tag) -> Rates {
  if root.get(ttp, "timeBase") is some(base) and base != "media" {
    fail root.invalid("ttp:timeBase has to be media, so that times count from the song's start")
  }

  multiplier = root.get(ttp, "frameRateMultiplier") else "1 1"
  [some(multiplier_top), some(multiplier_bottom)] = multiplier.words().map(parse_rate)
    else fail root.invalid("ttp:frameRateMultiplier has to be two positive whole numbers")
  Rates {
    frame_rate: read_rate(root, "frameRate"),
    multiplier_top,
    multiplier_bottom,
    sub_frame_rate: read_rate(root, "subFrameRate") else Nat.from_u64(1),
    tick_rate: read_rate(root, "tickRate"),
  }
}

fn read_rate(root: Tag, name: Str) -> Rate? {
  text = try root.get(ttp, name)
  parse_rate(text.trim()) else fail root.invalid("ttp:{name} has to be a positive whole number")
}

fn parse_rate(digits: Str) -> Rate? { Rate.of(try Nat.parse_decimal(digits)) }
