// Reads XML. It knows only the built-in entities, so a file can't make it fetch or expand anything.
import scan { Position }
import ./xml { Attribute, Content, Element, Invalid, Name, Tag }

// Every later pass recurses too, and this keeps them all within the stack.
pub const max_levels = 256

const spaces = ascii_set(" \t\n")

// The namespaces that each open element declares, by prefix, with the innermost last.
type Scopes = List<Map<Text, Text>>

// `position` is that of the byte at `counted`. Counting on from there keeps a file that's all on
// one line from taking quadratic time.
type Reader {
  input: scan.Scanner,
  default_namespace: Str,
  scopes: Scopes = [],
  remarks: List<Position> = [],
  counted: Size = 0,
  position: Position = Position { line: 1, column: 1 },
}

// An element that's in no namespace is put in `default_namespace`.
pub fn parse(source: Str, default_namespace: Str) -> xml.File {
  text = source.trim_prefix("\u{feff}").replace("\r\n", "\n").replace("\r", "\n")
  var reader = Reader { input: scan.new(text), default_namespace }
  _ = reader.input.eat_chars_while(is_allowed)
  if not reader.input.is_at_end() { fail reader.invalid("XML doesn't allow this character") }
  reader.input = scan.new(text)

  has_declaration = ["<?xml ", "<?xml\t", "<?xml\n"].any(opening => text.starts_with(opening))
  if has_declaration { reader.skip_past("?>") }
  reader.skip_filler()
  if reader.input.eat("<!DOCTYPE") {
    _ = reader.input.eat_until_one_of(ascii_set("[>"))
    if not reader.input.eat(">") {
      fail reader.invalid("a DOCTYPE's declarations aren't supported")
    }

    reader.skip_filler()
  }

  root = reader.element() catch TooDeep(_) { fail reader.invalid("elements are nested too deeply") }
  reader.skip_filler()
  if not reader.input.is_at_end() { fail reader.invalid("expected the end of the file") }
  xml.File { root, remarks: reader.remarks }
}

fn is_allowed(char: Char) -> Bool {
  Int(char) is 9 | 10 | 13 | 0x20..=0xfffd | 0x10000..=0x10ffff
}

fn Reader.here(edit self) -> Position {
  for char in @input.text_since(@counted).chars {
    if char == '\n' {
      @position = Position { line: @position.line + 1, column: 1 }
    } else {
      @position.column += 1
    }
  }

  @counted = @input.offset()
  @position
}

fn Reader.invalid(edit self, message: Str) -> Invalid { Invalid { position: @here(), message } }

fn Reader.demand(edit self, token: Str) {
  if not @input.eat(token) { fail @invalid("expected {token}") }
}

// Skips one comment or processing instruction, and returns whether there was one.
fn Reader.skip_remark(edit self) -> Bool {
  position = @here()
  close = if @input.eat("<!--") { "-->" } else if @input.eat("<?") { "?>" } else { return false }
  @skip_past(close)
  @remarks.push(position)
  true
}

fn Reader.skip_past(edit self, close: Str) {
  _ = @input.eat_until_text(close)
  @demand(close)
}

fn Reader.skip_filler(edit self) {
  @input.skip_while(spaces)
  while @skip_remark() { @input.skip_while(spaces) }
}

fn Reader.element(edit self) -> Element {
  max_depth max_levels

  tag = @open_tag()
  var children = List<Content>()
  if not @input.eat("/>") {
    @demand(">")
    loop {
      text = @character_data()
      if not text.is_empty() { children.push(:text(text)) }
      if @input.is_at_end() { fail tag.invalid("<{tag.name}> is never closed") }
      if @input.eat("</") { break }
      children.push(:element(@element()))
    }

    @close_tag(tag)
  }

  _ = @scopes.pop()
  Element { tag, children }
}

// Reads a tag up to its > or />, and opens a scope for the namespaces that it declares.
fn Reader.open_tag(edit self) -> Tag {
  position = @here()
  @demand("<")
  var tag = Tag { name: @name(), position }, declared = Map<Text, Text>()
  while @attribute() is some(attribute) {
    if attribute.name.prefix == "xmlns" {
      declared[attribute.name.local] = attribute.value
    } else if attribute.name.text() == "xmlns" {
      declared[""] = attribute.value
    } else {
      tag.attributes.push(attribute)
    }
  }

  @scopes.push(declared)
  tag.name.namespace = @namespace_of(tag.name.prefix, position)
  tag.had_no_namespace = tag.name.prefix.is_empty() and @declaration_of("") is none
  var seen = Set<(Text, Text)>()
  for edit attribute in tag.attributes {
    edit name = attribute.name
    if not name.prefix.is_empty() { name.namespace = @namespace_of(name.prefix, position) }
    key = (name.namespace, name.local)
    if seen.has(key) { fail Invalid { position, message: "{name} is given twice" } }
    seen.add(key)
    if attribute.value.cut(':') is (prefix, some(_)) and not prefix.is_empty() {
      attribute.value_namespace = @declaration_of(prefix) else ""
    }
  }

  tag
}

fn Reader.close_tag(edit self, opened: Tag) {
  position = @here()
  if @name().text() != opened.name.text() {
    message = "expected </{opened.name}>, for the element at {xml.place(opened.position)}"
    fail Invalid { position, message }
  }

  @input.skip_while(spaces)
  @demand(">")
}

// Returns the namespace that this prefix stands for here. An empty declaration takes it away.
fn Reader.declaration_of(self, prefix: Str) -> Text? {
  scope = try @scopes.last_where(each => each.has(prefix))
  if scope[prefix].is_empty() { none } else { scope[prefix] }
}

fn Reader.namespace_of(self, prefix: Str, position: Position) -> Text {
  if prefix == "xml" { return xml.namespace }
  if @declaration_of(prefix) is some(uri) { return uri }
  if prefix != "" {
    fail Invalid { position, message: "the prefix {prefix} isn't declared" }
  }

  @default_namespace
}

// These are XML's ranges, less the Ogham space.
fn can_begin_name(char: Char) -> Bool {
  match Int(char) {
    0xd7 | 0xf7 | 0x37e | 0x1680 => false
    0xc0..=0x2ff | 0x370..=0x1fff | 0x200c..=0x200d | 0x2070..=0x218f | 0x2c00..=0x2fef => true
    0x3001..=0xd7ff | 0xf900..=0xfdcf | 0xfdf0..=0xfffd | 0x10000..=0xeffff => true
    else => char is 'a'..='z' | 'A'..='Z' | '_'
  }
}

fn is_name_char(char: Char) -> Bool {
  can_begin_name(char)
    or char is '0'..='9' | '-' | '.'
    or Int(char) is 0xb7 | 0x300..=0x36f | 0x203f..=0x2040
}

fn Reader.name_part(edit self) -> Text {
  if @input.peek().map(can_begin_name) != true { fail @invalid("expected a name") }
  @input.eat_chars_while(is_name_char)
}

fn Reader.name(edit self) -> Name {
  first = @name_part()
  if @input.eat(":") { Name { prefix: first, local: @name_part() } } else { Name { local: first } }
}

// Returns none when the tag has no more attributes.
fn Reader.attribute(edit self) -> Attribute? {
  if @input.eat_while(spaces).is_empty() or @input.peek() is some('>' | '/') { return none }
  name = @name()
  @input.skip_while(spaces)
  @demand("=")
  @input.skip_while(spaces)
  some(quote) = @input.next() else fail @invalid("expected a value in quotes")
  if quote is not '"' | '\'' { fail @invalid("expected a value in quotes") }

  var value = ""
  loop {
    literal = @input.eat_chars_while(char => char != quote and char is not '<' | '&')
    value.add(literal.replace("\n", " ").replace("\t", " "))
    if @input.peek() != '&' { break }
    value.push_char(@reference())
  }

  @demand("{quote}")
  Attribute { name, value }
}

// Reads all the text up to the next tag. A comment doesn't split it, so it can't split a syllable.
fn Reader.character_data(edit self) -> Text {
  var text = ""
  loop {
    text.add(@input.eat_until_one_of(ascii_set("<&")))
    if @input.peek() == '&' {
      text.push_char(@reference())
    } else if @input.eat("<![CDATA[") {
      text.add(@input.eat_until_text("]]>"))
      @demand("]]>")
    } else if not @skip_remark() {
      return text
    }
  }
}

fn Reader.reference(edit self) -> Char {
  position = @here()
  char = referenced_char(@input.eat_until(';'))
    else fail Invalid { position, message: "expected a reference such as &amp; or &#233;" }
  @demand(";")
  char
}

fn referenced_char(reference: Str) -> Char? {
  match reference {
    "&lt" => '<'
    "&gt" => '>'
    "&amp" => '&'
    "&quot" => '"'
    "&apos" => '\''
    else => numbered_char(try reference.strip_prefix("&#"))
  }
}

fn numbered_char(number: Str) -> Char? {
  code = try match number.strip_prefix("x") {
    some(digits) => digits.parse_digits(16)
    none => number.parse_digits(10)
  }

  char = try Char.of(try u32.of(code))
  if is_allowed(char) { char } else { none }
}
