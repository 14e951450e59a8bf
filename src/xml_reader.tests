fn refusal(text: Str) -> Text {
  _ = parse(text, "") catch e { return "{xml.place(e.position)}: {e.message}" }
  "accepted"
}

test "references, CDATA and comments make one text" {
  root = parse("<a>caf&#233;&#x21;<!-- no -->&amp;<![CDATA[<b>&]]><?no?>\r\n</a>", "").root
  expect root.children == [:text("café!&<b>&\n")]
}

test "what's around the root is skipped" {
  text =
    "\u{feff}<?xml version='1.0'?>\n<!DOCTYPE a>\n<!-- x --> <a b = '\"1&lt;\n2' /><!-- y -->\n"
  tag = parse(text, "").root.tag
  expect tag.get("", "b") == "\"1< 2"
  expect tag.position == Position { line: 3, column: 12 }
}

test "a declaration of a namespace lasts until its element ends" {
  root = parse(
    `<a xmlns:n="one"><n:b n:x="1" x="2" xmlns:n="two"/><n:c/><d xmlns=""/></a>`,
    "usual",
  ).root
  [:element(b), :element(c), :element(d)] = root.children else panic("three children")
  expect [root, b, c, d].map(element => element.tag.name.namespace)
    == ["usual", "two", "one", "usual"]
  expect b.tag.get("two", "x") == "1" and b.tag.get("", "x") == "2"
}

test "broken XML is refused, with its line and column" {
  expect refusal("") == "1:1: expected <"
  expect refusal("<a>\n é<b>") == "2:3: <b> is never closed"
  expect refusal("<a><b></a>") == "1:9: expected </b>, for the element at 1:4"
  expect refusal("<a/><a/>") == "1:5: expected the end of the file"
  expect refusal("<a x=1/>") == "1:7: expected a value in quotes"
  expect refusal("<a x='1' x='2'/>") == "1:1: x is given twice"
  expect refusal("<n:a/>") == "1:1: the prefix n isn't declared"
  expect refusal("<a><!-- </a>") == "1:13: expected -->"
  expect refusal("<a>\u{1b}</a>") == "1:4: XML doesn't allow this character"
}

test "no space, quotation mark or dash is taken for part of a name" {
  codes = List
    .filled_by(0x3001, code => code)
    .filter(code => Char.of(u32(code))?.is_space() == true or 0x200e <= code <= 0x202e)
  odd = try Char.of(u32(each(codes)))
  parsed = parse(each("<a {odd}b='1'/>", "<a b{odd}='1'/>", "<a{odd} b='1'/>"), "") catch _ {
    expect odd is not ' ' | '\t' | '\n' | '\r'
    return
  }

  expect parsed.root.tag.name.local == "a" and parsed.root.tag.get("", "b") == "1"
}

test "a name may be in any script, but can't begin with a digit or a mark" {
  letter = each("a", "_", "é", "я", "歌", "𠮷")
  other = each("1", "-", ".", "·", "\u{301}", "‿")
  expect refusal("<{letter}{other}/>") == "accepted"
  expect refusal("<{other}{letter}/>") == "1:2: expected a name"
}

test "an unknown reference is refused" {
  reference = each("&nbsp;", "& ", "&#0;", "&#xd800;", "&#99999999999999999999;")
  expect refusal("<a>{reference}</a>") == "1:4: expected a reference such as &amp; or &#233;"
}

test "a file can't exhaust the reader" {
  expect refusal("<!DOCTYPE a [<!ENTITY b 'c'>]><a/>")
    == "1:13: a DOCTYPE's declarations aren't supported"
  expect refusal("<a>".repeat(1000)).ends_with("elements are nested too deeply")
}
