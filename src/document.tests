import ./helpers { ratio, song, ttml }

fn voices(node: Node) -> List<Text> {
  :text(text) = node.kind else return node.children.flat_map(child => voices(child))
  ["{text}: {node.voice.singers.join("+")} {node.voice.layer.name}"]
}

fn first_line(text: Str) -> Node { parse(text).body.children[0].children[0] }

fn refusal(text: Str) -> Text {
  _ = parse(text) catch e { return "{xml.place(e.position)}: {e.message}" }
  "accepted"
}

test "the nearest singer label is inherited" {
  text = ttml("<body ttm:agent='a'><div><p>1<span ttm:agent='c b c'>2</span>3</p></div></body>")
  expect voices(parse(text).body) == ["1: a lead", "2: b+c lead", "3: a lead"]
}

test "background vocals and unsung text are inherited too" {
  text = song(
    "<p ttm:agent='a'><span ttm:role='lyrics x-bg'><span ttm:agent='b'>1</span>"
      + "<span ttm:role='x-translation'><span ttm:role='x-bg'>2</span></span></span></p>"
  )
  expect voices(parse(text).body) == ["1: b background", "2: a unsung"]
}

test "a reading that's marked by a style isn't sung" {
  head = "<head><styling><style xml:id='rt' tts:ruby='text'/></styling></head>"
  text = ttml("{head}<body><p>東京<span style='rt'>とうきょう</span></p></body>")
  expect voices(parse(text).body) == ["東京:  lead", "とうきょう:  unsung"]
}

table Ruby | value: Str      | is_sung: Bool | is_container: Bool {
  whole    | "container"     | true          | true
  base     | "base"          | true          | false
  bases    | "baseContainer" | true          | true
  plain    | "none"          | true          | false
  reading  | "text"          | false         | false
  readings | "textContainer" | false         | true
  bracket  | "delimiter"     | false         | false
}

// Each reference counts on from the next style, so there's no loop, but there may be no such style.
type Reference = Int where 0 <= it <= 2
type References = List<Reference> where it.size <= 3
data Styled { ruby: Ruby?, references: References }
type Styling = List<Styled> where it.size <= 6

fn Styled.attributes(self, at: Int) -> Text {
  own = @ruby.map(kind => " tts:ruby='{kind.value}'") else ""
  "xml:id='s{at}' style='{@references.map(step => "s{at + 1 + step}").join(" ")}'{own}"
}

// TTML applies an element's styles in order, and then its own attributes.
fn applied(elements: [Styled], at: Int) -> List<Ruby> {
  element = elements.get(at) else return []
  element.references.flat_map(step => applied(elements, at + 1 + step))
    + [element.ruby].filter_map(kind => kind)
}

fn styled_song(span: Styled, styles: Styling, content: Str) -> Text {
  var declared = List.filled_by(styles.size, at => "<style {styles[at].attributes(at + 1)}/>")
  if each(false, true) { declared.reverse() }
  head = "<head><styling>{declared.join("")}</styling></head>"
  ttml("{head}<body><div><p><span {span.attributes(0)}>{content}</span></p></div></body>")
}

test "the last ruby that's applied says whether a span is sung" (span: Styled, styles: Styling) {
  text = styled_song(span, styles, "a")
  is_sung = applied([span] + styles, 0).last()?.is_sung else true
  expect voices(parse(text).body) == ["a:  {if is_sung { "lead" } else { "unsung" }}"]
}

fn has_space(node: Node) -> Bool {
  node.kind is :space(_) or node.children.any(child => has_space(child))
}

test "only ordinary spaces directly in a ruby container are layout" (
  span: Styled,
  styles: Styling,
) {
  (gap, is_ordinary) =
    each((" \t\n&#13;", true), (" &#160;", false), ("\u{3000}", false), ("<span> </span>", false))
  is_container = applied([span] + styles, 0).last()?.is_container else false
  expect has_space(first_line(styled_song(span, styles, gap))) != (is_container and is_ordinary)
}

test "a long chain of styles is followed, and a loop ends" {
  chain =
    List.filled_by(5000, at => "<style xml:id='s{at}' style='s{at} s{at + 1} s{at + 1}'/>").join("")
  head = "<head><styling>{chain}<style xml:id='s5000' tts:ruby='text'/></styling></head>"
  expect voices(parse(ttml("{head}<body><p><span style='s0'>a</span></p></body>")).body)
    == ["a:  unsung"]
}

test "times are read at the root's rates" {
  rates = "ttp:frameRate='24' ttp:frameRateMultiplier='1000 1001' ttp:tickRate='7'"
  line = first_line(song("<p begin='1f' end='3t' dur='2s' timeContainer='seq'/>", rates))
  expect line.timing
    == Timing { begin: ratio(1001, 24_000), end: ratio(3, 7), duration: ratio(2, 1), order: :seq }
}

test "spaces collapse unless they're preserved" {
  line = first_line(song("<p>a\n  b <span xml:space='preserve'>c  d</span>\n </p>"))
  expect line.children.map(child => child.kind) == [:text("a b "), :container(:span), :space(" ")]
  expect line.children[1].children[0].kind == :text("c  d")
}

test "every letter is alphabetic, and no punctuation is" {
  for code in 0..0x3100 {
    char = try Char.of(u32(code))
    if unicode.is_letter(char) { expect is_alphabetic(char) }
    if unicode.category(char).label.starts_with("P") { expect not is_alphabetic(char) }
  }
}

expect refusal("<tt/>") == "accepted"

test "lyrics that would be skipped or mistimed are refused" {
  expect refusal("<html/>") == "1:1: expected TTML's <tt> element"
  expect refusal(song("la")) == "2:7: <div> has text that isn't in a <p>"
  expect refusal(song("<span>la</span>")) == "3:1: unexpected <span> in <div>"
  expect refusal(song("<p><spam>la</spam></p>")) == "3:4: unexpected <spam> in <p>"
  expect refusal(song("<p><br>la</br></p>")) == "3:4: <br> can't have times or content"
  expect refusal(ttml("<body/><body/>")) == "2:8: unexpected <body> in <tt>"
  expect refusal(song("<p end='soon'/>")) == `3:1: end="soon" isn't a valid time`
  expect refusal(song("<p timeContainer='excl'/>")) == "3:1: timeContainer has to be par or seq"
  expect refusal(ttml("", "ttp:timeBase='smpte'")).contains("has to be media")
  expect refusal(ttml("", "ttp:tickRate='0'")).contains("a positive whole number")
  expect refusal(ttml("", "ttp:frameRateMultiplier='1 0'")).contains("two positive whole numbers")
}

type SingerCount = Int where 0 <= it <= 2000

test "any label is refused just if it names more than 64 different singers" (drawn: SingerCount) {
  count = each(drawn, 64, 65)
  label = "ttm:agent='{List.filled_by(count, at => "v{at} ").join("").repeat(each(1, 2))}'"
  (name, line) = each(("tt", 1), ("body", 2), ("div", 3), ("p", 4), ("span", 5))
  plain = ttml("<body >\n<div >\n<p >\n<span >a</span></p></div></body>")
  expect refusal(plain.replace("<{name} ", "<{name} {label} "))
    == if count <= 64 {
      "accepted"
    } else {
      "{line}:1: ttm:agent can't name more than 64 different singers"
    }
}

test "a full-width space before an attribute is refused" {
  expect refusal(song("<p begin='1s' \u{3000}end='2s'>a</p>")) == "3:15: expected a name"
}
