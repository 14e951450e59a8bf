import ./xml_reader

fn rewritten(source: Str) -> Text { write(xml_reader.parse(source, "home").root).text.lines()[1] }

test "special characters are escaped" {
  source = `<a xmlns="home" b="&quot;&amp;&lt;&#10;&#9;" xml:id="c">&lt;&amp;]]&gt;&#13;"é<d/></a>`
  expect rewritten(source) == source
}

test "every namespace gets a prefix of its own" {
  expect rewritten(
    `<h:a xmlns:h="home"><n:b xmlns:n="one" h:x="1"/><n:c xmlns:n="two"/><d xmlns="three"/></h:a>`
  )
    == `<a xmlns="home" xmlns:n="one" xmlns:h="home" xmlns:ns3="two" xmlns:ns4="three">`
      + `<n:b h:x="1"/><ns3:c/><ns4:d/></a>`
}

test "a value's prefix is declared at its first use, even if names have another for it" {
  content = `<b x="v:1"/><n:c n:y="h:2" z="n:3"/></a>`
  expect rewritten(`<a xmlns:h="home" xmlns:unused="u" xmlns:n="one" xmlns:v="one">` + content)
    == `<a xmlns="home" xmlns:v="one" xmlns:n="one" xmlns:h="home">` + content
}

test "a name gives way to a value that had its prefix first" {
  expect rewritten(`<a><b xmlns:n="one" x="n:1"/><n:c xmlns:n="two"/></a>`)
    == `<a xmlns="home" xmlns:n="one" xmlns:ns2="two"><b x="n:1"/><ns2:c/></a>`
}

test "no other value keeps a declaration" {
  value = each("n", "nn:1", "1 n:1", ":1", "xml:lang", "m:1")
  expect rewritten(
    "<a xmlns='home' xmlns:n='one' xmlns:xml='{xml.namespace}' x='{value}'><b xmlns:m='two'/></a>"
  ) == "<a xmlns=\"home\" x=\"{value}\"><b/></a>"
}
