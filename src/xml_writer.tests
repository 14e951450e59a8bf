import ./xml_reader

fn rewritten(source: Str) -> Text { write(xml_reader.parse(source, "home").root).lines()[1] }

test "special characters are escaped" {
  source = `<a xmlns="home" b="&quot;&amp;&lt;&#10;&#9;" xml:id="c">&lt;&amp;]]&gt;&#13;"é<d/></a>`
  expect rewritten(source) == source
}

test "every namespace gets a prefix of its own" {
  expect rewritten(
    `<h:a xmlns:h="home"><n:b xmlns:n="one" h:x="1"/><n:c xmlns:n="two"/><d xmlns="three"/></h:a>`
  )
    == `<a xmlns="home" xmlns:n="one" xmlns:h="home" xmlns:ns3="two" xmlns:ns4="three">`
      + `<n:b h:x="1"/><ns3:c/><ns4:d/></a>`
}
