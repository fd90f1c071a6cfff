fn complaint(text: Str) -> Text {
  _ = parse(text) catch e { return "{e.line}: {e.message}" }
  "accepted"
}

test "elements have their names, lines and text" {
  root = parse("<?xml version='1.0'?>\n<!DOCTYPE A>\n<A id=\"a>b\">\n<B>one</B >\n<C /></A>\n")
  expect root.name == "A" and root.line == 3
  expect root.children == [
    Element { name: "B", line: 4, text: "one", children: [] },
    Element { name: "C", line: 5, text: "", children: [] },
  ]
}

test "a lone CR ends a line" {
  expect parse("<A>\r<B>one\rtwo\r\n&#13;</B></A>").children
    == [Element { name: "B", line: 2, text: "one\ntwo\n\r", children: [] }]
}

test "a DOCTYPE may quote a bracket" {
  expect complaint(`<!DOCTYPE A SYSTEM "beer[1].dtd"><A/>`) == "accepted"
}

test "a name may have a middle dot" { expect complaint("<COL·LECCIÓ/>") == "accepted" }

test "references, CDATA and comments" {
  expect parse("<A>&lt;&amp;&gt;&quot;&apos;&#246;&#xF6;</A>").text == "<&>\"'öö"
  expect parse("<A>1<!-- <B> -->2<![CDATA[<&>]]></A>").text == "12<&>"
}

test "whitespace and comments aren't text" {
  expect not parse("<A> <B>&#160;<!-- 5 --></B>\n</A>").has_text()
  expect parse("<A><B>5</B></A>").has_text()
}

test "what isn't XML is refused, with its line" {
  expect complaint("") == "1: expected an element"
  expect complaint("<A>\n<B>") == "2: <B> on line 2 is never closed"
  expect complaint("<A>\n</B>") == "2: expected </A>, to close the element on line 1"
  expect complaint("<A/><A/>") == "1: there's more after </A>"
  expect complaint("<A>1 < 2</A>") == "1: expected a name after <"
  expect complaint("<A>B & B</A>") == "1: a plain & has to be written as &amp;"
  expect complaint("<A>&rsquo;</A>") == "1: &rsquo; isn't a character that XML knows"
  expect complaint("<A>&#xD800;</A>") == "1: &#xD800; isn't a character that XML knows"
  expect complaint("<A b=c/>") == "1: expected an attribute's value in quotes"
  expect complaint("<A><!-- \n</A>") == "1: the closing --> is missing"
}

test "a file can't expand entities or overflow the stack" {
  expect complaint("<!DOCTYPE A [<!ENTITY b 'c'>]><A>&b;</A>")
    == "1: a DOCTYPE with its own declarations isn't supported"
  expect complaint("<A>".repeat(1000)) == "1: elements are nested too deeply"
}

test "escaped text reads back" (text: Text) {
  escaped = text.replace("&", "&amp;").replace("<", "&lt;").replace("\r", "&#13;")
  expect parse("<A>{escaped}</A>").text == text
}
