test "a mark names an attribute, and perhaps its element" {
  expect Mark.parse("ref") == Mark { element: none, attribute: Name("", "ref") }
  expect Mark.parse("xsi:type")
    == Mark { element: none, attribute: Name("http://www.w3.org/2001/XMLSchema-instance", "type") }
  expect Mark.parse(`{mailto:a@b}item@{urn:x}kind`)
    == Mark { element: Name("mailto:a@b", "item"), attribute: Name("urn:x", "kind") }
}

test "a malformed mark, or one with a document's own prefix, is refused" {
  expect Mark.parse(each("", "@a", "a@", "a@b@c", "p:a", `{urn:x`, `{urn:x}`, `{urn:x}p:a`)) is none
}

test "a mark covers only its attribute, on only its element" {
  a = Name("", "a")
  b = Name("", "b")
  anywhere = try Mark.parse("a")
  on_b = try Mark.parse("b@a")
  expect anywhere.covers(each(a, b), a) and not anywhere.covers(a, each(b, Name("urn:x", "a")))
  expect on_b.covers(b, a) and not on_b.covers(each(a, Name("urn:x", "b")), a)
}

test "a name by itself is written as in a mark, and nothing may follow it" {
  expect parse_name("p") == Name("", "p")
  expect parse_name(`{mailto:a@b}}}p`) == Name("mailto:a@b}", "p")
  expect parse_name("xs:documentation") == Name("http://www.w3.org/2001/XMLSchema", "documentation")
  expect parse_name(each("", "p@", "p@a", `{urn:x}p@a`, "doc:p", "a b", `{urn:x`, `{urn:x}`))
    is none
}
