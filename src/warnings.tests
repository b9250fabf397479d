import ./marks { Mark }
import ./prefixes { Customary }
import ./reader

// Returns the warnings for this content, where p and xsi are declared and `marked` is marked.
fn warnings_for(content: Str) -> Text {
  source = "<r xmlns:p='1' xmlns:i='{Customary.xsi.namespace}'>{content}</r>"
  marks = [Mark { element: none, attribute: Name("", "marked") }]
  reader.read(source, marks).warnings.found.map(warning => warning.message).join(" | ")
}

test "an unmarked value that holds a prefixed name gets one warning, which says what to mark" {
  expect warnings_for(`<a p:x="p:b"/><a p:x="p:c"/>`)
    == `{1}x seems to hold a name, which isn't rewritten without --names {1}x`
}

table Piece     | written: Str {
  letter        | "é"
  opening_brace | `{`
  closing_brace | `}`
  at_sign       | "@"
  colon         | ":"
  space         | " "
}

type Pieces = List<Piece> where 0 < it.size <= max_address_chars

test "the mark that a warning suggests is accepted, and covers the attribute" (pieces: Pieces) {
  address = pieces.map(piece => piece.written).join("")
  warning = warnings_for("<a xmlns:q='{address}' q:x='p:b'/>")
  expect Mark.parse(try warning.cut_text("--names ").1)
    == Mark { element: none, attribute: Name(address, "x") }
}

test "a very long address is cut short" {
  shown = "é".repeat(500)
  (address, mark) = each((shown, "\{{shown}}x"), (shown + "é", "\{{shown}...}x"))
  expect warnings_for("<a xmlns:q='{address}' q:x='p:b'/>")
    == "{mark} seems to hold a name, which isn't rewritten without --names {mark}"
}

test "an unmarked xsi:type gets a warning even with no prefix" {
  expect warnings_for(`<a xmlns="2" i:type="b"/>`)
    == "xsi:type seems to hold a name, which isn't rewritten without --names xsi:type"
}

test "a prefix in an expression or in text gets a warning" {
  expect warnings_for("<a x='{each("/b/p:c", "child::p:*", "1-p:c")}'/>")
    == "x seems to use a prefix, and only a list of names can be rewritten"
  expect warnings_for("<a>p:b</a><a>p:c</a>")
    == "this text seems to use the prefix p, and text isn't rewritten"
}

test "other colons, and marked values, get none" {
  value = each("q:b", "xml:b", "http://p", "top:b", "p: b", "p:", ":b", "12:30")
  expect warnings_for("<a x='{value}' marked='p:b'>{value}</a>") == ""
}

// Each is tried inside <a xmlns:é="2">, after an element that declared `ended`.
table Word  | written: Str | is_prefix: Bool {
  outer     | "p"          | true
  inner     | "é"          | true
  ended     | "ended"      | false
  xml       | "xml"        | false
  xmlns     | "xmlns"      | false
  capital   | "P"          | false
  with_sign | "p,"         | false
  unbroken  | "p&#xA0;p"   | false
}

test "a value gets the warning for a list just if it has words, and all are declared prefixes" {
  words = List.filled_by(each(0..=2), _ => each(Word.all))
  space = each(" ", "  ", "\n", "&#9;", "&#10;", "&#13;")
  edge = each("", space)
  value = edge + words.map(word => word.written).join(space) + edge
  is_list = words.size > 0 and words.all(word => word.is_prefix)
  expect warnings_for("<a xmlns:ended='3'/><a x='{value}' xmlns:é='2'>{value}</a>")
    == if is_list {
      "x seems to hold a list of prefixes, which can't be rewritten"
    } else {
      ""
    }
}

test "an attribute's name gets one warning, for whichever use comes first" {
  expect warnings_for("<a x='p'/><a x='p:b'/><a x='i p'/>")
    == "x seems to hold a list of prefixes, which can't be rewritten"
  expect warnings_for("<a x='p:b'/><a x='p'/>")
    == "x seems to hold a name, which isn't rewritten without --names x"
}

test "a marked value or an xsi:type that's spelled like a prefix is still a name" {
  expect warnings_for("<a marked='p' i:type='p'/>")
    == "xsi:type seems to hold a name, which isn't rewritten without --names xsi:type"
}
