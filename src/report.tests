import unicode
import ./escapes
import ./marks { Mark }

// Compares two documents in which `ref` is marked. Returns the report's lines, joined by bars.
fn compared(left: Str, right: Str) -> Text {
  marks = [Mark { element: none, attribute: Name("", "ref") }]
  report = first_difference(Input("L", left, marks), Input("R", right, marks)) else return "same"
  report.lines().map(line => line.trim()).join(" | ")
}

test "prefixes, attribute order and escapes aren't differences" {
  expect compared(
    `<a xmlns="1" x="&lt;" ref="t">&amp;</a>`,
    `<p:a ref="q:t" x='&#60;' xmlns:p="1" xmlns:q="1"><![CDATA[&]]></p:a>`,
  ) == "same"
}

test "the same prefix for another namespace is a difference" {
  expect compared(`<p:a xmlns:p="1"/>`, `<p:a xmlns:p="2"/>`)
    == `/: the content differs | L:1:1: element {1}a | R:1:1: element {2}a`
  expect compared(`<a ref="p:t" xmlns:p="1"/>`, `<a ref="p:t" xmlns:p="2"/>`)
    == `/a: the attribute ref differs | L:1:1: {1}t | R:1:1: {2}t`
}

test "only the first difference is reported" {
  expect compared("<a><b/><b x='1'/>c</a>", "<a><b/><b\nx='2'/>d</a>")
    == `/a/b[2]: the attribute x differs | L:1:8: "1" | R:1:8: "2"`
}

test "a long text or value is quoted around its difference" {
  same = "a".repeat(100)
  shown = "...\"{"a".repeat(20)}"
  expect compared("<a>{same}1</a>", "<a>{same}2</a>")
    == "/a: the content differs | L:1:4: text {shown}1\" | R:1:4: text {shown}2\""
  expect compared("<a x='{same}1'/>", "<a x='{same}2'/>")
    == "/a: the attribute x differs | L:1:1: {shown}1\" | R:1:1: {shown}2\""
}

test "a long list of names is shown around its difference" {
  same = "a ".repeat(100)
  expect compared("<r ref='{same}b {same}'/>", "<r ref='{same}c {same}'/>")
    == "/r: the attribute ref differs | L:1:1: ... a a b a a ... | R:1:1: ... a a c a a ..."
}

test "each list shows the names that are within two of its first difference" {
  before = List.filled_by(each(0..5), number => "b{number}")
  after = List.filled_by(each(1..5), number => "a{number}")
  lead: List<Text> = if before.size > 2 { ["..."] + before.last_items(2) } else { before }
  rest: List<Text> = if after.size > 3 { after.first_items(3) + ["..."] } else { after }
  shorter = if before.is_empty() { "no names" } else { lead.join(" ") }
  expect compared("<r ref='{(before + after).join(" ")}'/>", "<r ref='{before.join(" ")}'/>")
    == "/r: the attribute ref differs | L:1:1: {(lead + rest).join(" ")} | R:1:1: {shorter}"
}

test "each side is described by what it has there" {
  expect compared(`<a ref=""/>`, "<a/>")
    == "/a: the attribute ref differs | L:1:1: no names | R:1:1: no such attribute"
  expect compared("<a>\n</a>", "\n<a/>")
    == `/a: the content differs | L:1:4: text "\n" | R:2:3: the end of the element`
  expect compared("<a><!--b--></a>", "<a><?c d?></a>")
    == `/a: the content differs | L:1:4: comment "b" | R:1:4: instruction c "d"`
  expect compared("<a/>", "<a/><!--b-->")
    == `/: the content differs | L:1:5: the end of the document | R:1:5: comment "b"`
}

test "a difference that can't be seen is spelled out" {
  code = each("fe0f", "2062", "205f", "3164")
  expect compared("<a>x</a>", "<a>x&#x{code};</a>")
    == "/a: the content differs | L:1:4: text \"x\" | R:1:4: text \"x\\u\{{code}}\""
}

test "so is a hidden character in a path" {
  expect compared("<a\u{200D}/>", "<a\u{200D}>x</a\u{200D}>").starts_with(`/a\u{200d}: `)
}

test "a file's name can't add a line to a report, or control the terminal" {
  report = try first_difference(Input("L\n\u{1B}[2J", "<a/>", []), Input(`R "é\`, "<b/>", []))
  expect report.lines()[1..] == [`  L\x0a\x1b[2J:1:1: element a`, `  R "é\:1:1: element b`]
}

test "a doubt spells out what's hidden in an attribute's name, a prefix or an address" {
  left = Input("L", "<a xmlns:p\u{200D}='1' x\u{200D}='p\u{200D}:b'/>", [])
  right = Input("R", "\n<a xmlns:p\u{200D}='1&#xA0;&#10;' x\u{200D}='p\u{200D}:b'/>", [])
  expect first_doubt(left, right)
    == `the attribute x\u{200d} seems to use the prefix p\u{200d}, `
      + `which is "1" at L:1:1 and "1\u{00a0}\n" at R:2:1`
}

// These are the characters of XML, beyond ASCII, that Unicode says are blank or have no shape.
fn hidden_chars() -> List<Char> {
  var hidden = List<Char>()
  for code in 0x80..0x110000 {
    c = Char.of(u32(code)) else continue
    label = unicode.category(c).label
    is_blank = label is "Cc" | "Cf" | "Zs" | "Zl" | "Zp" or unicode.is_default_ignorable(c)
    if is_blank and escapes.is_allowed(c) { hidden.push(c) }
  }

  hidden
}

test "no hidden character reaches a report, from any part of a document" {
  for c in hidden_chars() {
    var contents: List<Text> = [
      "{c}",
      "<!--{c}-->",
      "<?p {c}?>",
      "<e x='{c}'/>",
      "<e xmlns='{c}'/>",
    ]
    if names.continues_name(c) {
      contents += ["<e{c}/>", "<e x{c}=''/>", "<e ref='n{c}'/>", "<?p{c}?>"]
    }

    root = if names.continues_name(c) { "r{c}" } else { "r" }
    for content in contents {
      report = compared("<{root}><e/></{root}>", "<{root}>{content}</{root}>")
      expect report.is_ascii() and report.contains("\\u\{{Int(c).hex(4)}}")
    }
  }
}
