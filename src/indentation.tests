import ./marks { Mark }
import ./reader
import ./writer

// Returns the indented form with a bar for each line break, and no header.
fn indented(source: Str, marks: [Mark] = []) -> Text {
  written = writer.write(indent(reader.read(source, marks).nodes, [])).bytes.into_text()
    else panic("the output is UTF-8")
  written.lines()[1..].join("|")
}

test "a container's blank texts are dropped, however they were written" {
  blank = each("", " ", "\t\n", "&#13;", "&#x20;<![CDATA[\n]]>")
  expect indented("<r>{blank}<!--c-->{blank}<a/>{blank}<?p?>{blank}</r>")
    == "<r>|  <!--c-->|  <a/>|  <?p?>|</r>"
}

test "an element with no child element keeps its texts, and gains none" {
  source = each("<r/>", "<r> </r>", "<r><!--c--></r>", "<r> <?p?>\t</r>")
  expect indented(source) == source
}

test "words keep all that's in their element as it is, wherever they come" {
  words = each("x", " x ", "\u{A0}", "\u{85}", "\u{2028}")
  inner = "<b xml:space=\"default\"> <i/></b>"
  content = each("{words}{inner} <c/>", " {inner}{words}<c/>", " {inner}<c/>{words}")
  expect indented("<r><p>{content}</p><q><c/></q></r>")
    == "<r>|  <p>{content}</p>|  <q>|    <c/>|  </q>|</r>"
}

test "the nearest xml:space that's preserve or default decides" {
  odd = each("", "Preserve", " preserve", "default ", "other")
  expect indented("<r xml:space='{odd}' space='preserve'> <a/></r>")
    == "<r space=\"preserve\" xml:space=\"{odd}\">|  <a/>|</r>"

  kept = "<r xml:space=\"preserve\"><a xml:space=\"{odd}\"> <b/></a>"
  expect indented("{kept}<t xml:space='default'><b/></t> <c><b/></c></r>")
    == "{kept}<t xml:space=\"default\">|    <b/>|  </t> <c><b/></c></r>"
}

test "xml:space still counts if it's marked as names" {
  marks = [try Mark.parse("xml:space")]
  expect indented("<r xml:space=' preserve'> <a xml:space='default'><b/></a></r>", marks)
    == `<r xml:space="preserve"> <a xml:space="default">|    <b/>|  </a></r>`
  expect indented("<r xml:space='preserve preserve'><a/></r>", marks)
    == `<r xml:space="preserve preserve">|  <a/>|</r>`

  once = indented("<r xmlns='urn:doc' xml:space='preserve'> <a/></r>", marks)
  expect once == `<doc:r xmlns:doc="urn:doc" xml:space="doc:preserve"> <doc:a/></doc:r>`
  expect indented(once, marks) == once
}

test "indentation stops growing at 80 spaces" {
  margins = List.filled_by(42, depth => " ".repeat(if depth < 40 { 2 * depth } else { 80 }))
  lines = margins.map(margin => "{margin}<a>")
    + ["{" ".repeat(80)}<b/>"]
    + margins.reversed().map(margin => "{margin}</a>")
  expect indented("<a>".repeat(42) + "<b/>" + "</a>".repeat(42)) == lines.join("|")
}
