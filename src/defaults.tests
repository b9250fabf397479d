import ./marks { Mark }
import ./reader
import ./wishes
import ./writer

// Asks for both P and Q to be the default, and returns what the root holds in the tidy form.
fn tidy(content: Str) -> Text {
  source = `<r xmlns:p="P" xmlns:q="Q" xmlns:t="urn:tax">` + content + "</r>"
  nodes = reader.read(source, [Mark.parse("ref") else panic("that's a mark")]).nodes
  written = writer.write(nodes, wishes.parse(["=Q", "=P"])).bytes.utf8_lossy()
  written.lines()[1].trim_prefix("<r>").trim_suffix("</r>")
}

test "a name in no namespace stays in none, by the fewest declarations that say so" {
  (content, expected) = each(
    ("<p:a x='1'/><b/>", `<a xmlns="P" x="1"/><b/>`),
    ("<p:a><b><c/></b><p:d/><e/></p:a>", `<a xmlns="P"><b xmlns=""><c/></b><d/><e xmlns=""/></a>`),
    ("<p:a><t:b ref='x'/></p:a>", `<a xmlns="P"><tax:b xmlns="" xmlns:tax="urn:tax" ref="x"/></a>`),
  )
  expect tidy(content) == expected
}

test "a namespace keeps a prefix if one default declaration can't say the same" {
  (content, expected) = each(
    ("<p:a><p:b p:x='1'/></p:a>", `<ns:a xmlns:ns="P"><ns:b ns:x="1"/></ns:a>`),
    ("<a><p:b/><p:c/></a>", `<a xmlns:ns="P"><ns:b/><ns:c/></a>`),
    ("<a ref='p:x'/>", `<a xmlns:ns="P" ref="ns:x"/>`),
    ("<p:a ref='p:x y'/>", `<ns:a xmlns:ns="P" ref="ns:x y"/>`),
    ("<p:a><b><p:c/></b></p:a>", `<ns:a xmlns:ns="P"><b><ns:c/></b></ns:a>`),
  )
  expect tidy(content) == expected
}

test "of two namespaces that could be the default, it's the first that can" {
  expect tidy("<q:a/><p:b/>") == `<ns:a xmlns:ns="Q"/><b xmlns="P"/>`
  expect tidy("<q:a p:x=''/>") == `<a xmlns:ns="P" xmlns="Q" ns:x=""/>`
}
