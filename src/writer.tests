import ./marks { Mark }
import ./reader

// Returns the tidy form, without its first line and its last line break.
fn tidy(source: Str, marks: [Mark] = []) -> Text {
  written =
    write(reader.read(source, marks).nodes).bytes.into_text() else panic("the output is UTF-8")
  written.trim_prefix(`<?xml version="1.0" encoding="UTF-8"?>` + "\n").trim_suffix("\n")
}

test "one namespace gets one prefix, however it was written" {
  source = each(
    `<a xmlns="urn:shop"><b></b></a>`,
    `<p:a xmlns:p="urn:shop"><q:b xmlns:q="urn:shop"/></p:a>`,
  )
  expect tidy(source) == `<shop:a xmlns:shop="urn:shop"><shop:b/></shop:a>`
}

test "a prefix that stood for two namespaces becomes two prefixes" {
  expect tidy(`<p:a xmlns:p="urn:shop:2"><p:b xmlns:p="urn:shop:1"/></p:a>`)
    == `<shop2:a xmlns:shop2="urn:shop:2"><shop:b xmlns:shop="urn:shop:1"/></shop2:a>`
}

test "declarations move down, move up, or go" {
  expect tidy(`<a xmlns:p="urn:tax" xmlns:u="urn:unused"><b p:x="1"/></a>`)
    == `<a><b xmlns:tax="urn:tax" tax:x="1"/></a>`
  expect tidy(`<a><b xmlns="urn:tax"/><c xmlns="urn:tax"/></a>`)
    == `<a xmlns:tax="urn:tax"><tax:b/><tax:c/></a>`
}

test "an element in no namespace stays in none" {
  expect tidy(`<a xmlns="urn:shop"><b xmlns=""/></a>`)
    == `<shop:a xmlns:shop="urn:shop"><b/></shop:a>`
}

test "declarations come first, in order of address, and xml has none" {
  expect tidy(`<q:a z="" p:x="" xml:lang="en" xmlns:q="urn:tax" xmlns:p="urn:shop"/>`)
    == `<tax:a xmlns:shop="urn:shop" xmlns:tax="urn:tax" z="" xml:lang="en" shop:x=""/>`
}

test "text, values and addresses are escaped" {
  expect tidy(`<a xmlns='?&#38;"' x='"&#10;'><![CDATA[<&>]]>&#233;</a>`)
    == `<ns:a xmlns:ns="?&amp;&quot;" x="&quot;&#xA;">&lt;&amp;&gt;é</ns:a>`
}

test "white space, comments and instructions are kept, each on its own line outside the root" {
  expect tidy("\n<!--a--><?b ?>\n\n<r>\n <!-- <c> --> <?d  e?></r> <!--f-->")
    == "<!--a-->\n<?b?>\n<r>\n <!-- <c> --> <?d e?></r>\n<!--f-->"
}

test "a marked value's names are rewritten, and count as uses" {
  marks = [try Mark.parse("ref")]
  expect tidy(`<a xmlns:p="urn:tax"><b ref=" p:x  y"/></a>`, marks)
    == `<a><b xmlns:tax="urn:tax" ref="tax:x y"/></a>`
  expect tidy(`<a xmlns="urn:tax" ref="x"/>`, marks) == `<tax:a xmlns:tax="urn:tax" ref="tax:x"/>`
}
