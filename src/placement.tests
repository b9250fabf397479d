import ./reader

// Returns each namespace, with the local name of its home.
fn homes_in(content: Str) -> Text {
  nodes = reader.read(`<root xmlns:p="P" xmlns:q="Q">` + content + "</root>").nodes
  homes = find_homes(nodes).map((namespace, home) => {
    :start(name, _) = nodes[home] else panic("a home is an element")
    "{namespace}:{name.local}"
  })

  homes.join(" ")
}

test "a namespace's home is the innermost element that holds all its uses" {
  (content, homes) = each(
    ("<a/>", ""),
    ("<a><p:b/></a>", "P:b"),
    ("<a><b p:x=''/></a>", "P:b"),
    ("<p:a><b><p:c/></b></p:a>", "P:a"),
    ("<a><b><p:c/></b>text<d><p:e/></d></a>", "P:a"),
    ("<a><p:b/><p:c/></a><d><q:e/><p:f/></d>", "P:root Q:e"),
  )
  expect homes_in(content) == homes
}
