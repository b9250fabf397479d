// Lists each element and its attributes by their resolved names, or else returns the mistake.
fn resolved(source: Str, marks: [Mark] = []) -> Text {
  parsed = read(source, marks) catch e { return "{e.line}:{e.column}: {e.message}" }
  var parts = List<Text>()
  for node in parsed.nodes {
    :start(name, attributes) = node else continue
    parts.push(name.expanded())
    for attribute in attributes {
      parts.push("@{attribute.name.expanded()}={spelled(attribute.value)}")
    }
  }

  parts.join(" ")
}

fn spelled(value: document.Value) -> Text {
  match value {
    :text(text) => text
    :names(listed) => "[{listed.map(name => name.expanded()).join(",")}]"
  }
}

test "a prefix means what its innermost declaration says" {
  expect resolved(`<p:a xmlns:p="1"><p:b xmlns:p="2"><p:c/></p:b><p:d/></p:a>`)
    == `{1}a {2}b {2}c {1}d`
}

test "the default namespace covers elements but not attributes, and can be undone" {
  expect resolved(`<a xmlns="1" x=""><b xmlns=""><c/></b><d/></a>`) == `{1}a @x= b c {1}d`
}

test "a declaration covers its whole tag, and its value is unescaped" {
  expect resolved(`<a p:x="" xmlns:p="&#49;&amp;"/>`) == `a @{1&}x=`
}

test "the prefix xml needs no declaration, but may have one" {
  extra = each("", `xmlns:xml="http://www.w3.org/XML/1998/namespace"`)
  expect resolved("<a xml:lang='en' {extra}/>")
    == `a @{http://www.w3.org/XML/1998/namespace}lang=en`
}

test "attributes are sorted by namespace and local name, and not by prefix" {
  expect resolved(`<a p:a="" z="" q:b="" q:a="" y="" xmlns:p="2" xmlns:q="1"/>`)
    == `a @y= @z= @{1}a= @{1}b= @{2}a=`
}

test "each misuse of namespaces is reported with its place" {
  xml_mistake = "1:4: the prefix xml and {names.xml_namespace} can only go with each other"
  xmlns_mistake = "1:4: the prefix xmlns and its namespace can't be declared"
  expect resolved(`<p:a/>`) == "1:1: the prefix p of p:a isn't declared"
  expect resolved(`<a><b xmlns:p="1"/><c p:x=""/></a>`)
    == "1:23: the prefix p of p:x isn't declared"
  expect resolved(`<xmlns:a/>`) == "1:1: the prefix xmlns of xmlns:a isn't declared"
  expect resolved(`<a x="" y="" x=""/>`) == "1:1: this element has the attribute x twice"
  expect resolved(`<a p:x="" q:x="" xmlns:p="1" xmlns:q="1"/>`)
    == `1:1: this element has the attribute {1}x twice`
  expect resolved(`<a xmlns="1" xmlns="1"/>`) == "1:14: this element has xmlns twice"
  expect resolved(`<a xmlns:p=""/>`) == "1:4: the prefix p can't have an empty namespace"
  expect resolved(`<a xmlns:xml="1"/>`) == xml_mistake
  expect resolved("<a {each("xmlns", "xmlns:p")}='{names.xml_namespace}'/>") == xml_mistake
  expect resolved(`<a xmlns:xmlns="1"/>`) == xmlns_mistake
  expect resolved("<a xmlns='{names.xmlns_namespace}'/>") == xmlns_mistake
}

test "an address is refused just if it has over 2000 characters, however they're written" {
  count = each(1999..=2001)
  address = each("a", "é", "\u{1F600}", "&amp;", "&#x1F600;", "\t").repeat(count)
  tag = each("<b xmlns", "<b xmlns:unused", "<p:b xmlns:p")
  source = "<a x='{address}'>\n{tag}='{address}'/></a>"
  if count <= 2000 {
    expect read(source) succeeds
  } else {
    column = tag.cut(' ').0.size + 2
    expect resolved(source)
      == "2:{column}: a namespace's address can't be longer than 2000 characters"
  }
}

test "a marked value's names are resolved where they stand" {
  marks = [try Mark.parse("ref")]
  expect resolved(`<a ref=" p:x&#10;y " xmlns:p="1" other="p:x"/>`, marks)
    == `a @other=p:x @ref=[{1}x,y]`
  expect resolved(`<a xmlns="1" ref="x"><b xmlns="" ref="x"/><c ref=""/></a>`, marks)
    == `{1}a @ref=[{1}x] b @ref=[x] {1}c @ref=[]`
}

test "a marked value that isn't a list of declared names is refused" {
  marks = [try Mark.parse("ref")]
  expect resolved(`<a ref="p:x"/>`, marks) == "1:4: the prefix p of p:x isn't declared"
  expect resolved(`<a ref="x a/b"/>`, marks) == "1:4: ref is marked as names, but a/b isn't one"
}
