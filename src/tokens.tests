// Lists the tokens in a short form, or else returns the mistake and its place.
fn outline(source: Str) -> Text {
  var parts = List<Text>()
  each_token(source, (token, _) => parts.push(describe(token))) catch e {
    return "{e.line}:{e.column}: {e.message}"
  }

  parts.join("|")
}

fn describe(token: Token) -> Text {
  match token {
    :start(name, attributes) =>
      name.spelling() + attributes.map(a => " {a.name.spelling()}={a.value}").join("")
    :end => "/"
    :text(text) => "'{text}'"
    :comment(comment) => "!{comment}"
    :instruction(target, content) => "?{target}({content})"
    :doctype => "DOCTYPE"
  }
}

test "a document is split into tokens" {
  expect outline("<!--a-->\n<p:r x = '1' q:y=\"2\" >hi<e/><?go  now ?></p:r >\n<?end?>")
    == "!a|p:r x=1 q:y=2|'hi'|e|/|?go(now )|/|?end()"
}

test "characters, references and CDATA sections join into one text" {
  expect outline("<r>a]]&gt;<![CDATA[<&]]]>&#98;></r>") == "r|'a]]><&]b>'|/"
  expect outline("<r><![CDATA[]]><e/><![CDATA[]]></r>") == "r|e|/|/"
}

test "a tab or a line break in a value is a space, unless it's escaped" {
  expect outline("<r a='\t\n&#9;&#10;\">' b=\"'\"/>") == "r a=  \t\n\"> b='|/"
}

test "each mistake is reported with its place" {
  (source, message) = each(
    ("", "1:1: expected the root element"),
    ("hi<r/>", "1:1: expected the root element"),
    ("</r>", "1:2: expected a name"),
    ("<r/><r/>", "1:5: expected nothing more after the root element"),
    ("<r>\n<e>", "2:4: the document ends before </e>"),
    ("<r>\n é</p:r>", "2:3: expected </r>, not </p:r>"),
    ("<r></r a>", "1:8: expected >"),
    ("<a:b:c/>", "1:2: a:b:c isn't a valid name"),
    ("<r a/>", "1:5: expected ="),
    ("<r a=1/>", "1:6: expected a value in quotes"),
    ("<r a='1'b='2'/>", "1:9: expected >"),
    ("<r a='1/>", "1:6: this value has no closing '"),
    ("<r a='<'/>", "1:7: a < in a value must be &lt;"),
    ("<r>a & b</r>", "1:6: an & that starts no reference must be &amp;"),
    ("<r>&product.name;</r>", "1:4: the entity &product.name; isn't defined"),
    ("<r>]]></r>", "1:4: a ]]> in text must be ]]&gt;"),
    ("<r><![CDATA[</r>", "1:4: this <![CDATA[ has no closing ]]>"),
    ("<r><!-- a -- b --></r>", "1:4: a comment can't contain --"),
    ("<r><!-- a ---></r>", "1:4: a comment can't contain --"),
    ("<r><!--></r>", "1:4: this <!-- has no closing -->"),
    ("<r><? a?></r>", "1:4: expected a name after <?"),
    ("<r><?XML a?></r>", "1:4: <?XML is reserved for a declaration at the very start"),
  )
  expect outline(source) == message
}

test "the XML declaration is read, and gives no token" {
  declaration = each(
    `<?xml version="1.0"?>`,
    "<?xml\nversion = '1.1' encoding='x' standalone='no' ?>",
    "<?xml version='1.99999999999999999999' encoding='Az09._-'?>",
  )
  expect outline(declaration + "<r/>") == "r|/"
  expect outline("<?xml-stylesheet a?><r/>") == "?xml-stylesheet(a)|r|/"
}

test "a DOCTYPE may point to a DTD" {
  doctype = each("<!DOCTYPE r>", "<!DOCTYPE r SYSTEM 'a>b'>", `<!DOCTYPE p:r PUBLIC "a" "b" [ ] >`)
  expect outline("<!--a-->{doctype}<!--b--><r/>") == "!a|DOCTYPE|!b|r|/"
}

test "comments and instructions between a DOCTYPE's brackets are part of it" {
  inside = each("<!-- none ]> yet -->", "<?go ]>?>", "\n<!--a--> <?b?><!--c-->\n")
  expect outline("<!DOCTYPE r [{inside}]><r/>") == "DOCTYPE|r|/"
  expect outline("<!DOCTYPE r [<!--a--><!ENTITY e 'x'>]><r/>")
    == "1:22: declarations inside a DOCTYPE aren't supported"
}

test "a public identifier may have letters, digits and some signs" {
  expect outline("<!DOCTYPE r PUBLIC \"azAZ09 \n-'()+,./:=?;!*#@$_%\" '\{é}'><r/>") == "DOCTYPE|r|/"
}

test "each mistake before the root is reported with its place" {
  (prolog, message) = each(
    ("<?xml encoding='UTF-8'?>", "1:1: expected a version"),
    ("<?xml version='2.0'?>", "1:1: XML version 2.0 isn't supported"),
    ("<?xml version='1.'?>", "1:1: XML version 1. isn't supported"),
    ("<?xml version='1.0a'?>", "1:1: XML version 1.0a isn't supported"),
    ("<?xml version='1.0' encoding=''?>", `1:1: "" isn't a valid name for an encoding`),
    ("<?xml version='1.0' encoding='8bit'?>", `1:1: "8bit" isn't a valid name for an encoding`),
    ("<?xml version='1.0' encoding='a !'?>", `1:1: "a !" isn't a valid name for an encoding`),
    ("<?xml version='1.0' standalone='maybe'?>", "1:1: standalone must be yes or no"),
    ("<?xml version='1.0'encoding='UTF-8'?>", "1:20: expected ?>"),
    (" <?xml version='1.0'?>", "1:2: <?xml is reserved for a declaration at the very start"),
    ("<!DOCTYPE r PUBLIC 'a'>", "1:23: expected a space"),
    (`<!DOCTYPE r PUBLIC "{}" "x">`, "1:21: a public identifier can't have this character"),
    ("<!DOCTYPE r PUBLIC 'a\n\t' 'x'>", "2:1: a public identifier can't have this character"),
    ("<!DOCTYPE r PUBLIC 'aé' 'x'>", "1:22: a public identifier can't have this character"),
    ("<!DOCTYPE r SYSTEM 'a>", "1:20: this value has no closing '"),
    ("<!DOCTYPE r [<!ENTITY e 'x'>]>", "1:14: declarations inside a DOCTYPE aren't supported"),
  )
  expect outline(prolog + "<r/>") == message
}
