import ./names

fn reference(text: Str) -> Char {
  var input = scan.new(text)
  read_reference(edit input)
}

fn written(text: Str, place: Place) -> Text {
  var out = List<u8>()
  write(edit out, text, place)
  out.into_text() else panic("only ASCII is replaced")
}

test "every spelling of a character reads as that character" {
  expect reference(each("&lt;", "&#60;", "&#x3c;", "&#x3C;", "&#0000000000000000000000060;")) == '<'
  expect ["&amp;", "&gt;", "&quot;", "&apos;", "&#x1F600;"].map(text => reference(text))
    == "&>\"'😀".char_list()
}

test "a malformed or unknown reference is refused" {
  text = each("&", "&amp", "& ;", "&;", "&nbsp;", "&LT;", "&#;", "&#x;", "&#X41;", "&#-1;", "&#4a;")
  expect reference(text) fails scan.ParseError { offset: 0, .. }
}

test "an & is called an undefined entity just if a name and a semicolon follow it" (c: Char) {
  word = each("{c}", "a{c}", "{c}a")
  if c is '#' | ';' { return }  // These would start a number, or end the name.

  var message = ""
  _ = reference("&{word};") catch e { message = e.message }
  if names.is_local_name(word) {
    expect message == "the entity &{word}; isn't defined"
  } else {
    expect message == "an & that starts no reference must be &amp;"
  }
}

test "a reference to a character that XML forbids is refused" {
  number = each("0", "x1F", "xD800", "xFFFE", "x110000", "x100000041", "99999999999999999999")
  expect reference("&#{number};") fails scan.ParseError { offset: 0, .. }
}

test "the first and last of each range of allowed characters can be referred to" {
  code = each(0x9, 0xA, 0xD, 0x20, 0xD7FF, 0xE000, 0xFFFD, 0x10000, 0x10FFFF)
  expect Int(reference("&#{code};")) == code
}

test "text and attribute values each have one escaped form" {
  text = "&<>\"'\t\n\ré"
  expect written(text, :content) == "&amp;&lt;&gt;\"'\t\n&#xD;é"
  expect written(text, :attribute) == "&amp;&lt;>&quot;'&#x9;&#xA;&#xD;é"
}
