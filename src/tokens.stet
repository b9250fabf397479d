// XML's syntax: splits a document into tokens, and checks that it's well formed. Prefixes mean
// nothing yet at this level.
import scan
import ./escapes
import ./names { WrittenName }

pub data WrittenAttribute { name: WrittenName, value: Text, offset: Size }

// Texts and values have no escapes left in them.
pub type Token =
  | start(WrittenName, List<WrittenAttribute>)
  | end         // An empty-element tag gives a start and an end.
  | text(Text)  // This is all the text between two other tokens, and is never empty.
  | comment(Str)
  | instruction(target: Str, content: Str)
  | doctype

const spaces = ascii_set(" \t\n")
const ends_name = ascii_set(" \t\n<>/=?\"'[")
const ends_text = ascii_set("<&]")
const ends_value = ascii_set("<&\t\n\"'")

const in_encoding_name =
  ascii_set_where(c => c is 'a'..='z' | 'A'..='Z' | '0'..='9' | '.' | '_' | '-')

const public_id_signs = ascii_set(" \n-'()+,./:=?;!*#@$_%")

// Passes each token to `handle`, with its offset. The source's lines must end with LF alone.
pub fn each_token<E>(source: Str, handle: fn(take Token, Size) fails E) {
  var input = scan.new(source)
  _ = read_declaration(edit input)
  read_outside_root(edit input, handle)
  if input.rest.starts_with("<!DOCTYPE") {
    offset = input.offset()
    read_doctype(edit input)
    handle(:doctype, offset)
    read_outside_root(edit input, handle)
  }

  read_root(edit input, handle)
  read_outside_root(edit input, handle)
  if not input.is_at_end() {
    fail input.error("expected nothing more after the root element")
  }
}

// Reads the XML declaration, if one comes next, and returns the encoding that it names, if any.
pub fn read_declaration(edit input: scan.Scanner) -> Str? {
  start = input.offset()
  if input.rest.cut_in(spaces).0 != "<?xml" { return none }

  expect_text(edit input, "<?xml")
  version =
    read_setting(edit input, "version") else fail input.error_at(start, "expected a version")
  encoding = read_setting(edit input, "encoding")
  standalone = read_setting(edit input, "standalone")
  input.skip_while(spaces)
  expect_text(edit input, "?>")

  // XML 1.0 says to read any 1.x as if it were 1.0.
  minor = version.strip_prefix("1.") else ""
  if minor.is_empty() or not minor.bytes.all(byte => byte.is_digit()) {
    fail input.error_at(start, "XML version {version} isn't supported")
  }

  // The name is checked here, since nothing looks it up after a byte-order mark.
  if encoding is some(name) and not is_encoding_name(name) {
    fail input.error_at(start, "\"{name}\" isn't a valid name for an encoding")
  }

  if standalone is some(answer) and answer != "yes" and answer != "no" {
    fail input.error_at(start, "standalone must be yes or no")
  }

  encoding
}

fn is_encoding_name(name: Str) -> Bool {
  name.get(0) is some(first) and first.is_letter() and name.skip(0, in_encoding_name) == name.size
}

fn read_setting(edit input: scan.Scanner, name: Str) -> Str? {
  from input

  var ahead = input
  if not (eat_spaces(edit ahead) and ahead.eat(name)) { return none }
  input = ahead
  read_equals_sign(edit input)
  read_literal(edit input)
}

fn read_doctype(edit input: scan.Scanner) {
  expect_text(edit input, "<!DOCTYPE")
  expect_spaces(edit input)
  _ = read_name(edit input)
  input.skip_while(spaces)
  is_public = input.eat("PUBLIC")
  if is_public {
    expect_spaces(edit input)
    read_public_id(edit input)
  }

  if is_public or input.eat("SYSTEM") {
    expect_spaces(edit input)
    _ = read_literal(edit input)
  }

  // Entities and default attributes change what a document says, so they can't just be skipped.
  input.skip_while(spaces)
  if input.eat("[") {
    input.skip_while(spaces)
    while read_aside(edit input) is not none { input.skip_while(spaces) }
    if not input.eat("]") {
      fail input.error("declarations inside a DOCTYPE aren't supported")
    }

    input.skip_while(spaces)
  }

  expect_text(edit input, ">")
}

fn read_public_id(edit input: scan.Scanner) {
  after_quote = input.offset() + 1
  for at, byte in read_literal(edit input).bytes {
    if not (byte.is_letter() or byte.is_digit() or public_id_signs.has(byte)) {
      fail input.error_at(after_quote + at, "a public identifier can't have this character")
    }
  }
}

fn read_outside_root<E>(edit input: scan.Scanner, handle: fn(take Token, Size) fails E) {
  loop {
    input.skip_while(spaces)
    offset = input.offset()
    token = read_aside(edit input) else return
    handle(token, offset)
  }
}

// This is a loop and not a recursion, so that elements can nest to any depth.
fn read_root<E>(edit input: scan.Scanner, handle: fn(take Token, Size) fails E) {
  if not input.rest.starts_with("<") { fail input.error("expected the root element") }

  var open = List<WrittenName>()
  read_start_tag(edit input, edit open, handle)
  while open.last() is some(innermost) {
    offset = input.offset()
    text = read_text(edit input)
    if not text.is_empty() {
      handle(:text(text), offset)
    } else if input.is_at_end() {
      fail input.error("the document ends before </{innermost.spelling()}>")
    } else if input.rest.starts_with("</") {
      read_end_tag(edit input, innermost)
      _ = open.pop()
      handle(:end, offset)
    } else if read_aside(edit input) is some(token) {
      handle(token, offset)
    } else {
      read_start_tag(edit input, edit open, handle)
    }
  }
}

fn read_start_tag<E>(
  edit input: scan.Scanner,
  edit open: List<WrittenName>,
  handle: fn(take Token, Size) fails E,
) {
  offset = input.offset()
  expect_text(edit input, "<")
  name = read_name(edit input)
  handle(:start(name, read_attributes(edit input)), offset)

  end_offset = input.offset()
  if input.eat("/>") { return handle(:end, end_offset) }
  expect_text(edit input, ">")
  open.push(name)
}

fn read_end_tag(edit input: scan.Scanner, expected: WrittenName) {
  offset = input.offset()
  expect_text(edit input, "</")
  name = read_name(edit input)
  if name != expected {
    fail input.error_at(offset, "expected </{expected.spelling()}>, not </{name.spelling()}>")
  }

  input.skip_while(spaces)
  expect_text(edit input, ">")
}

fn read_attributes(edit input: scan.Scanner) -> List<WrittenAttribute> {
  var attributes = List<WrittenAttribute>()
  while eat_spaces(edit input) and input.peek_byte() is not ('>' | '/') {
    offset = input.offset()
    name = read_name(edit input)
    read_equals_sign(edit input)
    attributes.push(WrittenAttribute { name, value: read_value(edit input), offset })
  }

  attributes
}

fn read_value(edit input: scan.Scanner) -> Text {
  start = input.offset()
  quote = read_quote(edit input)
  var value = ""
  loop {
    value.add(input.eat_until_one_of(ends_value))
    if input.eat(quote) { return value }

    next = input.peek() else fail input.error_at(start, "this value has no closing {quote}")
    if next == '<' { fail input.error("a < in a value must be &lt;") }
    if next == '&' {
      value.push_char(escapes.read_reference(edit input))
    } else {
      // XML reads a tab or a line break in a value as a space, unless it's escaped.
      value.push_char(if next is '\t' | '\n' { ' ' } else { next })
      _ = input.next()
    }
  }
}

// Reads characters, references and CDATA sections, up to any other markup.
fn read_text(edit input: scan.Scanner) -> Text {
  var text = ""
  loop {
    text.add(input.eat_until_one_of(ends_text))
    if input.rest.starts_with("&") {
      text.push_char(escapes.read_reference(edit input))
    } else if input.rest.starts_with("]]>") {
      fail input.error("a ]]> in text must be ]]&gt;")
    } else if input.eat("]") {
      text.push(']')
    } else if input.rest.starts_with("<![CDATA[") {
      text.add(read_between(edit input, "<![CDATA[", "]]>"))
    } else {
      return text
    }
  }
}

// Reads a comment or a processing instruction, if one comes next.
fn read_aside(edit input: scan.Scanner) -> Token? {
  if input.rest.starts_with("<!--") { return read_comment(edit input) }
  if input.rest.starts_with("<?") { return read_instruction(edit input) }
  none
}

fn read_comment(edit input: scan.Scanner) -> Token {
  start = input.offset()
  comment = read_between(edit input, "<!--", "-->")
  if comment.contains("--") or comment.ends_with("-") {
    fail input.error_at(start, "a comment can't contain --")
  }

  :comment(comment)
}

fn read_instruction(edit input: scan.Scanner) -> Token {
  start = input.offset()
  (target, content) = read_between(edit input, "<?", "?>").cut_in(spaces)
  if not names.is_local_name(target) { fail input.error_at(start, "expected a name after <?") }
  if target.equals_no_case_ascii("xml") {
    fail input.error_at(start, "<?{target} is reserved for a declaration at the very start")
  }

  :instruction(target, (content else "").trim_start_chars(spaces))
}

fn read_name(edit input: scan.Scanner) -> WrittenName {
  start = input.offset()
  word = input.eat_until_one_of(ends_name)
  if word.is_empty() { fail input.error("expected a name") }
  WrittenName.parse(word) else fail input.error_at(start, "{word} isn't a valid name")
}

fn read_between(edit input: scan.Scanner, opening: Str, closing: Str) -> Str {
  from input

  start = input.offset()
  expect_text(edit input, opening)
  inside = input.eat_until_text(closing)
  if not input.eat(closing) {
    fail input.error_at(start, "this {opening} has no closing {closing}")
  }

  inside
}

// Reads quoted text in which references mean nothing.
fn read_literal(edit input: scan.Scanner) -> Str {
  start = input.offset()
  quote = read_quote(edit input)
  literal = input.eat_until_text(quote)
  if not input.eat(quote) {
    fail input.error_at(start, "this value has no closing {quote}")
  }

  literal
}

fn read_quote(edit input: scan.Scanner) -> Str {
  if input.eat("\"") { return "\"" }
  if input.eat("'") { return "'" }
  fail input.error("expected a value in quotes")
}

fn read_equals_sign(edit input: scan.Scanner) {
  input.skip_while(spaces)
  expect_text(edit input, "=")
  input.skip_while(spaces)
}

fn eat_spaces(edit input: scan.Scanner) -> Bool { not input.eat_while(spaces).is_empty() }

fn expect_spaces(edit input: scan.Scanner) {
  if not eat_spaces(edit input) { fail input.error("expected a space") }
}

fn expect_text(edit input: scan.Scanner, text: Str) {
  if not input.eat(text) { fail input.error("expected {text}") }
}
