// Escapes in text and in attribute values: every way to read one, and the one way to write it.
import scan
import ./names

// Attribute values are always written between double quotes.
pub type Place = content | attribute

// Returns whether a character can be in an XML 1.0 document, even by a reference.
pub fn is_allowed(c: Char) -> Bool {
  Int(c) is 0x9 | 0xA | 0xD | 0x20..=0xFFFD | 0x10000..=0x10FFFF
}

// Reads a reference such as `&amp;` or `&#xE9;`, and returns the character that it stands for.
pub fn read_reference(edit input: scan.Scanner) -> Char {
  start = input.offset()
  is_number = input.eat("&#")
  if not is_number { _ = input.eat("&") }
  word = input.eat_chars_while(names.continues_name)
  if not (is_number or names.is_local_name(word)) or not input.eat(";") {
    fail input.error_at(start, "an & that starts no reference must be &amp;")
  }

  if is_number {
    return numbered_char(word) else fail input.error_at(start, "&#{word}; isn't an XML character")
  }

  named_char(word) else fail input.error_at(start, "the entity &{word}; isn't defined")
}

table named_char(name: Str) -> Char? {
  "amp"  => '&'
  "lt"   => '<'
  "gt"   => '>'
  "quot" => '"'
  "apos" => '\''
  else   => none
}

fn numbered_char(number: Str) -> Char? {
  code = if number.strip_prefix("x") is some(hex) {
    try hex.parse_digits(16)
  } else {
    try number.parse_digits(10)
  }

  c = try Char.of(try u32.of(code))
  if is_allowed(c) { c } else { none }
}

// Appends the text, with the escapes that Canonical XML uses. Tabs and line breaks are escaped
// wherever a reader would otherwise turn them into something else.
pub fn write(edit out: List<u8>, text: [u8], place: Place) {
  claim out == old out + escaped(text, place)

  for byte in text {
    match byte {
      '&' => out.extend("&amp;")
      '<' => out.extend("&lt;")
      '\r' => out.extend("&#xD;")
      '>' if place == :content => out.extend("&gt;")
      '"' if place == :attribute => out.extend("&quot;")
      '\t' if place == :attribute => out.extend("&#x9;")
      '\n' if place == :attribute => out.extend("&#xA;")
      else => out.push(byte)
    }
  }
}

pub spec fn escaped(text: [u8], place: Place) -> [u8] {
  last = text.last() else return []
  escaped(text[..text.size - 1], place) + escaped_byte(last, place)
}

spec fn escaped_byte(byte: u8, place: Place) -> [u8] {
  match byte {
    '&' => "&amp;".bytes
    '<' => "&lt;".bytes
    '\r' => "&#xD;".bytes
    '>' if place == :content => "&gt;".bytes
    '"' if place == :attribute => "&quot;".bytes
    '\t' if place == :attribute => "&#x9;".bytes
    '\n' if place == :attribute => "&#xA;".bytes
    else => [byte]
  }
}

// What XML says that these bytes stand for. It's none if they hold another reference, or a
// character that a reader could take for markup or change into something else.
pub spec fn meaning(written: [u8], place: Place) -> [u8]? {
  if written.size == 0 { return some([]) }
  (byte, size) = try first_meaning(written, place)
  [byte] + try meaning(written[size..], place)
}

// The first byte that's meant, and the size of its spelling.
spec fn first_meaning(written: [u8], place: Place) -> (u8, Int)? {
  claim if result is some((_, size)) { 0 < size <= written.size }

  match written {
    ['&', 'a', 'm', 'p', ';', ..] => (0x26, 5)
    ['&', 'l', 't', ';', ..] => (0x3C, 4)
    ['&', 'g', 't', ';', ..] => (0x3E, 4)
    ['&', 'q', 'u', 'o', 't', ';', ..] => (0x22, 6)
    ['&', '#', 'x', '9', ';', ..] => (0x9, 5)
    ['&', '#', 'x', 'A', ';', ..] => (0xA, 5)
    ['&', '#', 'x', 'D', ';', ..] => (0xD, 5)
    [] | ['&' | '<' | '\r', ..] => none
    ['>', ..] if place == :content => none  // It could end a ]]>.
    ['"' | '\t' | '\n', ..] if place == :attribute => none
    [byte, ..] => (byte, 1)
  }
}

// Escaped text stands for just the text that it was made from, and can't break out of its place.
pub proof fn escaping_keeps_the_text(text: [u8], place: Place) {
  claim meaning(escaped(text, place), place) == text

  keeps_the_text_before(text, [], [], place)
}

proof fn keeps_the_text_before(text: [u8], rest: [u8], meant: [u8], place: Place) {
  require meaning(rest, place) == meant
  claim meaning(escaped(text, place) + rest, place) == text + meant

  if text.last() is some(last) {
    keeps_the_text_before(
      text[..text.size - 1],
      escaped_byte(last, place) + rest,
      [last] + meant,
      place,
    )
  }
}
