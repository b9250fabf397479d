// Escapes in text and in attribute values: every way to read one, and the one way to write it.
import scan

// Attribute values are always written between double quotes.
pub type Place = content | attribute

// Returns whether a character can be in an XML 1.0 document, even by a reference.
pub fn is_allowed(c: Char) -> Bool {
  Int(c) is 0x9 | 0xA | 0xD | 0x20..=0xFFFD | 0x10000..=0x10FFFF
}

const digits_and_letters = ascii_set_where(c => c is '0'..='9' | 'a'..='z' | 'A'..='Z')

// Reads a reference such as `&amp;` or `&#xE9;`, and returns the character that it stands for.
pub fn read_reference(edit input: scan.Scanner) -> Char {
  start = input.offset()
  is_number = input.eat("&#")
  if not is_number { _ = input.eat("&") }
  word = input.eat_while(digits_and_letters)
  if not input.eat(";") {
    fail input.error_at(start, "an & that starts no reference must be &amp;")
  }

  if is_number {
    return numbered_char(word) else fail input.error_at(start, "&#{word}; isn't an XML character")
  }

  named_char(word) else fail input.error_at(start, "the entity &{word}; isn't defined")
}

table named_char(name: Str) -> Char? {
  "amp"  => '&'
  "lt"   => '<'
  "gt"   => '>'
  "quot" => '"'
  "apos" => '\''
  else   => none
}

fn numbered_char(number: Str) -> Char? {
  code = if number.strip_prefix("x") is some(hex) {
    try hex.parse_digits(16)
  } else {
    try number.parse_digits(10)
  }

  c = try Char.of(try u32.of(code))
  if is_allowed(c) { c } else { none }
}

// Appends the text, with the escapes that Canonical XML uses. Tabs and line breaks are escaped
// wherever a reader would otherwise turn them into something else.
pub fn write(edit out: List<u8>, text: [u8], place: Place) {
  for byte in text {
    match byte {
      '&' => out.extend("&amp;")
      '<' => out.extend("&lt;")
      '\r' => out.extend("&#xD;")
      '>' if place == :content => out.extend("&gt;")
      '"' if place == :attribute => out.extend("&quot;")
      '\t' if place == :attribute => out.extend("&#x9;")
      '\n' if place == :attribute => out.extend("&#xA;")
      else => out.push(byte)
    }
  }
}
