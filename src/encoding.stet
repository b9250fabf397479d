// Turns a file's bytes into the characters that XML's syntax is defined on.
import scan
import ./escapes
import ./tokens

table Encoding  | title: Str {
  utf_8         | "UTF-8"
  utf_16_big    | "UTF-16BE"
  utf_16_little | "UTF-16LE"
  ascii         | "US-ASCII"
  latin_1       | "ISO-8859-1"
  windows_1252  | "windows-1252"
}

// These are the encodings that are known by a declaration. UTF-16 is known by its first bytes.
table declarable(lower_case_name: Str) -> Encoding? {
  "utf-8" or "utf8"          => :utf_8
  "us-ascii" or "ascii"      => :ascii
  "iso-8859-1" or "latin1"   => :latin_1
  "windows-1252" or "cp1252" => :windows_1252
  else                       => none
}

// Windows-1252 has these for the bytes 0x80 to 0x9F. A ? marks a byte that it doesn't define.
const windows_1252_extras: List<Char> = "€?‚ƒ„…†‡ˆ‰Š‹Œ?Ž??‘’“”•–—˜™š›œ?žŸ".char_list()

// Returns the text with no byte-order mark, and with every line ending in LF alone.
pub fn decode(bytes: [u8]) -> Text {
  (encoding, body) = detect(bytes)
  var text = "", at = 0
  text.reserve(body.size)
  while at < body.size {
    (c, size) =
      char_at(body, at, encoding) else fail error_after(text, "this isn't valid {encoding.title}")
    if not escapes.is_allowed(c) {
      fail error_after(text, "XML doesn't allow the character U+{Int(c).hex(4).upper_ascii()}")
    }

    text.push_char(if c == '\r' { '\n' } else { c })
    at += size
    if c == '\r' and char_at(body, at, encoding) is some(('\n', line_feed_size)) {
      at += line_feed_size
    }
  }

  text
}

// Returns the encoding, and the bytes after any byte-order mark. A mark overrules a declaration.
fn detect(bytes: [u8]) -> (Encoding, [u8]) {
  match bytes {
    [0xEF, 0xBB, 0xBF, ..] => (:utf_8, bytes[3..])
    [0xFE, 0xFF, ..] => (:utf_16_big, bytes[2..])
    [0xFF, 0xFE, ..] => (:utf_16_little, bytes[2..])
    [0, '<', ..] => (:utf_16_big, bytes)
    ['<', 0, ..] => (:utf_16_little, bytes)
    else => (declared_encoding(bytes), bytes)
  }
}

fn declared_encoding(bytes: [u8]) -> Encoding {
  // A valid declaration is all ASCII, and has no > before its end. A broken one is read as UTF-8.
  head = with_line_feeds(bytes.first_items(bytes.find_or_end('>') + 1).utf8_lossy())
  var input = scan.new(head)
  name = tokens.read_declaration(edit input) else return :utf_8
  if name.lower_ascii().starts_with("utf-16") {
    fail input.error_at(0, "the declaration says {name}, but the file isn't in it")
  }

  declarable(name.lower_ascii()) else fail input.error_at(0, "the encoding {name} isn't supported")
}

fn with_line_feeds(text: Str) -> Text { text.replace("\r\n", "\n").replace("\r", "\n") }

// Returns a character and its size, or none if the bytes aren't one.
fn char_at(bytes: [u8], at: Size, encoding: Encoding) -> (Char, Int)? {
  byte = try bytes.get(at)
  match encoding {
    :utf_8 => bytes.decode_char(at)
    :utf_16_big => utf_16_char(bytes.be16(at), bytes.be16(at + 2))
    :utf_16_little => utf_16_char(bytes.le16(at), bytes.le16(at + 2))
    :ascii => if byte < 0x80 { (Char(byte), 1) } else { none }
    :latin_1 => (Char(byte), 1)
    :windows_1252 => (try windows_1252_char(byte), 1)
  }
}

fn utf_16_char(first: u16?, second: u16?) -> (Char, Int)? {
  high = u32(try first)
  if high is not 0xD800..=0xDBFF { return (try Char.of(high), 2) }

  low = u32(try second)
  if low is not 0xDC00..=0xDFFF { return none }
  (try Char.of(0x10000 + (high - 0xD800) * 0x400 + (low - 0xDC00)), 4)
}

fn windows_1252_char(byte: u8) -> Char? {
  if byte is not 0x80..=0x9F { return Char(byte) }
  c = windows_1252_extras[byte - 0x80]
  if c == '?' { none } else { c }
}

fn error_after(text: Str, message: Str) -> scan.ParseError {
  scan.new(text).error_at(text.size, message)
}
