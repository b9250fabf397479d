fn outcome(bytes: [u8]) -> Text {
  decode(bytes) catch e { "{e.line}:{e.column}: {e.message}" }
}

fn declaration(encoding: Str) -> Text { "<?xml version='1.0' encoding='{encoding}'?>" }

fn utf_16(units: [u16], is_big_endian: Bool) -> List<u8> {
  var bytes = List<u8>()
  for unit in units {
    if is_big_endian { bytes.put_be16(unit) } else { bytes.put_le16(unit) }
  }

  bytes
}

test "UTF-8 and UTF-16 are recognized, with a byte-order mark or without" {
  text = "<r>é€😀</r>"
  marked = each("", "\u{FEFF}") + text
  expect outcome(marked) == text
  expect outcome(utf_16(marked.to_utf16(), each(true, false))) == text
}

test "the first and last pairs of surrogates, and the units beside them, are decoded" {
  units: List<u16> = [0x3C, 0xD7FF, 0xD800, 0xDC00, 0xDBFF, 0xDFFF, 0xE000]
  expect outcome(utf_16(units, each(true, false))) == "<\u{D7FF}\u{10000}\u{10FFFF}\u{E000}"
}

test "an encoding's short name means the same as its full one" {
  (name, ending) = each(("utf8", "\u{80}"), ("Latin1", "Â\u{80}"), ("cp1252", "Â€"))
  expect outcome(declaration(name) + "\u{80}") == declaration(name) + ending
  expect outcome(declaration("ascii") + "\n\u{80}") == "2:1: this isn't valid US-ASCII"
}

test "a declaration chooses among the other encodings" {
  (name, ending) = each(("ISO-8859-1", "\u{80}\u{9F}é"), ("Windows-1252", "€Ÿé"))
  expect outcome(concat([declaration(name), [0x80, 0x9F, 0xE9]])) == declaration(name) + ending
}

test "a byte-order mark overrules a declaration" {
  text = declaration("ISO-8859-1") + "é"
  expect outcome("\u{FEFF}" + text) == text
}

test "every kind of line break becomes LF" {
  expect outcome("<?xml\r\nversion='1.0'?>\r\r\n\n\r") == "<?xml\nversion='1.0'?>\n\n\n\n"
  expect outcome(utf_16("<r>\r\n".to_utf16(), each(true, false))) == "<r>\n"
}

test "bytes that aren't in the encoding are refused, with their place" {
  expect outcome(concat(["<r>\r\né", [0xE9]])) == "2:2: this isn't valid UTF-8"
  expect outcome(declaration("US-ASCII") + "\né") == "2:1: this isn't valid US-ASCII"
  expect outcome(concat([declaration("cp1252"), "\n", [0x81]]))
    == "2:1: this isn't valid windows-1252"
  expect outcome(utf_16([0x3C, each(0xD800, 0xDC00), 0x3E], true))
    == "1:2: this isn't valid UTF-16BE"
  expect outcome(['<', 0, 'r']) == "1:2: this isn't valid UTF-16LE"
}

test "a forbidden character or a wrong encoding is refused" {
  expect outcome("<r>\u{1B}") == "1:4: XML doesn't allow the character U+001B"
  expect outcome("<r>\u{FFFF}") == "1:4: XML doesn't allow the character U+FFFF"
  expect outcome(declaration("Shift_JIS")) == "1:1: the encoding Shift_JIS isn't supported"
  expect outcome(declaration("utf-16"))
    == "1:1: the declaration says utf-16, but the file isn't in it"
}

test "a mistake in a declaration is placed and quoted by its characters" {
  expect outcome("<?xml version='1.0’ encoding='UTF-8'?>") == "1:31: expected ?>"
  expect outcome(declaration("UTF–8")) == `1:1: "UTF–8" isn't a valid name for an encoding`
}
