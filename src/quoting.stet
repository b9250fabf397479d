// Shows a document's text in a report, on one line, with nothing in it hidden.
import unicode

const chars_before = 20
const max_chars = 60

// Quotes the part of `text` that's around its first difference from `other`.
pub fn excerpt(text: Str, other: Str) -> Text {
  start = max(text.common_prefix(other).char_count() - chars_before, 0)
  rest = text[text.first_chars(start).size..]
  shown = rest.first_chars(max_chars)
  before = if start > 0 { "..." } else { "" }
  after = if shown.size < rest.size { "..." } else { "" }
  "{before}\"{visible(shown)}\"{after}"
}

// Escapes whatever would be invisible, look like a plain space, or control the terminal.
pub fn visible(text: Str) -> Text {
  var shown = ""
  for c in text.chars {
    match c {
      '\n' => shown.add(`\n`)
      '\r' => shown.add(`\r`)
      '\t' => shown.add(`\t`)
      '\\' | '"' => shown.add("\\{c}")
      _ if is_hidden(c) => shown.add("\\u\{{Int(c).hex(4)}}")
      else => shown.push_char(c)
    }
  }

  shown
}

fn is_hidden(c: Char) -> Bool {
  not unicode.is_printable(c) or unicode.is_default_ignorable(c)
}

test "a long text is cut down to the part around the difference" {
  same = "é".repeat(100)
  expect excerpt("abc", "abd") == `"abc"`
  expect excerpt(same + "x" + same, same + "y") == "...\"{"é".repeat(20)}x{"é".repeat(39)}\"..."
  expect excerpt(same, same + "y") == "...\"{"é".repeat(20)}\""
}

test "hidden characters are spelled out" {
  expect visible("a \t\r\n\"\\\u{A0}\u{9B}\u{202E}é") == `a \t\r\n\"\\\u{00a0}\u{009b}\u{202e}é`
}
