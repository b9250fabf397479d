test "a written name is split at its colon" {
  expect WrittenName.parse("item") == WrittenName { prefix: "", local: "item" }
  expect WrittenName.parse("p-1:größe.2") == WrittenName { prefix: "p-1", local: "größe.2" }
  expect WrittenName.parse("名:_前") == WrittenName { prefix: "名", local: "_前" }
}

test "anything else isn't a name" {
  expect WrittenName.parse(each("", ":", "a:", ":a", "a:b:c", "1a", "a:1", "-a", "a b", "a×"))
    is none
}

test "a written name keeps its spelling" {
  text = each("a", "a:b")
  expect WrittenName.parse(text)?.spelling() == text
}

test "a resolved name is spelled with its namespace" {
  expect Name("urn:shop", "item").expanded() == `{urn:shop}item`
  expect Name("", "item").expanded() == "item"
}

// These are the two ends of each range in rules 4 and 4a of XML 1.0, fifth edition, less the colon.
const start_ranges: List<(Int, Int)> = [
  (0x41, 0x5A),
  (0x5F, 0x5F),
  (0x61, 0x7A),
  (0xC0, 0xD6),
  (0xD8, 0xF6),
  (0xF8, 0x2FF),
  (0x370, 0x37D),
  (0x37F, 0x1FFF),
  (0x200C, 0x200D),
  (0x2070, 0x218F),
  (0x2C00, 0x2FEF),
  (0x3001, 0xD7FF),
  (0xF900, 0xFDCF),
  (0xFDF0, 0xFFFD),
  (0x10000, 0xEFFFF),
]

const later_ranges: List<(Int, Int)> = [
  (0x2D, 0x2E),
  (0x30, 0x39),
  (0xB7, 0xB7),
  (0x300, 0x36F),
  (0x203F, 0x2040),
]

test "a name may have just the characters that the standard lists" {
  for code in 0..=0x10FFFF {
    c = Char.of(u32(code)) else continue
    may_start = start_ranges.any(((low, high)) => low <= code <= high)
    may_follow = may_start or later_ranges.any(((low, high)) => low <= code <= high)
    expect (code, starts_name(c), continues_name(c)) == (code, may_start, may_follow)
  }
}
