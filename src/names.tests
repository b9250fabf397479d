test "a written name is split at its colon" {
  expect WrittenName.parse("item") == WrittenName { prefix: "", local: "item" }
  expect WrittenName.parse("p-1:größe.2") == WrittenName { prefix: "p-1", local: "größe.2" }
  expect WrittenName.parse("名:_前") == WrittenName { prefix: "名", local: "_前" }
}

test "anything else isn't a name" {
  expect WrittenName.parse(each("", ":", "a:", ":a", "a:b:c", "1a", "a:1", "-a", "a b", "a×"))
    is none
}

test "a written name keeps its spelling" {
  text = each("a", "a:b")
  expect WrittenName.parse(text)?.spelling() == text
}

test "a resolved name is spelled with its namespace" {
  expect Name("urn:shop", "item").expanded() == `{urn:shop}item`
  expect Name("", "item").expanded() == "item"
}
