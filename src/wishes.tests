test "the address is all that follows the first =, and its last prefix counts" {
  expect parse(["a=urn:1", "Z.1= ?v=1&amp;", "é=urn:1", "=="])
    == Map.of_pairs([("urn:1", "é"), (" ?v=1&amp;", "Z.1"), ("=", "")])
}

test "a wish needs an address, and a prefix that may be declared" {
  bad = each("", "urn:1", "=", "a=", "1a=1", "-a=1", "a b=1", " =1", "a:b=1", "xml=1", "XmLns=1")
  expect parse(["a=1", bad, "b=1"]) fails BadWish { .. }
}
