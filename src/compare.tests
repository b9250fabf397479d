import ./reader

fn attributes(written: Str) -> List<Attribute> {
  :start(_, found) = reader.read("<a {written}/>").nodes[0] else panic("the root is first")
  found
}

test "the first mismatch may be past the end of one list" {
  expect first_mismatch("abc".bytes, "abc".bytes) is none
  expect first_mismatch("abcd".bytes, "axcy".bytes) == 1
  expect first_mismatch("ab".bytes, "abc".bytes) == 2
}

test "the first attribute by name that's changed or missing is found" {
  (left, right, name, left_value, right_value): (Str, Str, Str, Value?, Value?) = each(
    ("c='1' b='1' a='1'", "a='1' b='2' c='2'", "b", :text("1"), :text("2")),
    ("a='1' b='2'", "b='2'", "a", :text("1"), none),
    ("b='2'", "a='1' b='2'", "a", none, :text("1")),
    ("a='1'", "a='1' b='2'", "b", none, :text("2")),
  )
  expect first_attribute_difference(attributes(left), attributes(right))
    == AttributeDifference { name: Name("", name), left: left_value, right: right_value }
}

test "a path counts earlier siblings of the same name" {
  nodes = reader.read("<a><b><b/></b><c/><b><d/></b></a>").nodes
  expect [0, 1, 3, 6, 9, 10].map(count => path_after(nodes[..count])).join(" ")
    == "/ /a /a/b/b /a/c /a/b[2]/d /a/b[2]"
}
