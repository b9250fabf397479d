import random { Rng }
import ./input { Input }
import ./model { Tree }
import ./names { Name }
import ./report

fn marked() -> List<Mark> { [Mark { element: none, attribute: Name("", "a") }] }

fn tidied(source: Str) -> Text {
  output = tidy(Input("", source, marked()).document.nodes, marked())
  output.into_text() else panic("the output is UTF-8")
}

// Changes one thing somewhere in the tree, or by chance nothing.
fn disturb(edit tree: Tree, edit rng: Rng) {
  if tree.children.size > 0 and rng.below(3) > 0 {
    return disturb(edit tree.children[rng.below(tree.children.size)], edit rng)
  }

  other = model.random_tree(edit rng, 0)
  match rng.below(5) {
    0 => tree.label = other.label
    1 => tree.attributes = other.attributes
    2 => tree.refers_to = other.refers_to
    3 => tree.text = other.text
    else => tree.children.reverse()
  }
}

test "however a document is written, it gets the model's tidy form, which stays as it is" (
  seed: u64,
) {
  var rng = random.new(seed)
  tree = model.random_tree(edit rng, 3)
  expected = `<?xml version="1.0" encoding="UTF-8"?>` + "\n{tree.tidy_form()}\n"
  expect tidied(tree.messy_form(edit rng)) == expected
  expect tidied(expected) == expected
}

test "two documents differ, and tidy differently, just when their trees do" (seed: u64) {
  var rng = random.new(seed)
  tree = model.random_tree(edit rng, 2)
  var other = copy tree
  disturb(edit other, edit rng)

  left = tree.messy_form(edit rng)
  right = other.messy_form(edit rng)
  difference = report.first_difference(Input("L", left, marked()), Input("R", right, marked()))
  expect (difference is none) == (tree == other)
  expect (tidied(left) == tidied(right)) == (tree == other)
}

test "the check rejects a changed name, a changed value and a broken document" {
  nodes = reader.read(`<a xmlns="1" x="2"/>`).nodes
  expect says(`<p:a xmlns:p="1" x="2"/>`, nodes, [])
  expect not says(each(`<a x="2"/>`, `<a xmlns="1" x="3"/>`, `<p:a x="2"/>`, ""), nodes, [])
}

test "the check rejects an extra node and a missing one" {
  expect not says("<a/><!---->", reader.read("<a/>").nodes, [])
  expect not says("<a/>", reader.read("<a/><!---->").nodes, [])
}
