import random { Rng }
import ./input { Input }
import ./model { Content, File, Space, Wish }
import ./report
import ./wishes

fn marked() -> List<Mark> {
  model.mark_arguments.map(text => Mark.parse(text) else panic("the model's marks are valid"))
}

fn tidied(source: Str, wished: Wishes = Map()) -> Text {
  output = tidy(Input("", source, marked()).document.nodes, marked(), wished)
  output.bytes.into_text() else panic("the output is UTF-8")
}

// Changes one thing somewhere in the content, or by chance nothing.
fn disturb(edit content: List<Content>, edit rng: Rng) {
  at = rng.below(content.size + 1)
  if at == content.size { return content.push(model.random_aside(edit rng)) }

  match edit content[at] {
    :element(tree) => {
      other = model.random_tree(edit rng, Space.all, 0)
      match rng.below(12) {
        0 => tree.label = other.label
        1 => tree.attributes = other.attributes
        2 => for edit each in tree.attributes { each.names.reverse() }
        3 => tree.content = other.content
        4 => tree.content.reverse()
        else => disturb(edit tree.content, edit rng)
      }
    }
    :text(text) | :comment(text) | :instruction(text) => if rng.below(4) > 0 { text.add("é") }
  }
}

test "however a document is written, it gets the model's tidy form, which stays as it is" (
  seed: u64,
) {
  var rng = random.new(seed)
  file = model.random_file(edit rng, 3)
  expected = file.tidy_form()
  expect tidied(file.messy_form(edit rng).source) == expected
  expect tidied(expected) == expected
}

test "with any wishes, a document gets the model's tidy form, which stays as it is" (seed: u64) {
  var rng = random.new(seed)
  for _ in 0..10 {
    file = model.random_file(edit rng, 3)
    asked = model.random_wishes(edit rng)
    wished = wishes.parse(asked.map(wish => wish.argument()))
    expected = file.tidy_form(asked)
    expect tidied(file.messy_form(edit rng).source, wished) == expected
    expect tidied(expected, wished) == expected
  }
}

// In most random files, an attribute or a name in no namespace would rule out every default.
fn thin_out(edit content: List<Content>, edit rng: Rng) {
  for edit each in content {
    :element(tree) = edit each else continue
    tree.attributes.retain(
      setting => rng.below(if setting.label.space == :nowhere { 2 } else { 8 }) == 0
    )
    thin_out(edit tree.content, edit rng)
  }
}

test "a namespace is the default just when the model says that it can be" (seed: u64) {
  var rng = random.new(seed)
  spaces = [Space.nowhere, Space.shop, Space.shop, Space.tax, Space.tax]
  asked = [Wish { prefix: "", space: :tax }, Wish { prefix: "", space: :shop }]
  wished = wishes.parse(asked.map(wish => wish.argument()))
  for _ in 0..10 {
    var file = File { content: [:element(model.random_tree(edit rng, spaces, 3))] }
    thin_out(edit file.content, edit rng)
    expected = file.tidy_form(asked)
    expect tidied(file.messy_form(edit rng).source, wished) == expected
    expect tidied(expected, wished) == expected
  }
}

test "two documents differ, and tidy differently, just when their trees do" (seed: u64) {
  var rng = random.new(seed)
  file = model.random_file(edit rng, 2)
  var other = copy file
  disturb(edit other.content, edit rng)

  left = file.messy_form(edit rng).source
  right = other.messy_form(edit rng).source
  difference = report.first_difference(Input("L", left, marked()), Input("R", right, marked()))
  expect (difference is none) == (file.meaning() == other.meaning())
  expect (tidied(left) == tidied(right)) == (file.meaning() == other.meaning())
}

test "a report points to where each file first says something else" (seed: u64) {
  var rng = random.new(seed)
  file = model.random_file(edit rng, 2)
  var other = copy file
  while other.meaning() == file.meaning() or rng.below(2) == 0 {
    disturb(edit other.content, edit rng)
  }

  var first = 0
  while file.meaning().get(first) == other.meaning().get(first) { first += 1 }

  left = file.messy_form(edit rng)
  right = other.messy_form(edit rng)
  difference = try report.first_difference(
    Input("L", left.source, marked()),
    Input("R", right.source, marked()),
  )

  expect difference.lines()[1..].map(line => "{line.words().first() else ""}")
    == ["L:{left.places[first]}:", "R:{right.places[first]}:"]
}

test "the check rejects a changed name, a changed value and a broken document" {
  nodes = reader.read(`<a xmlns="1" x="2"/>`).nodes
  expect says(`<p:a xmlns:p="1" x="2"/>`, nodes, [])
  expect not says(each(`<a x="2"/>`, `<a xmlns="1" x="3"/>`, `<p:a x="2"/>`, ""), nodes, [])
}

test "the check rejects a changed text, comment, instruction or marked name" {
  source = "<e xmlns:p='urn:tax' a='p:rate'>text<!--comment--><?go now?></e>"
  nodes = reader.read(source, marked()).nodes
  expect says(source, nodes, marked())
  changed = source.replace(each("text", "comment", "go", "now", "tax", "rate"), "other")
  expect not says(changed, nodes, marked())
}

test "the check rejects an extra node and a missing one" {
  expect not says("<a/><!---->", reader.read("<a/>").nodes, [])
  expect not says("<a/>", reader.read("<a/><!---->").nodes, [])
}
