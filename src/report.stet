// Words the first difference between two documents, or why there may be one that can't be seen.
import ./compare
import ./document { Node, Value }
import ./doubts
import ./input { Input }
import ./names { Name }
import ./quoting

const names_around = 2

// Where the difference is, what it's in, and what each side has there.
data Difference { path: Text, subject: Text, left: Text, right: Text }

pub fn first_difference(left: Input, right: Input) -> Text? {
  // There's a report exactly when the documents say different things.
  claim (result is none) == (left.document.nodes == right.document.nodes)

  // It describes the first node that differs, and gives that node's line and column in each file.
  claim every first: Size {
    if compare.is_first_mismatch(left.document.nodes, right.document.nodes, first) {
      what = describe(left.document.nodes, right.document.nodes, first)
      heading = "{what.path}: {what.subject} differs\n".bytes
      result is some(report)
        and report.bytes == heading + side(left, first, what.left) + side(right, first, what.right)
    }
  }

  at = try compare.first_mismatch(left.document.nodes, right.document.nodes)
  difference = describe(left.document.nodes, right.document.nodes, at)
  """
    {difference.path}: {difference.subject} differs
      {left.place_of_node(at)}: {difference.left}
      {right.place_of_node(at)}: {difference.right}

    """
}

spec fn side(file: Input, at: Size, shown: Str) -> [u8] {
  "  ".bytes + file.place_of(at) + ": {shown}\n".bytes
}

// It's for two documents that have no difference to report.
pub fn first_doubt(left: Input, right: Input) -> Text? {
  claim (result is none) == (doubts.first_doubt(left.document, right.document) is none)

  doubt = try doubts.first_doubt(left.document, right.document)
  subject = doubt.attribute.map(name => "the attribute {show_name(name)}") else "the text"
  on_left = "{show_address(doubt.clash.left)} at {left.place_of_node(doubt.node)}"
  on_right = "{show_address(doubt.clash.right)} at {right.place_of_node(doubt.node)}"
  "{subject} seems to use {show_prefix(doubt.clash.prefix)}, which is {on_left} and {on_right}"
}

fn show_prefix(prefix: Str) -> Text {
  if prefix.is_empty() { "the default namespace" } else { "the prefix {quoting.visible(prefix)}" }
}

fn show_address(address: Str) -> Text {
  if address.is_empty() { "none" } else { "\"{quoting.visible(address)}\"" }
}

fn describe(left: [Node], right: [Node], at: Size) -> Difference {
  if left.get(at) is some(:start(left_name, left_attributes))
      and right.get(at) is some(:start(right_name, right_attributes))
      and left_name == right_name {
    attribute = compare.first_attribute_difference(left_attributes, right_attributes)
      else panic("starts with the same name can only differ in their attributes")
    return Difference {
      path: show_path(left[..at + 1]),
      subject: "the attribute {show_name(attribute.name)}",
      left: show_value(attribute.left, attribute.right),
      right: show_value(attribute.right, attribute.left),
    }
  }

  Difference {
    path: show_path(left[..at]),
    subject: "the content",
    left: show_node(left.get(at), right.get(at)),
    right: show_node(right.get(at), left.get(at)),
  }
}

fn show_path(nodes: [Node]) -> Text { quoting.visible(compare.path_after(nodes)) }

fn show_value(value: Value?, other: Value?) -> Text {
  match value {
    none => "no such attribute"
    some(:text(text)) =>
      quoting.excerpt(text, if other is some(:text(other_text)) { other_text } else { "" })
    some(:names([])) => "no names"
    some(:names(listed)) =>
      show_names(listed, if other is some(:names(other_listed)) { other_listed } else { [] })
  }
}

// Shows the part of the list that's around its first difference from `other`.
fn show_names(listed: [Name], other: [Name]) -> Text {
  at = compare.first_mismatch(listed, other) else panic("only values that differ are shown")
  start = max(at - names_around, 0)
  end = min(at + 1 + names_around, listed.size)
  before = if start > 0 { "... " } else { "" }
  after = if end < listed.size { " ..." } else { "" }
  before + listed[start..end].map(name => show_name(name)).join(" ") + after
}

fn show_node(node: read Node?, other: read Node?) -> Text {
  excerpt = quoting.excerpt(text_of(node), text_of(other))
  match node {
    none => "the end of the document"
    some(:start(name, _)) => "element {show_name(name)}"
    some(:end) => "the end of the element"
    some(:text(_)) => "text {excerpt}"
    some(:comment(_)) => "comment {excerpt}"
    some(:instruction(target, _)) => "instruction {quoting.visible(target)} {excerpt}"
  }
}

fn text_of(node: read Node?) -> Str {
  match node {
    some(:text(text) | :comment(text) | :instruction(_, text)) => text
    some(:start(_, _) | :end) | none => ""
  }
}

fn show_name(name: Name) -> Text { quoting.visible(name.expanded()) }
