// A plain model of -c, -i, -k and -p for tests, which calls none of the program's code. What an
// option drops is left in the tree as a hole, so that every other node keeps its place in the file.
import random { Rng }
import ./model { Content, File, Label, Setting, Space, Tree, Wish }

const hole = Content.text("")

pub data Flags { comments: Bool, indent: Bool, keep: Bool, wishes: List<Wish> }

pub fn Flags.arguments(self) -> Text {
  var words: List<Text> = ["-n a"]
  if @comments { words.push("-c") }
  if @indent { words.push("-i") }
  if @keep { words.push(`-k {urn:shop}f`) }
  for wish in @wishes { words.push("-p {wish.argument()}") }
  words.join(" ")
}

pub fn random_flags(edit rng: Rng) -> Flags {
  Flags {
    comments: rng.below(2) == 0,
    indent: rng.below(5) > 0,
    keep: rng.below(2) == 0,
    wishes: if rng.below(2) == 0 { model.random_wishes(edit rng) } else { [] },
  }
}

// Unlike those of `model.random_file`, most of its texts are blank.
pub fn random_file(edit rng: Rng) -> File {
  root = Content.element(random_tree(edit rng, 3))
  File { content: if rng.below(4) == 0 { [model.random_aside(edit rng), root] } else { [root] } }
}

fn random_tree(edit rng: Rng, depth: Int) -> Tree {
  var attributes = List<Setting>(), content = List<Content>()
  if rng.below(6) == 0 {
    label = Label { space: :nowhere, local: "a" }
    attributes.push(Setting { label, text: "", names: [Label { space: :tax, local: "e" }] })
  }

  if rng.below(4) == 0 {
    text: Text = pick(edit rng, ["preserve", "preserve", "default", "default", "default "])
    attributes.push(Setting { label: Label { space: :xml, local: "space" }, text, names: [] })
  }

  for _ in 0..rng.below(5) {
    match rng.below(4) {
      0 => content.push(model.random_aside(edit rng))
      _ if depth > 0 => content.push(:element(random_tree(edit rng, depth - 1)))
      else => {}
    }
  }

  space = pick(edit rng, [Space.nowhere, Space.shop, Space.tax])
  label = Label { space, local: pick(edit rng, ["e", "f"]) }
  Tree { label, attributes, content: with_texts(edit rng, content) }
}

fn with_texts(edit rng: Rng, content: [Content]) -> List<Content> {
  var spaced = random_text(edit rng)
  for each in content { spaced += [each] + random_text(edit rng) }
  spaced
}

fn random_text(edit rng: Rng) -> List<Content> {
  match rng.below(14) {
    0 => [:text(pick(edit rng, ["é", " é\n", "\u{A0}"]))]
    1..=8 => [:text(pick(edit rng, [" ", "\n  ", "\t", "\r\n"]))]
    else => []
  }
}

fn pick<T: Copy>(edit rng: Rng, choices: [T]) -> T { choices[rng.below(choices.size)] }

// Gives some elements other texts, and a few of them other children.
pub fn disturb(edit content: List<Content>, edit rng: Rng) {
  for edit each in content {
    :element(tree) = edit each else continue
    disturb(edit tree.content, edit rng)
    children = tree.content.filter(child => child is not :text(_))
    match rng.below(24) {
      0..=4 => tree.content = with_texts(edit rng, children)
      5 => tree.content = with_texts(edit rng, children.filter(child => child is not :comment(_)))
      6 => tree.content = with_texts(edit rng, children.filter(child => child is not :element(_)))
      else => {}
    }
  }
}

fn without_comments(content: [Content]) -> List<Content> {
  var left = List<Content>()
  for each in content {
    previous = left.find_last_where(earlier => earlier != hole)
    match each {
      :comment(_) => left.push(hole)
      :element(tree) =>
        left.push(:element(Tree { ..tree, content: without_comments(tree.content) }))
      :text(text) if previous is some(at) and left[at] is :text(first) => {
        left[at] = :text(first + text)
        left.push(hole)
      }
      else => left.push(each)
    }
  }

  left
}

fn Flags.content_of(self, file: File) -> List<Content> {
  if @comments { without_comments(file.content) } else { file.content }
}

fn is_blank(content: Content) -> Bool {
  content is :text(text) and text.char_list().all(c => c is ' ' | '\t' | '\n' | '\r')
}

fn holds_words(tree: Tree) -> Bool {
  tree.content.any(each => each is :text(_) and not is_blank(each))
}

// `path` has an element, after all those around it.
fn Flags.is_container(self, path: [Tree]) -> Bool {
  spaces = path.flat_map(tree => tree.attributes.map(each => each.text))
  @indent
    and path[path.size - 1].content.any(each => each is :element(_))
    and not path.any(holds_words)
    and not (@keep and path.any(tree => tree.label == Label { space: :shop, local: "f" }))
    and spaces.last_where(value => value == "preserve" or value == "default") != "preserve"
}

pub fn Flags.tidy_form(self, file: File) -> Text {
  content = @content_of(file).filter(each => each != hole)
  File { content: content.map(each => @indented(each, [])) }.tidy_form(@wishes)
}

fn Flags.indented(self, content: Content, around: [Tree]) -> Content {
  :element(tree) = content else return content
  path = around + [tree]
  var children = tree.content.map(each => @indented(each, path))
  if @is_container(path) {
    line = Content.text("\n" + "  ".repeat(path.size))
    children = children.filter(each => not is_blank(each)).flat_map(each => [line, each])
    children.push(:text("\n" + "  ".repeat(around.size)))
  }

  :element(Tree { ..tree, content: children })
}

// Returns what diff compares of `file`. Each line of its meaning comes with that line's number in
// the whole file's meaning, and a last line stands for the file's end.
pub fn Flags.compared(self, file: File, other: File) -> List<(Int, Text)> {
  content = @stripped(@content_of(file), [], @content_of(other), [])
  lines = File { content }.meaning() + [""]
  List.filled_by(lines.size, at => (at, lines[at])).filter(line => line.1 != "{hole}")
}

// Each element is set against the one in the same position among the other file's.
fn Flags.stripped(
  self,
  content: [Content],
  around: [Tree],
  other: [Content],
  other_around: [Tree],
) -> List<Content> {
  var left = List<Content>(), partners = other.filter(each => each is :element(_))
  for each in content {
    :element(tree) = each else {
      left.push(each)
      continue
    }

    partner = if not partners.is_empty() and partners.remove(0) is :element(found) {
      found
    } else {
      tree
    }

    path = around + [@stand_in(tree, other_around + [partner])]
    other_path = other_around + [@stand_in(partner, around + [tree])]
    children = @stripped(tree.content, path, partner.content, other_path)
      .map(child => if is_blank(child) and @is_container(path) { hole } else { child })
    left.push(:element(Tree { ..tree, content: children }))
  }

  left
}

// If an element holds words where the other file has a container, it's judged by that one's
// content.
fn Flags.stand_in(self, tree: Tree, other_path: [Tree]) -> Tree {
  if not (holds_words(tree) and @is_container(other_path)) { return tree }
  Tree { ..tree, content: other_path[other_path.size - 1].content }
}
