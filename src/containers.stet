// Decides which elements are containers, whose blank texts are only indentation.
import ./document { Attribute, Node }
import ./names { Name }

// What an element would be if nothing around it were sealed.
pub type Kind =
  | container
  | exact   // It keeps its own texts, since it has no child element or xml:space says to.
  | sealed  // It keeps its own texts and all those inside it, since it holds words or is named.

data Open { start: Size, is_preserved: Bool }

// Returns each element's kind, at the index of its start. `kept` has the names from --keep-space.
pub fn find_kinds(nodes: [Node], kept: [Name]) -> List<Kind> {
  var kinds = List.filled(nodes.size, Kind.exact), open = List<Open>()
  for index, node in nodes {
    match node {
      :start(name, attributes) => {
        if kept.has(name) { kinds[index] = :sealed }

        var is_inherited = false
        if open.last() is some(parent) {
          is_inherited = parent.is_preserved
          if not is_inherited and kinds[parent.start] == :exact { kinds[parent.start] = :container }
        }

        open.push(Open {
          start: index,
          is_preserved: preserves_space(attributes) else is_inherited,
        })
      }
      :end => _ = open.pop()
      :text(_) => if not is_blank(node) and open.last() is some(parent) {
        kinds[parent.start] = :sealed
      }
      :comment(_) | :instruction(_, _) => {}
    }
  }

  kinds
}

// Makes an element a container in both documents if it's one in either and holds words in the
// other, so that diff shows the words and not the indentation before them. Elements are paired by
// their order, which is right up to the first difference. Nothing after that is reported.
// Before it, an element that --keep-space names is sealed in both, and so stays sealed.
pub fn look_past_words(
  left: [Node],
  edit left_kinds: [Kind],
  right: [Node],
  edit right_kinds: [Kind],
) {
  left_starts = starts(left)
  right_starts = starts(right)
  for number in 0..min(left_starts.size, right_starts.size) {
    edit on_left = left_kinds[left_starts[number]]
    edit on_right = right_kinds[right_starts[number]]
    if on_left == :container and on_right == :sealed { on_right = :container }
    if on_right == :container and on_left == :sealed { on_left = :container }
  }
}

fn starts(nodes: [Node]) -> List<Size> {
  var found = List<Size>()
  for index, node in nodes {
    if node is :start(_, _) { found.push(index) }
  }

  found
}

// Returns, for each node, whether it's a child of a container or a container's end.
pub fn find_contents(nodes: [Node], kinds: [Kind]) -> List<Bool> {
  var is_contained = List<Bool>(), open = List<Kind>()
  for index, node in nodes {
    is_contained.push(open.last() is some(:container))
    if node is :end { _ = open.pop() }
    if node is :start(_, _) {
      open.push(if open.last() is some(:sealed) { :sealed } else { kinds[index] })
    }
  }

  is_contained
}

pub fn is_blank(node: Node) -> Bool {
  node is :text(text) and text.bytes.all(byte => byte is ' ' | '\t' | '\n' | '\r')
}

// It's none if the element has no xml:space that counts.
fn preserves_space(attributes: [Attribute]) -> Bool? {
  space = try attributes.first_where(attribute => {
    attribute.name.local == "space" and attribute.name.namespace.value == names.xml_namespace
  })

  // If it's marked, its namespace can't matter, as a default one would give it any (see NOTES.md).
  match space.value {
    :text(text) => means_preserve(text)
    :names([name]) => means_preserve(name.local)
    :names(_) => none
  }
}

table means_preserve(value: Str) -> Bool? {
  "preserve" => true
  "default"  => false
  else       => none
}
