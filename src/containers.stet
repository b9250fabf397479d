// Decides which elements are containers, whose blank texts are only indentation.
import ./document { Attribute, Node }
import ./names { Name }
import ./spacing

// What an element would be if nothing around it were sealed.
pub type Kind =
  | container
  | exact   // It keeps its own texts, since it has no child element or xml:space says to.
  | sealed  // It keeps its own texts and all those inside it, since it holds words or is named.

data Open { start: Size, is_preserved: Bool }

// Returns each element's kind, at the index of its start. `kept` has the names from --keep-space.
pub fn find_kinds(nodes: [Node], kept: [Name]) -> List<Kind> {
  claim are_kinds(nodes, kept, nodes.size, result)

  var kinds = List.filled(nodes.size, Kind.exact), open = List<Open>()
  for index, node in nodes {
    invariant spacing.parent(nodes, index) == open.last()?.start
    invariant every level, each in open {
      each.start < index
        and spacing.parent(nodes, each.start) == open.get(level - 1)?.start
        and each.is_preserved == spacing.is_preserved(nodes, each.start)
    }

    match node {
      :start(name, attributes) => {
        if kept.has(name) { kinds[index] = :sealed }

        var is_inherited = false
        if open.last() is some(parent) {
          is_inherited = parent.is_preserved
          if not is_inherited and kinds[parent.start] == :exact { kinds[parent.start] = :container }
        }

        open.push(Open {
          start: index,
          is_preserved: preserves_space(attributes) else is_inherited,
        })
      }
      :end => _ = open.pop()
      :text(_) => if not is_blank(node) and open.last() is some(parent) {
        kinds[parent.start] = :sealed
      }
      :comment(_) | :instruction(_, _) => {}
    }
  }

  kinds
}

// Makes an element a container in both documents if it's one in either and holds words in the
// other, so that diff shows the words and not the indentation before them. Elements are paired by
// their order, which is right up to the first difference. Nothing after that is reported.
// Before it, an element that --keep-space names is sealed in both, and so stays sealed.
pub fn look_past_words(
  left: [Node],
  edit left_kinds: [Kind],
  right: [Node],
  edit right_kinds: [Kind],
) {
  left_starts = starts(left)
  right_starts = starts(right)
  for number in 0..min(left_starts.size, right_starts.size) {
    edit on_left = left_kinds[left_starts[number]]
    edit on_right = right_kinds[right_starts[number]]
    if on_left == :container and on_right == :sealed { on_right = :container }
    if on_right == :container and on_left == :sealed { on_left = :container }
  }
}

fn starts(nodes: [Node]) -> List<Size> {
  var found = List<Size>()
  for index, node in nodes {
    if node is :start(_, _) { found.push(index) }
  }

  found
}

// Returns, for each node, whether it's a child of a container or a container's end.
pub fn find_contents(nodes: [Node], kinds: [Kind]) -> List<Bool> {
  claim result.size == nodes.size
  claim every index, flag in result {
    flag
      == (spacing.parent(nodes, index) is some(start)
        and kind_in_place(nodes, kinds, start) == :container)
  }

  var is_contained = List<Bool>(), open = List<Kind>()
  spec var open_starts = List<Int>()
  for index, node in nodes {
    invariant spacing.parent(nodes, index) == open_starts.last()
    invariant open_starts.size == open.size and every level, start in open_starts {
      spacing.parent(nodes, start) == open_starts.get(level - 1)
        and open[level] == kind_in_place(nodes, kinds, start)
    }

    spec open_starts = match node {
      :start(_, _) => open_starts + [index]
      :end => open_starts[..max(open_starts.size - 1, 0)]
      else => open_starts
    }

    is_contained.push(open.last() is some(:container))
    if node is :end { _ = open.pop() }
    if node is :start(_, _) {
      open.push(if open.last() is some(:sealed) { :sealed } else { kinds[index] })
    }
  }

  is_contained
}

pub fn is_blank(node: Node) -> Bool {
  claim result == spacing.is_blank(node)

  node is :text(text) and text.bytes.all(byte => byte is ' ' | '\t' | '\n' | '\r')
}

// It's none if the element has no xml:space that counts.
fn preserves_space(attributes: [Attribute]) -> Bool? {
  claim (result == true) == spacing.has_space(attributes, "preserve")
  claim (result == false) == spacing.has_space(attributes, "default")

  space = try attributes.first_where(attribute => {
    attribute.name.local == "space" and attribute.name.namespace.value == names.xml_namespace
  })

  // If it's marked, its namespace can't matter, as a default one would give it any (see NOTES.md).
  match space.value {
    :text(text) => means_preserve(text)
    :names([name]) => means_preserve(name.local)
    :names(_) => none
  }
}

table means_preserve(value: Str) -> Bool? {
  "preserve" => true
  "default"  => false
  else       => none
}

// Each kind is what the first `count` nodes show it to be.
pub spec fn are_kinds(nodes: [Node], kept: [Name], count: Int, kinds: [Kind]) -> Bool {
  kinds.size == nodes.size and every element, kind in kinds {
    kind
      == if element >= count {
        Kind.exact
      } else if spacing.holds_words(nodes, count, element)
          or spacing.is_named(nodes, kept, element) {
            Kind.sealed
          } else if spacing.has_child_element(nodes, count, element)
              and not spacing.is_preserved(nodes, element) {
                Kind.container
              } else {
                Kind.exact
              }
  }
}

pub spec fn kind_in_place(nodes: [Node], kinds: [Kind], element: Int) -> Kind {
  decreases max(element, 0)

  if spacing.parent(nodes, element) is some(outer)
      and kind_in_place(nodes, kinds, outer) == :sealed {
    return :sealed
  }

  kinds.get(element) else :exact
}

pub proof fn kinds_give_containers(nodes: [Node], kept: [Name], kinds: [Kind], element: Int) {
  require are_kinds(nodes, kept, nodes.size, kinds) and 0 <= element < nodes.size
  decreases element
  claim (kind_in_place(nodes, kinds, element) == :sealed) == spacing.is_sealed(nodes, kept, element)

  if spacing.parent(nodes, element) is some(outer) {
    kinds_give_containers(nodes, kept, kinds, outer)
  }
}
