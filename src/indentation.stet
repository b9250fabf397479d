// Finds the blank texts in containers, and replaces them with one stable indentation.
import ./containers { Kind }
import ./document { Node }
import ./names { Name }
import ./spacing

const spaces_per_level = 2
const max_spaces = 80

// Returns, for each node, whether it's a blank text in a container.
pub fn find(nodes: [Node], kinds: [Kind]) -> List<Bool> {
  claim result.size == nodes.size
  claim every index, flag in result { not flag or spacing.is_blank(nodes[index]) }

  is_contained = containers.find_contents(nodes, kinds)
  List.filled_by(nodes.size, index => is_contained[index] and containers.is_blank(nodes[index]))
}

// Gives each of a container's children, and its end tag, a line of its own.
pub fn indent(take nodes: List<Node>, kept: [Name]) -> List<Node> {
  // All that's dropped or added is blank text.
  claim spacing.substance(result) == spacing.substance(old nodes)

  // That only happens in containers, and none of the blank texts that they had is left.
  claim is_indented(old nodes, kept, (old nodes).size, result)

  is_contained = find_in_containers(nodes, kept)
  var indented = List<Node>(), depth = 0
  for index, node in take nodes {
    if node is :end { depth -= 1 }
    if is_contained[index] {
      if containers.is_blank(node) { continue }
      indented.push(line_break(depth))
    }

    if node is :start(_, _) { depth += 1 }
    indented.push(node)
  }

  indented
}

fn find_in_containers(nodes: [Node], kept: [Name]) -> List<Bool> {
  claim result.size == nodes.size
  claim every index, flag in result { flag == spacing.is_in_container(nodes, kept, index) }

  kinds = containers.find_kinds(nodes, kept)

  // A seal is passed down one parent at a time, both in the kinds and in the definition.
  prove every element in 0..nodes.size {
    (containers.kind_in_place(nodes, kinds, element) == :sealed)
      == spacing.is_sealed(nodes, kept, element)
  } by {
    containers.kinds_give_containers(nodes, kept, kinds, element)
  }

  containers.find_contents(nodes, kinds)
}

fn line_break(depth: Int) -> Node {
  claim spacing.is_blank(result)

  :text("\n" + " ".repeat(min(depth * spaces_per_level, max_spaces)))
}

// `indented` has the first `count` nodes. In a container, it lacks each blank text, and has one
// before each other node.
spec fn is_indented(nodes: [Node], kept: [Name], count: Int, indented: [Node]) -> Bool {
  if not 0 < count <= nodes.size { return indented.is_empty() }
  is_contained = spacing.is_in_container(nodes, kept, count - 1)
  if is_contained and spacing.is_blank(nodes[count - 1]) {
    return is_indented(nodes, kept, count - 1, indented)
  }

  start = indented.size - if is_contained { 2 } else { 1 }
  start >= 0
    and indented[indented.size - 1] == nodes[count - 1]
    and (not is_contained or spacing.is_blank(indented[start]))
    and is_indented(nodes, kept, count - 1, indented[..start])
}
