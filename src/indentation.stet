// Finds the blank texts in containers, and replaces them with one stable indentation.
import ./containers { Kind }
import ./document { Node }
import ./names { Name }

const spaces_per_level = 2
const max_spaces = 80

// Returns, for each node, whether it's a blank text in a container.
pub fn find(nodes: [Node], kinds: [Kind]) -> List<Bool> {
  is_contained = containers.find_contents(nodes, kinds)
  List.filled_by(nodes.size, index => is_contained[index] and containers.is_blank(nodes[index]))
}

// Gives each of a container's children, and its end tag, a line of its own.
pub fn indent(take nodes: List<Node>, kept: [Name]) -> List<Node> {
  is_contained = containers.find_contents(nodes, containers.find_kinds(nodes, kept))
  var indented = List<Node>(), depth = 0
  for index, node in take nodes {
    if node is :end { depth -= 1 }
    if is_contained[index] {
      if containers.is_blank(node) { continue }
      indented.push(line_break(depth))
    }

    if node is :start(_, _) { depth += 1 }
    indented.push(node)
  }

  indented
}

fn line_break(depth: Int) -> Node {
  :text("\n" + " ".repeat(min(depth * spaces_per_level, max_spaces)))
}
