// Decides where each namespace is declared.
part proofs/placement

import ./document { Attribute, Node }
import ./names { Name }

// Returns the home of each namespace that's used, which is the innermost element that holds all of
// its uses. An element is given by the index of its start.
pub fn find_homes(nodes: [Node]) -> Map<Text, Size> {
  claim every namespace: Text {
    is_placed(nodes, nodes.size, namespace, result.get(namespace))
  }

  var homes = Map<Text, Size>(), open = List<Size>()
  for index, node in nodes {
    invariant lists_open(nodes, index, open)
    invariant every namespace: Text { is_placed(nodes, index, namespace, homes.get(namespace)) }

    spec open_before = open
    spec homes_before = homes
    if node is :end { _ = open.pop() }
    if node is :start(name, attributes) {
      open.push(index)
      add_uses(edit homes, name, attributes, open)
    }

    proof open_after_node(nodes, index, open_before, open)
    prove every namespace: Text {
      is_placed(nodes, index + 1, namespace, homes.get(namespace))
    } by {
      placed_after_node(
        nodes,
        index,
        open,
        namespace,
        homes_before.get(namespace),
        homes.get(namespace),
      )
    }
  }

  homes
}

fn add_uses(edit homes: Map<Text, Size>, name: Name, attributes: [Attribute], open: [Size]) {
  proved require is_rising(open)
  claim every namespace: Text {
    has_use = is_in(name, namespace) or any each in attributes { is_used_in(namespace, each) }
    is_updated((old homes).get(namespace), homes.get(namespace), open, has_use)
  }

  add_use(edit homes, name, open)
  for attribute in attributes { add_attribute(edit homes, attribute, open) }
}

fn add_attribute(edit homes: Map<Text, Size>, attribute: Attribute, open: [Size]) {
  proved require is_rising(open)
  claim every namespace: Text {
    has_use = is_used_in(namespace, attribute)
    is_updated((old homes).get(namespace), homes.get(namespace), open, has_use)
  }

  add_use(edit homes, attribute.name, open)
  :names(listed) = attribute.value else return
  for at, name in listed {
    invariant every namespace: Text {
      has_use = is_in(attribute.name, namespace) or any i in 0..at { is_in(listed[i], namespace) }
      is_updated((old homes).get(namespace), homes.get(namespace), open, has_use)
    }

    add_use(edit homes, name, open)
  }
}

// `open` lists the element that uses the name, after all those around it.
fn add_use(edit homes: Map<Text, Size>, name: Name, open: [Size]) {
  proved require is_rising(open)
  claim every namespace: Text {
    is_updated((old homes).get(namespace), homes.get(namespace), open, is_in(name, namespace))
  }

  if name.namespace.is_empty() { return }

  // An element that's still open holds the earlier uses if it started no later than their home.
  edit home = homes.get_or_insert(name.namespace.value, open[open.size - 1])
  earlier = home
  home = open[open.partition_point(start => start <= earlier) - 1]
}

// How many elements are open after the first `count` nodes.
pub spec fn depth(nodes: [Node], count: Int) -> Int {
  claim result >= 0

  if not 0 < count <= nodes.size { return 0 }
  match nodes[count - 1] {
    :start(_, _) => depth(nodes, count - 1) + 1
    :end => max(depth(nodes, count - 1) - 1, 0)
    else => depth(nodes, count - 1)
  }
}

// Whether an element starts at `element`, and is still open when the node at `index` is reached.
pub spec fn holds(nodes: [Node], element: Int, index: Int) -> Bool {
  0 <= element <= index <= nodes.size
    and nodes.get(element) is some(:start(_, _))
    and every count in element + 1..index + 1 { depth(nodes, count) > depth(nodes, element) }
}

// Whether the node has a name in the namespace: its own, an attribute's, or one in a marked value.
pub spec fn is_used_by(namespace: Str, node: Node) -> Bool {
  node is :start(name, attributes)
    and (is_in(name, namespace) or any attribute in attributes { is_used_in(namespace, attribute) })
}

spec fn is_used_in(namespace: Str, attribute: Attribute) -> Bool {
  is_in(attribute.name, namespace)
    or (attribute.value is :names(listed) and any name in listed { is_in(name, namespace) })
}

spec fn is_in(name: Name, namespace: Str) -> Bool {
  namespace != "" and name.namespace.value == namespace
}

// These three only look at the uses in the first `count` nodes.
pub spec fn is_used(nodes: [Node], count: Int, namespace: Str) -> Bool {
  any index, node in nodes { index < count and is_used_by(namespace, node) }
}

pub spec fn holds_uses(nodes: [Node], count: Int, namespace: Str, element: Int) -> Bool {
  every index, node in nodes {
    if index < count and is_used_by(namespace, node) { holds(nodes, element, index) }
  }
}

// Of two elements that hold the same node, the inner one starts later.
pub spec fn is_home(nodes: [Node], count: Int, namespace: Str, home: Int) -> Bool {
  is_used(nodes, count, namespace)
    and holds_uses(nodes, count, namespace, home)
    and every inner in home + 1..nodes.size { not holds_uses(nodes, count, namespace, inner) }
}

pub spec fn is_placed(nodes: [Node], count: Int, namespace: Str, home: Size?) -> Bool {
  match home {
    some(element) => is_home(nodes, count, namespace, element)
    none => not is_used(nodes, count, namespace)
  }
}
