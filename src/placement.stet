// Decides where each namespace is declared.
import ./document { Node }
import ./names { Name }

// Returns the home of each namespace that's used, which is the innermost element that holds all of
// its uses. An element is given by the index of its start.
pub fn find_homes(nodes: [Node]) -> Map<Text, Size> {
  var homes = Map<Text, Size>(), open = List<Size>()
  for index, node in nodes {
    if node is :end { _ = open.pop() }
    :start(name, attributes) = node else continue
    open.push(index)
    add_use(edit homes, name, open)
    for attribute in attributes {
      add_use(edit homes, attribute.name, open)
      :names(listed) = attribute.value else continue
      for each in listed { add_use(edit homes, each, open) }
    }
  }

  homes
}

// `open` lists the element that uses the name, after all those around it.
fn add_use(edit homes: Map<Text, Size>, name: Name, open: [Size]) {
  if name.namespace.is_empty() { return }

  // An element that's still open holds the earlier uses if it started no later than their home.
  edit home = homes.get_or_insert(name.namespace.value, open[open.size - 1])
  earlier = home
  home = open[open.partition_point(start => start <= earlier) - 1]
}
