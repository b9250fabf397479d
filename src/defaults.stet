// Decides whether a namespace can be the default one. XML has no way to write an attribute in it
// without a prefix, or a name in no namespace where it's in force.
import ./document { Attribute, Node }
import ./names { Name }
import ./prefixes
import ./wishes { Wishes }

// The exits are the elements that get xmlns="", each given by the index of its start.
pub data Default { namespace: Text, exits: Set<Size> }

// Returns the first of the namespaces that's wished to be the default, and can be.
pub fn choose(
  nodes: [Node],
  namespaces: [Text],
  homes: Map<Text, Size>,
  wished: Wishes,
) -> Default? {
  for namespace in namespaces {
    if prefixes.wish_for(namespace, wished) != "" { continue }
    exits = find_exits(nodes, namespace, homes[namespace]) else continue
    return Default { namespace, exits }
  }

  none
}

// Returns the outermost elements in the home that have a name in no namespace. It's none if the
// namespace would need a prefix too, or a second declaration.
fn find_exits(nodes: [Node], namespace: Str, home: Size) -> Set<Size>? {
  var exits = Set<Size>(), level = 0, exit_level: Int? = none
  for index in home..nodes.size {
    if nodes[index] is :end {
      level -= 1
      if level == 0 { break }
      if exit_level == level { exit_level = none }
    }

    :start(name, attributes) = nodes[index] else continue
    if attributes.any(each => each.name.namespace.value == namespace) { return none }
    if exit_level is none and has_name_in("", name, attributes) {
      exits.add(index)
      exit_level = level
    }

    if exit_level is not none and has_name_in(namespace, name, attributes) { return none }
    level += 1
  }

  exits
}

// This looks at the names that a default applies to: the element's, and those in marked values.
fn has_name_in(namespace: Str, element: Name, attributes: [Attribute]) -> Bool {
  element.namespace.value == namespace or attributes.any(attribute => {
    attribute.value is :names(listed) and listed.any(name => name.namespace.value == namespace)
  })
}
