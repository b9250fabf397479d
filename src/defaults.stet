// Decides whether a namespace can be the default one. XML has no way to write an attribute in it
// without a prefix, or a name in no namespace where it's in force.
import ./document { Attribute, Node }
import ./names { Name }
import ./placement
import ./prefixes
import ./wishes { Wishes }

// The exits are the elements that get xmlns="", each given by the index of its start.
pub data Default { namespace: Text, exits: Set<Size> }

// Returns the first of the namespaces that's wished to be the default, and can be.
pub fn choose(
  nodes: [Node],
  namespaces: [Text],
  homes: Map<Text, Size>,
  wished: Wishes,
) -> Default? {
  proved require every namespace in namespaces {
    homes.get(namespace) is some(home) and placement.is_home(nodes, nodes.size, namespace, home)
  }

  claim if result is some(default) {
    namespaces.has(default.namespace)
      and default.namespace != names.xml_namespace
      and wished.get(default.namespace) == ""
      and homes.get(default.namespace) is some(home)
      and keeps_meanings(nodes, default.namespace, home, default.exits)
  }

  // There's only none if every wish for one is ruled out.
  claim if result is none {
    every namespace in namespaces {
      if wished.get(namespace) == "" and namespace != names.xml_namespace {
        is_ruled_out(nodes, namespace, homes[namespace])
      }
    }
  }

  for namespace in namespaces {
    if prefixes.wish_for(namespace, wished) != "" { continue }
    exits = find_exits(nodes, namespace, homes[namespace]) else continue
    return Default { namespace, exits }
  }

  none
}

// Returns the outermost elements in the home that have a name in no namespace. It's none if the
// namespace would need a prefix too, or a second declaration.
fn find_exits(nodes: [Node], namespace: Str, home: Size) -> Set<Size>? {
  proved require placement.is_home(nodes, nodes.size, namespace, home)
  claim match result {
    some(found) => keeps_meanings(nodes, namespace, home, found)
    none => is_ruled_out(nodes, namespace, home)
  }

  spec var last_exit: Int = 0
  var exits = Set<Size>(), level = 0, exit_level: Int? = none
  for index in home..nodes.size {
    invariant placement.holds(nodes, home, index)
    invariant level == placement.depth(nodes, index) - placement.depth(nodes, home)
    invariant every at in home..index { keeps_meaning_at(nodes, namespace, home, exits, at) }
    invariant every exit in exits { home <= exit < index and is_exit(nodes, home, exit) }
    invariant every exit in exits {
      if placement.holds(nodes, exit, index) { exit_level is not none and exit == last_exit }
    }

    invariant if exit_level is some(outside) {
      (any exit in exits { exit == last_exit })
        and placement.holds(nodes, last_exit, index)
        and outside == placement.depth(nodes, last_exit) - placement.depth(nodes, home)
    }

    if nodes[index] is :end {
      level -= 1
      if level == 0 { break }
      if exit_level == level { exit_level = none }
    }

    :start(name, attributes) = nodes[index] else continue
    if attributes.any(each => each.name.namespace.value == namespace) { return none }
    if exit_level is none and has_name_in("", name, attributes) {
      exits.add(index)
      exit_level = level
      spec last_exit = index
    }

    if exit_level is not none and has_name_in(namespace, name, attributes) { return none }
    level += 1
  }

  exits
}

// This looks at the names that a default applies to: the element's, and those in marked values.
fn has_name_in(namespace: Str, element: Name, attributes: [Attribute]) -> Bool {
  element.namespace.value == namespace or attributes.any(attribute => {
    attribute.value is :names(listed) and listed.any(name => name.namespace.value == namespace)
  })
}

// Whether every name keeps its namespace if this one is declared as the default on `home`, and
// xmlns="" is on just the exits.
pub spec fn keeps_meanings(nodes: [Node], namespace: Str, home: Int, exits: Set<Size>) -> Bool {
  (every index in 0..nodes.size { keeps_meaning_at(nodes, namespace, home, exits, index) })
    and every exit in exits { is_exit(nodes, home, exit) }
}

spec fn keeps_meaning_at(
  nodes: [Node],
  namespace: Str,
  home: Int,
  exits: Set<Size>,
  index: Int,
) -> Bool {
  node = nodes.get(index) else return true
  is_in_force = placement.holds(nodes, home, index)
    and every exit in exits { not placement.holds(nodes, exit, index) }
  not has_attribute_in(namespace, node)
    and (is_in_force or not placement.is_used_by(namespace, node))
    and not (is_in_force and has_bare_name(node))
}

spec fn is_exit(nodes: [Node], home: Int, index: Int) -> Bool {
  placement.holds(nodes, home, index) and nodes.get(index) is some(node) and has_bare_name(node)
}

// Whether an attribute is in the namespace, or it's used on or inside an element that's in its
// home and has a name in no namespace.
pub spec fn is_ruled_out(nodes: [Node], namespace: Str, home: Int) -> Bool {
  any index, node in nodes {
    has_attribute_in(namespace, node)
      or (placement.is_used_by(namespace, node) and any outer in home..index + 1 {
        is_exit(nodes, home, outer) and placement.holds(nodes, outer, index)
      })
  }
}

spec fn has_attribute_in(namespace: Str, node: Node) -> Bool {
  node is :start(_, attributes)
    and any attribute in attributes { attribute.name.namespace.value == namespace }
}

// Whether the element, or a name in one of its marked values, is in no namespace.
spec fn has_bare_name(node: Node) -> Bool {
  node is :start(name, attributes)
    and (name.namespace.is_empty() or any attribute in attributes {
      attribute.value is :names(listed) and any each in listed { each.namespace.is_empty() }
    })
}
