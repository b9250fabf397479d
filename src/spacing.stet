// Which texts are blank and which elements are containers, as README.md defines them. It's only for
// claims, and calls none of the code that it judges. An element is given by the index of its start.
import ./document { Attribute, Node }
import ./names { Name }

pub spec fn is_blank(node: Node) -> Bool {
  node is :text(text) and every byte in text.bytes { byte is 0x20 | 0x9 | 0xA | 0xD }
}

// All that a document says, apart from its blank texts.
pub spec fn substance(nodes: [Node]) -> [Node] { nodes.filter(node => not is_blank(node)) }

// The innermost element that's open just before a node. For an end, that's its own element.
pub spec fn parent(nodes: [Node], index: Int) -> Int? {
  decreases max(index, 0)
  claim if result is some(start) {
    0 <= start < index <= nodes.size and nodes[start] is :start(_, _)
  }

  if not 0 < index <= nodes.size { return none }
  match nodes[index - 1] {
    :start(_, _) => index - 1
    :end => parent(nodes, try parent(nodes, index - 1))
    else => parent(nodes, index - 1)
  }
}

// These two only look at the first `count` nodes.
pub spec fn has_child_element(nodes: [Node], count: Int, element: Int) -> Bool {
  any index, node in nodes {
    index < count and node is :start(_, _) and parent(nodes, index) == element
  }
}

pub spec fn holds_words(nodes: [Node], count: Int, element: Int) -> Bool {
  any index, node in nodes {
    index < count and node is :text(_) and not is_blank(node) and parent(nodes, index) == element
  }
}

pub spec fn is_named(nodes: [Node], kept: [Name], element: Int) -> Bool {
  nodes.get(element) is some(:start(name, _)) and kept.has(name)
}

// Whether the element, or one around it, directly holds words or is named by --keep-space.
pub spec fn is_sealed(nodes: [Node], kept: [Name], element: Int) -> Bool {
  decreases max(element, 0)

  holds_words(nodes, nodes.size, element)
    or is_named(nodes, kept, element)
    or (parent(nodes, element) is some(outer) and is_sealed(nodes, kept, outer))
}

// Whether the nearest xml:space that counts is preserve.
pub spec fn is_preserved(nodes: [Node], element: Int) -> Bool {
  decreases max(element, 0)

  some(:start(_, attributes)) = nodes.get(element) else return false
  if has_space(attributes, "preserve") { return true }
  if has_space(attributes, "default") { return false }
  parent(nodes, element) is some(outer) and is_preserved(nodes, outer)
}

pub spec fn has_space(attributes: [Attribute], word: Str) -> Bool {
  at = attributes.find_where(attribute => {
    attribute.name.namespace.value == names.xml_namespace and attribute.name.local == "space"
  }) else return false

  match attributes[at].value {
    :text(text) => text == word
    :names(listed) => listed.size == 1 and listed[0].local == word
  }
}

pub spec fn is_in_container(nodes: [Node], kept: [Name], index: Int) -> Bool {
  parent(nodes, index) is some(element)
    and has_child_element(nodes, nodes.size, element)
    and not is_sealed(nodes, kept, element)
    and not is_preserved(nodes, element)
}
