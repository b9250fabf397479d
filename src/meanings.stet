// What written names mean, as Namespaces in XML 1.0 and XML Schema define it. It's only for claims,
// and calls none of the code that it judges.
import ./document { Attribute, Node }
import ./marks { Mark }
import ./names { Name, WrittenName }
import ./scope { Declaration }
import ./tokens { Token, WrittenAttribute }

// The empty prefix stands for the default namespace.
pub spec fn is_bound(in_force: [Declaration], prefix: [u8], namespace: Str) -> Bool {
  scope.innermost(in_force, prefix, in_force.size) is some(at)
    and in_force[at].namespace.value == namespace
}

pub spec fn is_declared(in_force: [Declaration], prefix: [u8]) -> Bool {
  scope.innermost(in_force, prefix, in_force.size) is not none
}

// This is how an element's name is read, and so is a name in a marked value.
pub spec fn name_means(in_force: [Declaration], written: WrittenName, name: Name) -> Bool {
  name.local == written.local and is_bound(in_force, written.prefix, name.namespace.value)
}

// The default namespace doesn't apply to an attribute's own name.
pub spec fn attribute_name_means(
  in_force: [Declaration],
  written: WrittenName,
  name: Name,
) -> Bool {
  if written.prefix != "" { return name_means(in_force, written, name) }
  name.local == written.local and name.namespace.value == ""
}

pub spec fn word_means(in_force: [Declaration], word: [u8], name: Name) -> Bool {
  match word.cut(':') {
    (prefix, some(local)) =>
      name.local.bytes == local and is_bound(in_force, prefix, name.namespace.value)
    (local, none) => name.local.bytes == local and is_bound(in_force, "", name.namespace.value)
  }
}

pub spec fn value_means(in_force: [Declaration], value: Str, listed: [Name]) -> Bool {
  words = value.word_list()
  listed.size == words.size and every at, word in words { word_means(in_force, word, listed[at]) }
}

pub spec fn is_marked(marked: [Mark], element: Name, attribute: Name) -> Bool {
  any mark in marked {
    mark.attribute == attribute and match mark.element {
      some(only) => only == element
      none => true
    }
  }
}

pub spec fn attribute_means(
  in_force: [Declaration],
  marked: [Mark],
  element: Name,
  written: WrittenAttribute,
  attribute: Attribute,
) -> Bool {
  attribute_name_means(in_force, written.name, attribute.name) and match attribute.value {
    :names(listed) =>
      is_marked(marked, element, attribute.name) and value_means(in_force, written.value, listed)
    :text(text) => not is_marked(marked, element, attribute.name) and text == written.value
  }
}

pub spec fn is_declaration(name: WrittenName) -> Bool {
  name.prefix == "xmlns" or (name.prefix == "" and name.local == "xmlns")
}

// `inside` is `outside`, followed by each declaration that's among a tag's attributes.
pub spec fn adds_declarations(
  outside: [Declaration],
  written: [WrittenAttribute],
  inside: [Declaration],
) -> Bool {
  last = written.last() else return inside == outside
  earlier = written[..written.size - 1]
  if not is_declaration(last.name) { return adds_declarations(outside, earlier, inside) }

  inside.last() is some(added)
    and added.prefix == (if last.name.prefix == "" { "" } else { last.name.local })
    and added.namespace.value == last.value
    and adds_declarations(outside, earlier, inside[..inside.size - 1])
}

// A start tag, with the declarations that are in force inside it.
pub spec data Tag { in_force: [Declaration], name: WrittenName, attributes: [WrittenAttribute] }

pub spec fn has_attribute(tag: Tag, marked: [Mark], element: Name, attribute: Attribute) -> Bool {
  any written in tag.attributes {
    not is_declaration(written.name)
      and attribute_means(tag.in_force, marked, element, written, attribute)
  }
}

// The node has the tag's name, and all of its attributes and no others, in order of name.
pub spec fn tag_means(tag: Tag, marked: [Mark], node: Node) -> Bool {
  :start(element, attributes) = node else return false
  name_means(tag.in_force, tag.name, element)
    and (every attribute in attributes { has_attribute(tag, marked, element, attribute) })
    and (every written in tag.attributes {
      is_declaration(written.name) or any attribute in attributes {
        attribute_means(tag.in_force, marked, element, written, attribute)
      }
    })
    and every i in 1..attributes.size { attributes[i - 1].name < attributes[i].name }
}

pub spec fn token_means(
  in_force: [Declaration],
  marked: [Mark],
  token: Token,
  node: Node?,
) -> Bool {
  match token {
    :start(name, attributes) =>
      node is some(start) and tag_means(Tag { in_force, name, attributes }, marked, start)
    :end => node is some(:end)
    :text(text) => node is some(:text(kept)) and kept == text
    :comment(comment) => node is some(:comment(kept)) and kept == comment
    :instruction(target, content) =>
      node is some(:instruction(kept_target, kept)) and kept_target == target and kept == content
    :doctype => node is none
  }
}
