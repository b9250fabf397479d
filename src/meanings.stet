// What written names mean, as Namespaces in XML 1.0 and XML Schema define it. It's only for claims,
// and calls none of the code that it judges.
import ./document { Attribute }
import ./marks { Mark }
import ./names { Name, WrittenName }
import ./scope { Declaration }
import ./tokens { WrittenAttribute }

// The empty prefix stands for the default namespace.
pub spec fn is_bound(in_force: [Declaration], prefix: Str, namespace: Str) -> Bool {
  scope.innermost(in_force, prefix, in_force.size) is some(at)
    and in_force[at].namespace.value == namespace
}

pub spec fn is_declared(in_force: [Declaration], prefix: Str) -> Bool {
  scope.innermost(in_force, prefix, in_force.size) is not none
}

// This is how an element's name is read, and so is a name in a marked value.
pub spec fn name_means(in_force: [Declaration], written: WrittenName, name: Name) -> Bool {
  name.local == written.local and is_bound(in_force, written.prefix, name.namespace.value)
}

// The default namespace doesn't apply to an attribute's own name.
pub spec fn attribute_name_means(
  in_force: [Declaration],
  written: WrittenName,
  name: Name,
) -> Bool {
  if written.prefix != "" { return name_means(in_force, written, name) }
  name.local == written.local and name.namespace.value == ""
}

pub spec fn word_means(in_force: [Declaration], word: Str, name: Name) -> Bool {
  match word.cut(':') {
    (prefix, some(local)) =>
      name.local == local and is_bound(in_force, prefix, name.namespace.value)
    (local, none) => name.local == local and is_bound(in_force, "", name.namespace.value)
  }
}

pub spec fn value_means(in_force: [Declaration], value: Str, listed: [Name]) -> Bool {
  words = value.word_list()
  listed.size == words.size and every at, word in words { word_means(in_force, word, listed[at]) }
}

pub spec fn is_marked(marked: [Mark], element: Name, attribute: Name) -> Bool {
  any mark in marked {
    mark.attribute == attribute and match mark.element {
      some(only) => only == element
      none => true
    }
  }
}

pub spec fn attribute_means(
  in_force: [Declaration],
  marked: [Mark],
  element: Name,
  written: WrittenAttribute,
  attribute: Attribute,
) -> Bool {
  attribute_name_means(in_force, written.name, attribute.name) and match attribute.value {
    :names(listed) =>
      is_marked(marked, element, attribute.name) and value_means(in_force, written.value, listed)
    :text(text) => not is_marked(marked, element, attribute.name) and text == written.value
  }
}
