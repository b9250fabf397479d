// Why equivalent documents come out as identical bytes. Tokens have no escapes left in them,
// prefixes and attribute order make no difference to a node, and only the nodes count.
import ./document { Attribute, Node }
import ./input { Input }
import ./marks { Mark }
import ./meanings { Tag }
import ./names { Name }
import ./report
import ./tidy
import ./wishes { Wishes }

// Two start tags give the same node if their names and attributes mean the same, whatever prefixes
// and declarations they use, and whatever order their attributes are in.
pub proof fn spelling_is_ignored(
  marked: [Mark],
  element: Name,
  left: Tag,
  right: Tag,
  left_node: Node,
  right_node: Node,
) {
  require meanings.name_means(left.in_force, left.name, element)
  require meanings.name_means(right.in_force, right.name, element)
  require every attribute: Attribute {
    meanings.has_attribute(left, marked, element, attribute)
      == meanings.has_attribute(right, marked, element, attribute)
  }

  require meanings.tag_means(left, marked, left_node)
  require meanings.tag_means(right, marked, right_node)
  claim left_node == right_node

  if left_node is :start(left_name, first) and right_node is :start(right_name, second) {
    // Each list has all of the other's attributes, and there's only one way to sort them.
    prove every attribute in first { second.has(attribute) } by {
      is_in_node(marked, right, element, second, attribute)
    }

    // The same holds the other way around.
    prove every attribute in second { first.has(attribute) } by {
      is_in_node(marked, left, element, first, attribute)
    }

    same_members_sorted(first, second, (a, b) => a.name < b.name)
  }
}

proof fn is_in_node(
  marked: [Mark],
  tag: Tag,
  element: Name,
  attributes: [Attribute],
  attribute: Attribute,
) {
  require meanings.has_attribute(tag, marked, element, attribute)
  require every written in tag.attributes {
    meanings.is_declaration(written.name) or any kept in attributes {
      meanings.attribute_means(tag.in_force, marked, element, written, kept)
    }
  }

  claim attributes.has(attribute)
}

// Documents that diff calls the same are tidied into identical bytes.
pub proof fn same_documents_tidy_alike(left: Input, right: Input, marked: [Mark], wished: Wishes) {
  require report.first_difference(left, right) is none
  claim if tidy.tidy(left.document.nodes, marked, wished) returns first {
    if tidy.tidy(right.document.nodes, marked, wished) returns second {
      first.bytes == second.bytes
    }
  }
}
