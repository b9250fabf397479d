// What a document says, with nothing left of how it was written: no prefixes, declarations,
// escapes or order of attributes. Printing and comparing both start from here.
import ./names { Name }

pub data Attribute { name: Name, value: Value }

// An attribute that the user has marked holds a list of names, which most often has just one.
pub type Value = text(Text) | names(List<Name>)

// A document is a flat list of these, so that no code has to recurse as deep as the elements nest.
pub type Node =
  | start(Name, List<Attribute>)  // The attributes are sorted by name.
  | end
  | text(Text)  // It's never empty, and never beside another text.
  | comment(Text)
  | instruction(target: Text, content: Text)

pub data RepeatedAttribute { name: Name }

// Sorts one element's attributes by namespace, and then by local name.
pub fn sort_attributes(take attributes: List<Attribute>) -> List<Attribute> {
  // No attribute is lost, added or changed, and no two have the same name.
  claim if succeeds { is_permutation(result, old attributes) }
  claim if succeeds {
    every i in 1..result.size { result[i - 1].name < result[i].name }
  }

  // They're only refused if a name is there twice.
  claim if fails RepeatedAttribute { name } {
    (old attributes).count(attribute => attribute.name == name) >= 2
  }

  attributes.sort_with((a, b) => a.name < b.name)
  for i in 1..attributes.size {
    name = attributes[i].name
    if attributes[i - 1].name == name { fail RepeatedAttribute { name } }
  }

  attributes
}

// The order in which attributes were written makes no difference.
pub proof fn attribute_order_is_ignored(a: List<Attribute>, b: List<Attribute>) {
  require is_permutation(a, b)

  claim if sort_attributes(a) returns first {
    if sort_attributes(b) returns second { first == second }
  }
}
