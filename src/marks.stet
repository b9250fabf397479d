// The user's way to say which attributes hold names. A mark can't use a document's own prefixes,
// since it has to mean the same thing in every document.
import scan
import ./names { Name, WrittenName }
import ./prefixes { Customary }

// A mark with no element covers the attribute on every element.
pub data Mark { element: Name?, attribute: Name }

// Reads ATTRIBUTE or ELEMENT@ATTRIBUTE. Each is `local`, `{namespace}local`, or has a customary
// prefix, as `xsi:type` does. A } that's part of the namespace is written twice.
pub fn Mark.parse(text: Str) -> Mark? {
  var input = scan.new(text)
  first = try read_name(edit input)
  if not input.eat("@") { return Mark { element: none, attribute: first } }

  attribute = try read_name(edit input)
  if input.is_at_end() { Mark { element: first, attribute } } else { none }
}

pub fn Mark.covers(self, element: Name, attribute: Name) -> Bool {
  @attribute == attribute and (@element is none or @element == element)
}

// Reads one name, which is written as it is in a mark.
pub fn parse_name(text: Str) -> Name? {
  var input = scan.new(text)
  name = try read_name(edit input)
  if input.is_at_end() { name } else { none }
}

// Spells a name as it's written in a mark.
pub fn spelling(name: Name) -> Text {
  Name(name.namespace.replace("}", "}}"), name.local).expanded()
}

fn read_name(edit input: scan.Scanner) -> Name? {
  if input.eat("\{") {
    var namespace: Text = input.eat_until('}')
    while input.eat("}}") { namespace.add("}" + input.eat_until('}')) }
    if not input.eat("}") { return none }
    local = input.eat_until('@')
    return if names.is_local_name(local) { Name(namespace, local) } else { none }
  }

  written = try WrittenName.parse(input.eat_until('@'))
  if written.prefix.is_empty() { return Name("", written.local) }
  Name((try Customary.from_name(written.prefix)).namespace, written.local)
}
