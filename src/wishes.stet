// The prefixes that the user asks for with --prefix.
import ./names

// For a namespace's address, this has the prefix that's asked for. An empty one asks for the
// default namespace.
pub type Wishes = Map<Text, Text>

pub data BadWish { argument: Text, reason: Text }

// Reads each PREFIX=ADDRESS. If an address is given twice, the last one counts.
pub fn parse(arguments: [Text]) -> Wishes {
  var wished = Wishes()
  for argument in arguments {
    (prefix, some(address)) = argument.cut('=')
      else fail BadWish { argument, reason: "write it as PREFIX=ADDRESS" }
    if mistake_in(prefix, address) is some(reason) { fail BadWish { argument, reason } }
    wished[address] = prefix
  }

  wished
}

fn mistake_in(prefix: Str, address: Str) -> Text? {
  if address.is_empty() {
    "the address can't be empty"
  } else if not prefix.is_empty() and not names.is_local_name(prefix) {
    "the prefix has to be an XML name with no colon"
  } else if prefix.lower_ascii().starts_with("xml") {
    "the prefix can't start with xml"
  } else {
    none
  }
}

// Returns a warning for each namespace that got another prefix than the one that was asked for.
pub fn warnings(wished: Wishes, prefix_of: Map<Text, Text>) -> List<Text> {
  var found = List<Text>()
  for address, wish in wished {
    given = prefix_of.get(address) else continue
    if given == wish { continue }

    reason = if address == names.xml_namespace {
      "XML allows no other"
    } else if wished.any((other, _) => prefix_of.get(other) == wish) {
      "another namespace got what it asks for"
    } else {
      "an attribute or a name in no namespace rules out a default"
    }

    found.push("--prefix {wish}={address} gets the prefix {given}, since {reason}")
  }

  found
}
