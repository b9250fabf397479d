// The prefixes that the user asks for with --prefix.
import ./names

// For a namespace's address, this has the prefix that's asked for. An empty one asks for the
// default namespace.
pub type Wishes = Map<Text, Text>

pub data BadWish { argument: Text, reason: Text }

// Reads each PREFIX=ADDRESS. If an address is given twice, the last one counts.
pub fn parse(arguments: [Text]) -> Wishes {
  var wished = Wishes()
  for argument in arguments {
    (prefix, some(address)) = argument.cut('=')
      else fail BadWish { argument, reason: "write it as PREFIX=ADDRESS" }
    if mistake_in(prefix, address) is some(reason) { fail BadWish { argument, reason } }
    wished[address] = prefix
  }

  wished
}

fn mistake_in(prefix: Str, address: Str) -> Text? {
  if address.is_empty() {
    "the address can't be empty"
  } else if not prefix.is_empty() and not names.is_local_name(prefix) {
    "the prefix has to be an XML name with no colon"
  } else if prefix.lower_ascii().starts_with("xml") {
    "the prefix can't start with xml"
  } else {
    none
  }
}
