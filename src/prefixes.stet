// Chooses a prefix for each namespace. It sees only addresses and the user's wishes, so the
// prefixes that a document came with can't affect the choice. A prefix is made from its address,
// and not from a running count, so that adding a namespace to a document seldom renames the others.
import ./names
import ./wishes { Wishes }

pub table Customary | namespace: Str {
  xml               | names.xml_namespace
  xs                | "http://www.w3.org/2001/XMLSchema"
  xsi               | "http://www.w3.org/2001/XMLSchema-instance"
  xsl               | "http://www.w3.org/1999/XSL/Transform"
  ds                | "http://www.w3.org/2000/09/xmldsig#"
  dc                | "http://purl.org/dc/elements/1.1/"
  rdf               | "http://www.w3.org/1999/02/22-rdf-syntax-ns#"
  soap              | "http://schemas.xmlsoap.org/soap/envelope/"
  soap12            | "http://www.w3.org/2003/05/soap-envelope"
}

// These words are in many addresses, and say nothing about the vocabulary.
const filler: List<Text> = [
  "http", "https", "urn", "www", "com", "org", "net", "xsd", "schema", "schemas", "namespace",
  "namespaces", "version",
]

const not_letters = ascii_set_where(c => c is not 'a'..='z')
const min_letters = 3
const max_letters = 12

// Returns each namespace's prefix. The user's wishes come first. Where several want the same word,
// the address that sorts first gets it, and the others add 2, 3 and so on. Only `default` gets
// the empty prefix.
pub fn choose(
  namespaces: [Text],
  wished: Wishes = Map(),
  default: Text? = none,
) -> Map<Text, Text> {
  // Every namespace gets a prefix, and no two get the same one.
  claim every namespace in namespaces { result.has(namespace) }
  claim every a, first in result {
    every b, second in result { a == b or first != second }
  }

  // Only the default goes without one.
  claim every namespace, prefix in result { prefix != "" or namespace == default }

  // No wish loses to a word or a number.
  claim every namespace in namespaces { is_met(namespace, namespaces, wished, default, result) }

  var sorted = namespaces.sorted()
  var chosen = grant(sorted, wished, default), last_numbers = Map<Text, Int>()
  var taken = Set.of(chosen.values())

  // One that couldn't be the default needs a word after all, but doesn't compete for it.
  sorted.sort_by(namespace => wished.get(namespace) == "")
  for namespace in sorted {
    invariant every _, given in chosen { taken.has(given) }

    if chosen.has(namespace) { continue }
    word = wanted_word(namespace, wished)
    edit number = last_numbers.get_or_insert(word, 1)
    var prefix = word
    while taken.has(prefix) {
      number += 1
      prefix = "{word}{number}"
    }

    taken.add(prefix)
    chosen[namespace] = prefix
  }

  chosen
}

// Gives each prefix that's wished for to the first of the namespaces that may have it.
fn grant(namespaces: [Text], wished: Wishes, default: Text?) -> Map<Text, Text> {
  claim every a, first in result {
    every b, second in result { a == b or first != second }
  }

  claim every namespace, prefix in result { prefix != "" or namespace == default }
  claim every namespace in namespaces { is_met(namespace, namespaces, wished, default, result) }

  var granted = Map<Text, Text>(), taken = Set<Text>()
  for at, namespace in namespaces {
    invariant every address, given in granted {
      taken.has(given) and namespaces.has(address) and wished.get(address) == given
    }

    invariant every prefix in taken {
      any _, given in granted { given == prefix }
    }

    invariant every i in 0..at { is_met(namespaces[i], namespaces, wished, default, granted) }

    prefix = wish_for(namespace, wished) else continue
    if taken.has(prefix) or (prefix == "" and namespace != default) { continue }
    taken.add(prefix)
    granted[namespace] = prefix
  }

  granted
}

// The prefix that a namespace wishes for goes to it, or to another with the same wish.
pub spec fn is_met(
  namespace: Text,
  namespaces: [Text],
  wished: Wishes,
  default: Text?,
  chosen: Map<Text, Text>,
) -> Bool {
  wish = wished.get(namespace) else return true
  namespace == names.xml_namespace
    or (wish == "" and namespace != default)
    or any other in namespaces { wished.get(other) == wish and chosen.get(other) == wish }
}

// XML allows its own namespace no prefix but xml.
pub fn wish_for(namespace: Str, wished: Wishes) -> Text? {
  if namespace == names.xml_namespace { none } else { wished.get(namespace) }
}

fn wanted_word(namespace: Str, wished: Wishes) -> Text {
  claim result != ""

  if wish_for(namespace, wished) is some(wish) and wish != "" { wish } else { word_for(namespace) }
}

fn word_for(namespace: Str) -> Text {
  if Customary.all.first_where(each => each.namespace == namespace) is some(customary) {
    return customary.name
  }

  address = namespace.lower_ascii()
  words = address.split_in(not_letters).map(word => word.first_bytes(max_letters))
  words.last_where(word => is_usable(word)) else "ns"
}

// XML reserves all that starts with "xml", and a customary prefix is kept for its own namespace.
fn is_usable(word: Str) -> Bool {
  word.size >= min_letters
    and word.is_ascii()
    and not filler.has(word)
    and not word.starts_with("xml")
    and Customary.from_name(word) is none
}
