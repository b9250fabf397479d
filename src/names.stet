// Names as Namespaces in XML 1.0 defines them: as they're written, and once they're resolved.

pub const xml_namespace = "http://www.w3.org/XML/1998/namespace"
pub const xmlns_namespace = "http://www.w3.org/2000/xmlns/"

// A namespace's address, which is empty for no namespace. All the names in a namespace share it.
pub type Namespace = Frozen<Text>

// What a name means, whichever prefix it was written with.
pub data Name { namespace: Namespace, local: Text }

pub Name is Ordered

pub fn Name.new(namespace: Str, local: Str) -> Name {
  Name { namespace: Frozen.of(copy namespace), local }
}

// Spells the name with no prefix, as `{namespace}local`, or as `local` if it's in no namespace.
pub fn Name.expanded(self) -> Text {
  if @namespace.is_empty() { @local } else { "\{{@namespace}}{@local}" }
}

// A name as it's written. The prefix is empty if there's none.
pub data WrittenName { prefix: Str, local: Str }

pub fn WrittenName.parse(text: Str) -> WrittenName? {
  (first, rest) = text.cut(':')
  if not is_local_name(first) { return none }
  local = rest else return WrittenName { prefix: "", local: first }
  if is_local_name(local) { WrittenName { prefix: first, local } } else { none }
}

pub fn WrittenName.spelling(self) -> Text {
  if @prefix.is_empty() { @local } else { "{@prefix}:{@local}" }
}

// Returns whether the text is a name with no colon, which the standard calls an NCName.
pub fn is_local_name(text: Str) -> Bool {
  var rest = text
  first = rest.next_char() else return false
  if not starts_name(first) { return false }
  for c in rest.chars {
    if not continues_name(c) { return false }
  }

  true
}

pub fn starts_name(c: Char) -> Bool {
  c is 'a'..='z' | 'A'..='Z' | '_'
    or Int(c) is 0xC0..=0xD6 | 0xD8..=0xF6 | 0xF8..=0x2FF | 0x370..=0x37D | 0x37F..=0x1FFF
    or Int(c) is 0x200C..=0x200D | 0x2070..=0x218F | 0x2C00..=0x2FEF | 0x3001..=0xD7FF
    or Int(c) is 0xF900..=0xFDCF | 0xFDF0..=0xFFFD | 0x10000..=0xEFFFF
}

pub fn continues_name(c: Char) -> Bool {
  starts_name(c) or c is '0'..='9' | '-' | '.' or Int(c) is 0xB7 | 0x300..=0x36F | 0x203F..=0x2040
}
