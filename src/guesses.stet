// Guesses which prefixes a text or an unmarked value uses. The warnings and diff both go by this.
import ./meanings
import ./names { Name }
import ./prefixes { Customary }
import ./scope { Scope }

// Lists each declared prefix that's followed by a colon and a name, or by XPath's `:*`.
pub fn in_text(text: Str, scope: Scope) -> List<Str> {
  from text

  var found = List<Str>(), rest = text
  while rest.cut(':') is (before, some(after)) {
    rest = after
    next = after.chars.first() else break
    if next != '*' and not names.starts_name(next) { continue }

    prefix = last_name_in(before)
    if is_document_prefix(prefix, scope) { found.push(prefix) }
  }

  found
}

// The empty prefix stands for the default namespace.
pub fn in_value(attribute: Name, value: Str, scope: Scope) -> List<Str> {
  from value

  found = if is_prefix_list(value, scope) { value.words().list() } else { in_text(value, scope) }
  if is_xsi_type(attribute) and not value.has(':') { [""] + found } else { found }
}

// Office's mc:Ignorable="w14 w15" is one.
pub fn is_prefix_list(value: Str, scope: Scope) -> Bool {
  spec words = value.word_list()
  claim result
    == (words.size > 0 and every word in words {
      word != "xml".bytes and meanings.is_declared(scope.declarations, word)
    })

  value.words().first() is not none and value.words().all(word => is_document_prefix(word, scope))
}

// xsi:type always holds a name, which depends on the default namespace if it has no prefix.
pub fn is_xsi_type(attribute: Name) -> Bool {
  attribute.local == "type" and attribute.namespace.value == Customary.xsi.namespace
}

// The prefix xml means the same in every document.
fn is_document_prefix(word: Str, scope: Scope) -> Bool {
  word != "" and word != "xml" and scope.lookup(word) is not none
}

// Returns the longest name that the text ends with, which may be empty.
fn last_name_in(text: Str) -> Str {
  var rest = text, start = text.size
  while rest.next_back() is some(c) and names.continues_name(c) {
    if names.starts_name(c) { start = rest.size }
  }

  text[start..]
}
