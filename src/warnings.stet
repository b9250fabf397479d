// Notices what tidying can't carry over. A prefix in a text or an unmarked value stays as it is,
// while the declaration that gave it a meaning is renamed or removed.
import ./marks
import ./names { Name, WrittenName }
import ./prefixes { Customary }
import ./scope { Scope }

// An address that's declared once can be in any number of warnings, so a very long one is cut.
const max_address_chars = 500

pub data Warning { offset: Size, message: Text }

// There's at most one warning for each attribute name, and one for all text.
pub type Warnings {
  pub readonly found: List<Warning> = [],
  warned_attributes: Set<Name> = Set(),
  has_warned_of_text: Bool = false,
}

pub fn Warnings.new() -> Warnings { Warnings {} }

pub fn Warnings.note_doctype(edit self, offset: Size) {
  @found.push(Warning { offset, message: "the DOCTYPE is dropped, and no DTD is read" })
}

pub fn Warnings.check_text(edit self, text: Str, scope: Scope, offset: Size) {
  if @has_warned_of_text { return }
  prefix = prefix_used(text, scope) else return
  @has_warned_of_text = true
  message = "this text seems to use the prefix {prefix}, and text isn't rewritten"
  @found.push(Warning { offset, message })
}

pub fn Warnings.check_unmarked(edit self, name: Name, value: Str, scope: Scope, offset: Size) {
  // xsi:type always holds a name, which depends on the default namespace if it has no prefix.
  is_type = name.local == "type" and name.namespace.value == Customary.xsi.namespace
  if not is_type and prefix_used(value, scope) is none { return }
  if @warned_attributes.has(name) { return }

  @warned_attributes.add(name)
  mark = if is_type { "xsi:type" } else { marks.spelling(abridged(name)) }
  message = if value.words().all(word => WrittenName.parse(word) is not none) {
    "{mark} seems to hold a name, which isn't rewritten without --names {mark}"
  } else {
    "{mark} seems to use a prefix, and only a list of names can be rewritten"
  }

  @found.push(Warning { offset, message })
}

fn abridged(name: Name) -> Name {
  shown = name.namespace.first_chars(max_address_chars)
  if shown.size < name.namespace.size { Name("{shown}...", name.local) } else { name }
}

// Finds a declared prefix that's followed by a colon and a name, or by XPath's `:*`.
fn prefix_used(text: Str, scope: Scope) -> Str? {
  from text

  var rest = text
  while rest.cut(':') is (before, some(after)) {
    rest = after
    next = try after.chars.first()
    if next != '*' and not names.starts_name(next) { continue }

    // The prefix xml means the same in the output.
    prefix = last_name_in(before)
    if prefix != "" and prefix != "xml" and scope.lookup(prefix) is not none { return prefix }
  }

  none
}

// Returns the longest name that the text ends with, which may be empty.
fn last_name_in(text: Str) -> Str {
  var rest = text, start = text.size
  while rest.next_back() is some(c) and names.continues_name(c) {
    if names.starts_name(c) { start = rest.size }
  }

  text[start..]
}
