// Notices what tidying can't carry over. A prefix in a text or an unmarked value stays as it is,
// while the declaration that gave it a meaning is renamed or removed.
import ./guesses
import ./marks
import ./names { Name, WrittenName }
import ./scope { Scope }

// An address that's declared once can be in any number of warnings, so a very long one is cut.
const max_address_chars = 500

pub data Warning { offset: Size, message: Text }

// There's at most one warning for each attribute name, and one for all text.
pub type Warnings {
  pub readonly found: List<Warning> = [],
  warned_attributes: Set<Name> = Set(),
  has_warned_of_text: Bool = false,
}

pub fn Warnings.new() -> Warnings { Warnings {} }

pub fn Warnings.note_doctype(edit self, offset: Size) {
  @found.push(Warning { offset, message: "the DOCTYPE is dropped, and no DTD is read" })
}

pub fn Warnings.check_text(edit self, text: Str, scope: Scope, offset: Size) {
  if @has_warned_of_text { return }
  [prefix, ..] = guesses.in_text(text, scope) else return
  @has_warned_of_text = true
  message = "this text seems to use the prefix {prefix}, and text isn't rewritten"
  @found.push(Warning { offset, message })
}

pub fn Warnings.check_unmarked(edit self, name: Name, value: Str, scope: Scope, offset: Size) {
  is_type = guesses.is_xsi_type(name)
  if not is_type and guesses.in_value(name, value, scope).is_empty() { return }
  if @warned_attributes.has(name) { return }

  @warned_attributes.add(name)
  mark = if is_type { "xsi:type" } else { marks.spelling(abridged(name)) }
  message = if not is_type and guesses.is_prefix_list(value, scope) {
    "{mark} seems to hold a list of prefixes, which can't be rewritten"
  } else if value.words().all(word => WrittenName.parse(word) is not none) {
    "{mark} seems to hold a name, which isn't rewritten without --names {mark}"
  } else {
    "{mark} seems to use a prefix, and only a list of names can be rewritten"
  }

  @found.push(Warning { offset, message })
}

fn abridged(name: Name) -> Name {
  shown = name.namespace.first_chars(max_address_chars)
  if shown.size < name.namespace.size { Name("{shown}...", name.local) } else { name }
}
