// A plain model for tests, which calls none of the program's code: random trees, random ways to
// write each of them, and the tidy form that each should have.
import random { Rng }

// These are in order of address.
pub table Space | address: Str | prefix: Str {
  nowhere       | ""           | ""
  cart          | "urn:cart"   | "cart"
  shop          | "urn:shop"   | "shop"
  tax           | "urn:tax"    | "tax"
}

pub data Label { space: Space, local: Text }

pub data Tree {
  label: Label,
  attributes: List<(Label, Text)>,  // They're in sorted order.
  refers_to: Label?,  // This is the value of the attribute `a`, which sorts first and is marked.
  text: Text,
  children: List<Tree>,
}

table Symbol      | itself: Str | in_text: Str | in_value: Str {
  letter          | "é"         | "é"          | "é"
  space           | " "         | " "          | " "
  bracket         | "]"         | "]"          | "]"
  apostrophe      | "'"         | "'"          | "'"
  ampersand       | "&"         | "&amp;"      | "&amp;"
  less            | "<"         | "&lt;"       | "&lt;"
  greater         | ">"         | "&gt;"       | ">"
  quote           | "\""        | "\""         | "&quot;"
  tab             | "\t"        | "\t"         | "&#x9;"
  line_feed       | "\n"        | "\n"         | "&#xA;"
  carriage_return | "\r"        | "&#xD;"      | "&#xD;"
}

pub fn random_tree(edit rng: Rng, depth: Int) -> Tree {
  var attributes = List<(Label, Text)>(), children = List<Tree>()
  for space in Space.all {
    for local in ["x", "y"] {
      if rng.below(8) == 0 {
        attributes.push((Label { space, local }, random_text(edit rng)))
      }
    }
  }

  if depth > 0 {
    for _ in 0..rng.below(4) { children.push(random_tree(edit rng, depth - 1)) }
  }

  refers_to = if rng.below(4) == 0 { random_label(edit rng) } else { none }
  Tree {
    label: random_label(edit rng),
    attributes,
    refers_to,
    text: random_text(edit rng),
    children,
  }
}

fn random_label(edit rng: Rng) -> Label {
  Label { space: pick(edit rng, Space.all), local: pick(edit rng, ["e", "f"]) }
}

fn random_text(edit rng: Rng) -> Text {
  List.filled_by(rng.below(4), _ => pick(edit rng, Symbol.all).itself).join("")
}

fn pick<T: Copy>(edit rng: Rng, choices: [T]) -> T { choices[rng.below(choices.size)] }

fn Tree.own_labels(self) -> List<Label> {
  var labels: List<Label> = [@label]
  for (label, _) in @attributes { labels.push(label) }
  if @refers_to is some(label) { labels.push(label) }
  labels
}

fn Tree.uses_itself(self, space: Space) -> Bool { @own_labels().any(label => label.space == space) }

fn Tree.mentions(self, space: Space) -> Bool {
  @uses_itself(space) or @children.any(child => child.mentions(space))
}

// A declaration sinks until it meets an element that uses it, or two children that need it.
pub fn Tree.tidy_form(self, take declared: List<Space> = [:nowhere]) -> Text {
  var out = "<{@label.tidy_form()}"
  for space in Space.all {
    is_needed = @uses_itself(space) or @children.count(child => child.mentions(space)) > 1
    if is_needed and not declared.has(space) {
      declared.push(space)
      out.add(" xmlns:{space.prefix}=\"{space.address}\"")
    }
  }

  if @refers_to is some(label) { out.add(" a=\"{label.tidy_form()}\"") }
  for (label, value) in @attributes {
    out.add(" {label.tidy_form()}=\"{symbols(value).map(symbol => symbol.in_value).join("")}\"")
  }

  var content = symbols(@text).map(symbol => symbol.in_text).join("")
  for child in @children { content.add(child.tidy_form(declared)) }
  if content == "" { "{out}/>" } else { "{out}>{content}</{@label.tidy_form()}>" }
}

fn Label.tidy_form(self) -> Text {
  if @space == :nowhere { @local } else { "{@space.prefix}:{@local}" }
}

fn symbols(text: Str) -> List<Symbol> {
  text.char_list()
    .map(c => Symbol.all.first_where(each => each.itself == "{c}") else panic("unknown"))
}

// These are few, and include tidy prefixes, so that they often hide or pass for each other.
const nicknames: List<Text> = ["", "p", "q", "cart", "shop", "tax"]

// Writes the tree with random prefixes, declarations, attribute order and escapes.
pub fn Tree.messy_form(self, edit rng: Rng, outer: Map<Text, Space> = Map()) -> Text {
  var scope = outer
  while not @can_be_written_in(scope) or rng.below(3) == 0 {
    nickname = pick(edit rng, nicknames)
    space = pick(edit rng, Space.all)
    if nickname == "" or space != :nowhere { scope[nickname] = space }
  }

  var settings = List<(Text, Text)>()
  for nickname, space in scope {
    if outer.get(nickname) != space or rng.below(9) == 0 {
      settings.push((if nickname == "" { "xmlns" } else { "xmlns:{nickname}" }, space.address))
    }
  }

  if @refers_to is some(label) { settings.push(("a", pick(edit rng, label.spellings(scope)))) }
  for (label, value) in @attributes {
    settings.push((pick(edit rng, label.attribute_spellings(scope)), value))
  }

  rng.shuffle(edit settings)
  tag = pick(edit rng, @label.spellings(scope))
  var out = "<{tag}"
  for (name, value) in settings { out.add(" {name}={messy_value(edit rng, value)}") }

  var content = messy_text(edit rng, @text)
  for child in @children { content.add(child.messy_form(edit rng, scope)) }
  if content == "" and rng.below(2) == 0 { "{out}/>" } else { "{out}>{content}</{tag}>" }
}

fn Tree.can_be_written_in(self, scope: Map<Text, Space>) -> Bool {
  @label.spellings(scope).size > 0
    and (@refers_to?.spellings(scope).size else 1) > 0
    and @attributes.all(((label, _)) => label.attribute_spellings(scope).size > 0)
}

fn Label.spellings(self, scope: Map<Text, Space>) -> List<Text> {
  var spellings = List<Text>()
  if (scope.get("") else Space.nowhere) == @space { spellings.push(@local) }
  for nickname, space in scope {
    if nickname != "" and space == @space { spellings.push("{nickname}:{@local}") }
  }

  spellings
}

fn Label.attribute_spellings(self, scope: Map<Text, Space>) -> List<Text> {
  if @space == :nowhere { [@local] } else { @spellings(scope).filter(name => name.has(':')) }
}

fn messy_value(edit rng: Rng, value: Str) -> Text {
  quote = pick(edit rng, ["'", "\""])
  spelled = value.char_list().map(c => {
    must_escape = c is '&' | '<' | '\t' | '\n' | '\r' or "{c}" == quote
    if must_escape or rng.below(4) == 0 { reference(edit rng, c) } else { "{c}" }
  })

  quote + spelled.join("") + quote
}

fn messy_text(edit rng: Rng, text: Str) -> Text {
  spelled = text.char_list().map(c => match rng.below(3) {
    0 if c != '\r' => "<![CDATA[{c}]]>"
    1 if c is not '&' | '<' | '>' | '\r' => "{c}"
    else => reference(edit rng, c)
  })

  spelled.join("")
}

fn reference(edit rng: Rng, c: Char) -> Text {
  if rng.below(2) == 0 { "&#{Int(c)};" } else { "&#x{Int(c).hex(2)};" }
}
