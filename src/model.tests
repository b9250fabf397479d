// A plain model for tests, which calls none of the program's code: random trees, random ways to
// write each of them, and the tidy form that each should have.
import random { Rng }

// These are in order of address. Three want the word shop, and one has no telling word.
pub table Space | address: Str                           | word: Str {
  nowhere       | ""                                     | ""
  xsi           | "http://www.w3.org/2001/XMLSchema-instance" | "xsi"
  xml           | "http://www.w3.org/XML/1998/namespace" | "xml"
  loud_shop     | "urn:SHOP"                             | "shop"
  shop          | "urn:shop"                             | "shop"
  odd_shop      | "urn:shop?&"                           | "shop"
  tax           | "urn:tax"                              | "tax"
  wordless      | "urn:x:1"                              | "ns"
}

pub data Label { space: Space, local: Text }

// The names are the value if a mark covers the attribute, and otherwise the text is.
pub data Setting { label: Label, text: Text, names: List<Label> }

pub data Tree {
  label: Label,
  attributes: List<Setting>,  // They're in sorted order.
  content: List<Content>,     // A text is never empty, and never beside another.
}

pub type Content = element(Tree) | text(Text) | comment(Text) | instruction(Text)

// It has one element, and may have comments and instructions around that.
pub data File { content: List<Content> }

// These are the arguments for --names. `is_marked` says the same.
pub const mark_arguments: List<Text> = ["a", "xsi:b", "e@b", `{urn:shop}f@{urn:tax}a`]

fn is_marked(element: Label, attribute: Label) -> Bool {
  match (element.space, element.local[..], attribute.space, attribute.local[..]) {
    (_, _, :nowhere, "a") | (_, _, :xsi, "b") => true
    (:nowhere, "e", :nowhere, "b") | (:shop, "f", :tax, "a") => true
    else => false
  }
}

table Symbol      | itself: Str | in_text: Str | in_value: Str {
  letter          | "é"         | "é"          | "é"
  space           | " "         | " "          | " "
  bracket         | "]"         | "]"          | "]"
  apostrophe      | "'"         | "'"          | "'"
  ampersand       | "&"         | "&amp;"      | "&amp;"
  less            | "<"         | "&lt;"       | "&lt;"
  greater         | ">"         | "&gt;"       | ">"
  quote           | "\""        | "\""         | "&quot;"
  tab             | "\t"        | "\t"         | "&#x9;"
  line_feed       | "\n"        | "\n"         | "&#xA;"
  carriage_return | "\r"        | "&#xD;"      | "&#xD;"
}

// Most files use only some of the namespaces, so the same one gets different numbers.
pub fn random_file(edit rng: Rng, depth: Int) -> File {
  spaces = [Space.nowhere] + List.filled_by(1 + rng.below(6), _ => pick(edit rng, Space.all))
  var content: List<Content> = [:element(random_tree(edit rng, spaces, depth))]
  for _ in 0..rng.below(3) {
    content.insert(rng.below(content.size + 1), random_aside(edit rng))
  }

  File { content }
}

pub fn random_tree(edit rng: Rng, spaces: [Space], depth: Int) -> Tree {
  var attributes = List<Setting>(), content = List<Content>()
  for space in Space.all {
    for local in ["a", "b"] {
      if not spaces.has(space) or rng.below(6) > 0 { continue }
      names = List.filled_by(rng.below(4), _ => random_label(edit rng, spaces))
      attributes.push(Setting { label: Label { space, local }, text: random_text(edit rng), names })
    }
  }

  for _ in 0..rng.below(7) {
    text = random_text(edit rng)
    match rng.below(6) {
      0..=2 if depth > 0 => content.push(:element(random_tree(edit rng, spaces, depth - 1)))
      3 => content.push(random_aside(edit rng))
      4 | 5 if text != "" and content.last() is not some(:text(_)) => content.push(:text(text))
      else => {}
    }
  }

  Tree { label: random_label(edit rng, spaces), attributes, content }
}

// Nothing in one of these is escaped, and what looks like markup or a prefix isn't.
pub fn random_aside(edit rng: Rng) -> Content {
  text = pick(edit rng, ["", "é", "a\nb ", "<p:e xmlns:p='&amp;'>", "]]>"])
  if rng.below(2) == 0 { :comment(text) } else { :instruction(text) }
}

fn random_label(edit rng: Rng, spaces: [Space]) -> Label {
  Label { space: pick(edit rng, spaces), local: pick(edit rng, ["e", "f"]) }
}

fn random_text(edit rng: Rng) -> Text {
  List.filled_by(rng.below(4), _ => pick(edit rng, Symbol.all).itself).join("")
}

fn pick<T: Copy>(edit rng: Rng, choices: [T]) -> T { choices[rng.below(choices.size)] }

// Has a line for each start, end, text, comment and instruction, with all that it says.
pub fn File.meaning(self) -> List<Text> { @content.flat_map(each => each.meaning()) }

fn Content.meaning(self) -> List<Text> {
  :element(tree) = self else return ["{self}"]
  values = tree.attributes.map(each => if is_marked(tree.label, each.label) {
    "{each.label}={each.names}"
  } else {
    "{each.label}='{each.text}'"
  })

  ["{tree.label} {values.join(" ")}"] + tree.content.flat_map(each => each.meaning()) + ["end"]
}

// These are the names that are written like an element's: its own, and those in marked values.
fn Tree.element_labels(self) -> List<Label> {
  [@label] + @attributes.filter(each => is_marked(@label, each.label)).flat_map(each => each.names)
}

fn Tree.uses_itself(self, space: Space) -> Bool {
  @element_labels().any(label => label.space == space)
    or @attributes.any(each => each.label.space == space)
}

fn Content.mentions(self, space: Space) -> Bool {
  self is :element(tree)
    and (tree.uses_itself(space) or tree.content.any(each => each.mentions(space)))
}

fn Tree.needs_declared(self, space: Space) -> Bool {
  @uses_itself(space) or @content.count(each => each.mentions(space)) > 1
}

fn Tree.has_bare_name(self) -> Bool { @element_labels().any(label => label.space == :nowhere) }

// This stands for one --prefix.
pub data Wish { prefix: Text, space: Space }

pub fn Wish.argument(self) -> Text { "{@prefix}={@space.address}" }

// Many ask for the default, and the rest often clash with each other, or with a word or a number.
pub fn random_wishes(edit rng: Rng) -> List<Wish> {
  List.filled_by(1 + rng.below(6), _ => Wish {
    prefix: pick(edit rng, ["", "", "", "", "é", "shop", "shop2", "tax", "xsi"]),
    space: pick(edit rng, Space.all[1..]),
  })
}

fn Content.allows_default(self, space: Space, is_declared_outside: Bool) -> Bool {
  :element(tree) = self else return true
  is_declared = is_declared_outside or tree.needs_declared(space)
  not tree.attributes.any(each => each.label.space == space)
    and not (is_declared and tree.has_bare_name() and @mentions(space))
    and tree.content.all(each => each.allows_default(space, is_declared))
}

type Prefixes = Map<Space, Text>

fn File.prefixes(self, wishes: [Wish]) -> Prefixes {
  used = Space.all[1..].filter(space => @content.any(each => each.mentions(space)))
  wished = Map.of(wishes.filter(wish => wish.space != :xml), wish => (wish.space, wish.prefix))
  var given = Prefixes()
  for space in used {
    wish = wished.get(space) else continue
    is_possible = wish != "" or @content.all(each => each.allows_default(space, false))
    if is_possible and not given.values().has(wish) { given[space] = wish }
  }

  rest = used.filter(space => not given.has(space))
  last = rest.filter(space => wished.get(space) == "")
  for space in rest.filter(space => not last.has(space)) + last {
    word: Text = if last.has(space) { space.word } else { wished.get(space) else space.word }
    choices = [word] + List.filled_by(Space.all.size, number => "{word}{number + 2}")
    given[space] = choices.filter(choice => not given.values().has(choice))[0]
  }

  given
}

pub fn File.tidy_form(self, wishes: [Wish] = []) -> Text {
  prefixes = @prefixes(wishes)
  lines = @content.map(each => each.tidy_form(prefixes, [:nowhere, :xml]) + "\n")
  `<?xml version="1.0" encoding="UTF-8"?>` + "\n" + lines.join("")
}

fn Content.tidy_form(self, prefixes: Prefixes, declared: [Space]) -> Text {
  match self {
    :element(tree) => tree.tidy_form(prefixes, declared)
    :text(text) => escaped(text, symbol => symbol.in_text)
    :comment(text) => "<!--{text}-->"
    :instruction(text) => if text == "" { "<?go?>" } else { "<?go {text}?>" }
  }
}

// A declaration sinks until it meets an element that uses it, or two children that need it.
fn Tree.tidy_form(self, prefixes: Prefixes, outer: [Space]) -> Text {
  var out = "<{@label.tidy_form(prefixes)}", declared = copy outer
  if @has_bare_name() and outer.find_where(space => prefixes.get(space) == "") is some(at) {
    _ = declared.remove(at)
    out.add(` xmlns=""`)
  }

  for space in Space.all {
    if @needs_declared(space) and not declared.has(space) {
      declared.push(space)
      name = "xmlns:{prefixes[space]}".trim_suffix(":")
      out.add(" {name}=\"{space.address.replace("&", "&amp;")}\"")
    }
  }

  for each in @attributes {
    value = if is_marked(@label, each.label) {
      each.names.map(name => name.tidy_form(prefixes)).join(" ")
    } else {
      escaped(each.text, symbol => symbol.in_value)
    }

    out.add(" {each.label.tidy_form(prefixes)}=\"{value}\"")
  }

  content = @content.map(each => each.tidy_form(prefixes, declared)).join("")
  if content == "" { "{out}/>" } else { "{out}>{content}</{@label.tidy_form(prefixes)}>" }
}

fn Label.tidy_form(self, prefixes: Prefixes) -> Text {
  if @space == :nowhere { @local } else { "{prefixes[@space]}:{@local}".trim_prefix(":") }
}

// A character that isn't one of the symbols stands for itself.
fn escaped(text: Str, spell: fn(Symbol) -> Text) -> Text {
  spelled = text.char_list().map(c => {
    if Symbol.all.first_where(each => each.itself == "{c}") is some(symbol) {
      spell(symbol)
    } else {
      "{c}"
    }
  })

  spelled.join("")
}

// These are few, and include tidy prefixes, so that they often hide or pass for each other.
const nicknames: List<Text> = ["", "p", "q", "é", "ns", "shop", "shop2", "tax", "xsi"]

// There's a place, such as 3:5, for each line of the file's meaning, and then one for its end.
pub data Messy { source: Text, places: List<Text> }

// This stands where each node starts, until its place has been noted.
const flag = "\u{1}"

// Writes the file with random prefixes, declarations, attribute order, escapes and line breaks.
pub fn File.messy_form(self, edit rng: Rng) -> Messy {
  var out: Text =
    pick(edit rng, ["", "\n", "<?xml version='1.0'?>", "<!DOCTYPE e SYSTEM 'e.dtd'>\n"])
  for each in @content {
    out.add(each.messy_form(edit rng, Map.of_pairs([("xml", Space.xml)])) + gap(edit rng))
  }

  var places = List<Text>(), line = 1, column = 1
  for c in (out + flag).char_list() {
    match c {
      _ if "{c}" == flag => places.push("{line}:{column}")
      '\n' => (line, column) = (line + 1, 1)
      else => column += 1
    }
  }

  line_break = pick(edit rng, ["\n", "\r\n", "\r"])
  Messy { source: out.replace(flag, "").replace("\n", line_break), places }
}

fn Content.messy_form(self, edit rng: Rng, scope: Map<Text, Space>) -> Text {
  flag + match self {
    :element(tree) => tree.messy_form(edit rng, scope)
    :text(text) => messy_text(edit rng, text)
    :comment(text) => "<!--{text}-->"
    :instruction(text) => "<?go{if text == "" { "" } else { " " }}{gap(edit rng)}{text}?>"
  }
}

fn Tree.messy_form(self, edit rng: Rng, outer: Map<Text, Space>) -> Text {
  scope = @random_scope(edit rng, outer)
  var settings = List<(Text, Text)>()
  for nickname, space in scope {
    if outer.get(nickname) != space or rng.below(9) == 0 {
      settings.push((if nickname == "" { "xmlns" } else { "xmlns:{nickname}" }, space.address))
    }
  }

  for each in @attributes {
    value = if is_marked(@label, each.label) {
      words = each.names.map(name => pick(edit rng, name.spellings(scope)) + gap(edit rng))
      gap(edit rng) + words.join(pick(edit rng, [" ", "\t", "\n", "\r"]))
    } else {
      each.text
    }

    settings.push((pick(edit rng, each.label.attribute_spellings(scope)), value))
  }

  rng.shuffle(edit settings)
  tag = pick(edit rng, @label.spellings(scope))
  var out = "<{tag}"
  for (name, value) in settings {
    out.add(" {name}{gap(edit rng)}={gap(edit rng)}{messy_value(edit rng, value)}{gap(edit rng)}")
  }

  content = @content.map(each => each.messy_form(edit rng, scope)).join("")
  if content == "" and rng.below(2) == 0 { return "{out}{flag}/>" }
  "{out}>{content}{flag}</{tag}{gap(edit rng)}>"
}

// Declares nicknames at random until the tag can be written, and then perhaps some more.
fn Tree.random_scope(self, edit rng: Rng, outer: Map<Text, Space>) -> Map<Text, Space> {
  var scope = outer
  while not @can_be_written_in(scope) or rng.below(3) == 0 {
    nickname = pick(edit rng, nicknames)
    space = pick(edit rng, Space.all)
    if space != :xml and (nickname == "" or space != :nowhere) { scope[nickname] = space }
  }

  scope
}

fn Tree.can_be_written_in(self, scope: Map<Text, Space>) -> Bool {
  @element_labels().all(label => label.spellings(scope).size > 0)
    and @attributes.all(each => each.label.attribute_spellings(scope).size > 0)
}

fn gap(edit rng: Rng) -> Text { pick(edit rng, ["", "", "", " ", "\t", "\n "]) }

fn Label.spellings(self, scope: Map<Text, Space>) -> List<Text> {
  var spellings = List<Text>()
  if (scope.get("") else Space.nowhere) == @space { spellings.push(@local) }
  for nickname, space in scope {
    if nickname != "" and space == @space { spellings.push("{nickname}:{@local}") }
  }

  spellings
}

fn Label.attribute_spellings(self, scope: Map<Text, Space>) -> List<Text> {
  if @space == :nowhere { [@local] } else { @spellings(scope).filter(name => name.has(':')) }
}

fn messy_value(edit rng: Rng, value: Str) -> Text {
  quote = pick(edit rng, ["'", "\""])
  spelled = value.char_list().map(c => {
    must_escape = c is '&' | '<' | '\t' | '\n' | '\r' or "{c}" == quote
    if must_escape or rng.below(4) == 0 { return reference(edit rng, c) }
    if c == ' ' { pick(edit rng, [" ", "\t", "\n"]) } else { "{c}" }
  })

  quote + spelled.join("") + quote
}

fn messy_text(edit rng: Rng, text: Str) -> Text {
  spelled = text.char_list().map(c => match rng.below(3) {
    0 if c != '\r' => "<![CDATA[{c}]]>"
    1 if c is not '&' | '<' | '>' | '\r' => "{c}"
    else => reference(edit rng, c)
  })

  spelled.join("")
}

fn reference(edit rng: Rng, c: Char) -> Text {
  match (c, rng.below(3)) {
    ('&', 0) => "&amp;"
    ('<', 0) => "&lt;"
    ('>', 0) => "&gt;"
    ('"', 0) => "&quot;"
    ('\'', 0) => "&apos;"
    (_, 1) => "&#{Int(c)};"
    else => "&#x{Int(c).hex(2)};"
  }
}
