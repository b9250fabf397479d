// A plain model for tests, which calls none of the program's code: random pairs of documents that
// differ only in their declarations, and the first place where that leaves diff unable to tell.
import random { Rng }

// Each is a value or a text, with the prefixes that it has before a colon and a name.
const phrases: List<(Text, List<Text>)> = [
  ("T", []),
  ("p:T", ["p"]),
  (" q:T\tp:U ", ["q", "p"]),
  ("p:a/q:*[1-é:b]", ["p", "q", "é"]),
  ("child::q:é", ["q"]),
  ("xml:lang p:q:T", ["xml", "p", "q"]),
  ("top:T q: T p:1 é:", ["top"]),
  ("http://p", []),
  ("", []),
  ("p", []),
  (" é\tq ", []),
  ("q p é", []),
  ("p xml", []),
  ("p T", []),
  ("p q:T", ["q"]),
]

// These are in sorted order, each as it's written and as it's reported.
const attributes: List<(Text, Text)> = [
  ("type", "type"),
  ("xsi:nil", `{http://www.w3.org/2001/XMLSchema-instance}nil`),
  ("xsi:type", `{http://www.w3.org/2001/XMLSchema-instance}type`),
]

// A document on one line, and the addresses in force at its end. "" is for the default namespace.
pub data Side { title: Text, source: Text = "", scope: Map<Text, Text> = Map.of_pairs([("", "")]) }

pub data Pair { left: Side, right: Side, first_doubt: Text? = none }

pub fn random_pair(edit rng: Rng) -> Pair {
  var pair = Pair { left: Side { title: "a.xml" }, right: Side { title: "b.xml" } }
  pair.add_element(edit rng, 3)
  pair
}

fn Pair.add_element(edit self, edit rng: Rng, depth: Int) {
  var outer = (copy @left.scope, copy @right.scope)
  var left_tag: List<Text> = [
    "xmlns:s='urn:shop'",
    "xmlns:xsi='http://www.w3.org/2001/XMLSchema-instance'",
  ]
  var right_tag = copy left_tag
  for prefix in ["", "p", "q", "é"] {
    if rng.below(3) > 0 { continue }
    address = random_address(edit rng, prefix)
    other = if rng.below(3) == 0 { random_address(edit rng, prefix) } else { address }
    if rng.below(6) > 0 { left_tag.push(@left.declare(prefix, address)) }
    if rng.below(6) > 0 { right_tag.push(@right.declare(prefix, other)) }
  }

  for (written, reported) in attributes {
    if rng.below(4) > 0 { continue }
    (value, prefixes) = pick(edit rng, phrases)
    left_tag.push("{written}='{value}'")
    right_tag.push("{written}='{value}'")
    if written == "xsi:type" and not value.has(':') { @note_uses("the attribute {reported}", [""]) }
    @note_uses("the attribute {reported}", prefixes)

    // The prefix xml is never in a side's scope.
    words = value.words().map(word => "{word}")
    if [@left, @right].any(side => words.all(word => side.scope.has(word))) {
      @note_uses("the attribute {reported}", words)
    }
  }

  rng.shuffle(edit left_tag)
  rng.shuffle(edit right_tag)
  @left.source.add("<s:e {left_tag.join(" ")}>")
  @right.source.add("<s:e {right_tag.join(" ")}>")
  for _ in 0..rng.below(4) {
    (text, prefixes) = pick(edit rng, phrases)
    if rng.below(3) == 0 {
      @note_uses("the text", prefixes)
      @add(text)
    }

    if depth > 0 and rng.below(3) > 0 {
      @add_element(edit rng, depth - 1)
    } else {
      @add(pick(edit rng, ["<!--{text}-->", "<?go {text}?>"]))
    }
  }

  @add("</s:e>")
  (@left.scope, @right.scope) = outer
}

fn Pair.add(edit self, source: Str) {
  @left.source.add(source)
  @right.source.add(source)
}

// Notes that what's written next seems to use these prefixes.
fn Pair.note_uses(edit self, subject: Str, prefixes: [Text]) {
  for prefix in prefixes {
    left = @left.scope.get(prefix) else continue
    right = @right.scope.get(prefix) else continue
    if left == right or @first_doubt is not none { continue }
    used: Text = if prefix == "" { "the default namespace" } else { "the prefix {prefix}" }
    @first_doubt =
      "{subject} seems to use {used}, which is {@left.show(left)} and {@right.show(right)}"
  }
}

// Returns the declaration as it's written.
fn Side.declare(edit self, prefix: Str, address: Str) -> Text {
  @scope[prefix] = address
  if prefix == "" { "xmlns='{address}'" } else { "xmlns:{prefix}='{address}'" }
}

fn Side.show(self, address: Str) -> Text {
  shown: Text = if address == "" { "none" } else { "\"{address}\"" }
  "{shown} at {@title}:1:{@source.char_count() + 1}"
}

fn random_address(edit rng: Rng, prefix: Str) -> Text {
  if prefix == "" and rng.below(3) == 0 { "" } else { pick(edit rng, ["urn:a", "urn:A", "urn:b"]) }
}

fn pick<T: Copy>(edit rng: Rng, choices: [T]) -> T { choices[rng.below(choices.size)] }
