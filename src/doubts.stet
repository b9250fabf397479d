// Finds where two documents with the same nodes may still mean different things, because a text or
// an unmarked value seems to use a prefix that each of them declares with its own address.
import ./document { Attribute, Node }
import ./guesses
import ./history { Replay }
import ./meanings
import ./names { Name, Namespace }
import ./reader { Document }
import ./scope { Scope }

// The empty prefix stands for the default namespace, whose address is empty if there's none.
pub data Clash { prefix: Text, left: Namespace, right: Namespace }

// The attribute is none if the node is a text.
pub data Doubt { node: Size, attribute: Name?, clash: Clash }

// The two documents must have the same nodes.
pub fn first_doubt(left: Document, right: Document) -> Doubt? {
  // A document is never in doubt against a copy of itself.
  claim if left.history == right.history { result is none }

  if left.history == right.history { return none }
  var on_left = Replay(left.history), on_right = Replay(right.history)
  for index, node in left.nodes {
    on_left.advance_to(index)
    on_right.advance_to(index)
    if doubt_at(index, node, on_left.scope, on_right.scope) is some(doubt) { return doubt }
  }

  none
}

fn doubt_at(index: Size, node: Node, left: Scope, right: Scope) -> Doubt? {
  // No text or unmarked value is passed over if it seems to use a prefix that has two meanings.
  claim if result is none and node is :text(text) {
    every prefix in guesses.in_text(text, left) { not has_two_meanings(left, right, prefix) }
  }

  claim if result is none and node is :start(_, attributes) {
    every attribute in attributes { clash_in_value(attribute, left, right) is none }
  }

  claim if result is some(doubt) { doubt.node == index and is_real(doubt.clash, left, right) }

  match node {
    :text(text) => {
      clash = try first_clash(guesses.in_text(text, left), left, right)
      Doubt { node: index, attribute: none, clash }
    }
    :start(_, attributes) => {
      for attribute in attributes {
        clash = clash_in_value(attribute, left, right) else continue
        return Doubt { node: index, attribute: attribute.name, clash }
      }

      none
    }
    :end | :comment(_) | :instruction(_, _) => none
  }
}

fn clash_in_value(attribute: Attribute, left: Scope, right: Scope) -> Clash? {
  claim if result is none and attribute.value is :text(value) {
    on_left = guesses.in_value(attribute.name, value, left)
    on_right = guesses.in_value(attribute.name, value, right)
    every prefix in on_left + on_right { not has_two_meanings(left, right, prefix) }
  }

  claim if result is some(clash) { attribute.value is :text(_) and is_real(clash, left, right) }

  // A value is a list of prefixes in just one file if the other lacks some of them.
  :text(value) = attribute.value else return none
  first_clash(guesses.in_value(attribute.name, value, left), left, right)
    else first_clash(guesses.in_value(attribute.name, value, right), left, right)
}

fn first_clash(used: [Str], left: Scope, right: Scope) -> Clash? {
  claim (result is none) == every prefix in used { not has_two_meanings(left, right, prefix) }
  claim if result is some(clash) { is_real(clash, left, right) }

  for prefix in used {
    on_left = left.lookup(prefix) else continue
    on_right = right.lookup(prefix) else continue
    if on_left != on_right { return Clash { prefix, left: on_left, right: on_right } }
  }

  none
}

spec fn has_two_meanings(left: Scope, right: Scope, prefix: [u8]) -> Bool {
  scope.innermost(left.declarations, prefix, left.declarations.size) is some(at)
    and meanings.is_declared(right.declarations, prefix)
    and not meanings.is_bound(right.declarations, prefix, left.declarations[at].namespace.value)
}

// The addresses differ, and are those that the two files give the prefix.
spec fn is_real(clash: Clash, left: Scope, right: Scope) -> Bool {
  clash.left.value != clash.right.value
    and meanings.is_bound(left.declarations, clash.prefix, clash.left.value)
    and meanings.is_bound(right.declarations, clash.prefix, clash.right.value)
}
