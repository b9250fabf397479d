// Finds where two documents with the same nodes may still mean different things, because a text or
// an unmarked value seems to use a prefix that each of them declares with its own address.
import ./document { Node }
import ./guesses
import ./history { Replay }
import ./names { Name, Namespace }
import ./reader { Document }
import ./scope { Scope }

// The empty prefix stands for the default namespace, whose address is empty if there's none.
pub data Clash { prefix: Text, left: Namespace, right: Namespace }

// The attribute is none if the node is a text.
pub data Doubt { node: Size, attribute: Name?, clash: Clash }

// The two documents must have the same nodes.
pub fn first_doubt(left: Document, right: Document) -> Doubt? {
  // A document is never in doubt against a copy of itself.
  claim if left.history == right.history { result is none }

  if left.history == right.history { return none }
  var on_left = Replay(left.history), on_right = Replay(right.history)
  for index, node in left.nodes {
    on_left.advance_to(index)
    on_right.advance_to(index)
    if doubt_at(index, node, on_left.scope, on_right.scope) is some(doubt) { return doubt }
  }

  none
}

fn doubt_at(index: Size, node: Node, left: Scope, right: Scope) -> Doubt? {
  match node {
    :text(text) => {
      clash = try first_clash(guesses.in_text(text, left), left, right)
      Doubt { node: index, attribute: none, clash }
    }
    :start(_, attributes) => {
      for attribute in attributes {
        :text(value) = attribute.value else continue

        // A value can be a list of prefixes in just one file, if the other doesn't declare them
        // all.
        used = guesses.in_value(attribute.name, value, left)
          + guesses.in_value(attribute.name, value, right)
        clash = first_clash(used, left, right) else continue
        return Doubt { node: index, attribute: attribute.name, clash }
      }

      none
    }
    :end | :comment(_) | :instruction(_, _) => none
  }
}

fn first_clash(used: [Str], left: Scope, right: Scope) -> Clash? {
  for prefix in used {
    on_left = left.lookup(prefix) else continue
    on_right = right.lookup(prefix) else continue
    if on_left != on_right { return Clash { prefix, left: on_left, right: on_right } }
  }

  none
}
