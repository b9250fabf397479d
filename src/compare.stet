// Finds the first place where two documents say different things.
import ./document { Attribute, Node, Value }
import ./names { Name }

// Returns the index of the first item that differs, or that only one of the lists has.
pub fn first_mismatch<T: Equal>(left: [T], right: [T]) -> Size? {
  claim (result is none) == (left == right)
  claim if result is some(at) {
    at <= min(left.size, right.size) and left[..at] == right[..at] and left.get(at) != right.get(at)
  }

  shared = min(left.size, right.size)
  for at in 0..shared {
    if left[at] != right[at] { return at }
  }

  if left.size == right.size { none } else { shared }
}

pub spec fn is_first_mismatch(left: [Node], right: [Node], at: Int) -> Bool {
  0 <= at <= min(left.size, right.size)
    and left[..at] == right[..at]
    and left.get(at) != right.get(at)
}

// A value is none on the side that lacks the attribute.
pub data AttributeDifference { name: Name, left: Value?, right: Value? }

// Both lists have to be sorted by name.
pub fn first_attribute_difference(left: [Attribute], right: [Attribute]) -> AttributeDifference? {
  claim (result is none) == (left == right)

  // It has each side's value for an attribute that differs, and none that sorts earlier does.
  claim if is_sorted(left) and is_sorted(right) and result is some(found) {
    found.left != found.right
      and has_value(left, found.name, found.left)
      and has_value(right, found.name, found.right)
      and (every each in left { each.name >= found.name or right.has(each) })
      and (every each in right { each.name >= found.name or left.has(each) })
  }

  at = try first_mismatch(left, right)
  name = [left.get(at), right.get(at)].filter_map(attribute => attribute?.name).min()
    else panic("one side has an attribute at a mismatch")
  AttributeDifference { name, left: value_of(left, name), right: value_of(right, name) }
}

spec fn is_sorted(attributes: [Attribute]) -> Bool {
  every j in 0..attributes.size {
    every i in 0..j { attributes[i].name < attributes[j].name }
  }
}

spec fn has_value(attributes: [Attribute], name: Name, value: Value?) -> Bool {
  match value {
    some(found) => any each in attributes { each.name == name and each.value == found }
    none => every each in attributes { each.name != name }
  }
}

fn value_of(attributes: [Attribute], name: Name) -> Value? {
  attributes.first_where(attribute => attribute.name == name)?.value
}

// An element on a path, with a count of the children that it has had of each local name.
type Step { local: Str, number: Int, children: Map<Str, Int> = Map() }

// Returns the path of the element that's still open after these nodes, as in /order/item[2].
pub fn path_after(nodes: [Node]) -> Text {
  var steps: List<Step> = [Step { local: "", number: 1 }]
  for node in nodes {
    if node is :end { _ = steps.pop() }
    :start(name, _) = node else continue
    edit siblings = steps[steps.size - 1].children
    siblings.increment(name.local)
    steps.push(Step { local: name.local, number: siblings[name.local] })
  }

  "/" + steps[1..].map(step => step.spelling()).join("/")
}

fn Step.spelling(self) -> Text {
  if @number == 1 { @local } else { "{@local}[{@number}]" }
}
