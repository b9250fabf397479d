// Why one pass with a list of the open elements finds every home.
part of placement

spec fn is_rising(open: [Size]) -> Bool {
  every j in 0..open.size {
    every i in 0..j { open[i] < open[j] }
  }
}

// A use moves a home out to the last open element that starts no later than it.
spec fn is_updated(before: Size?, after: Size?, open: [Size], has_use: Bool) -> Bool {
  if not has_use { return after == before }
  home = after else return false
  open.has(home)
    and home <= (before else home)
    and every start in open { start <= home or start > (before else start) }
}

// `open` has just the elements that are open after `count` nodes, with the outermost first.
spec fn lists_open(nodes: [Node], count: Int, open: [Size]) -> Bool {
  is_rising(open)
    and open.size == depth(nodes, count)
    and (every level, start in open {
      start < count and depth(nodes, start) == level and holds(nodes, start, count)
    })
    and every element in 0..count {
      if holds(nodes, element, count) { open.get(depth(nodes, element)) == element }
    }
}

proof fn open_after_node(nodes: [Node], index: Size, before: [Size], after: [Size]) {
  require index < nodes.size and lists_open(nodes, index, before)
  require after == match nodes[index] {
    :start(_, _) => before + [index]
    :end => before[..max(before.size - 1, 0)]
    else => before
  }

  claim lists_open(nodes, index + 1, after)
}

proof fn placed_after_node(
  nodes: [Node],
  index: Size,
  open: [Size],
  namespace: Str,
  before: Size?,
  after: Size?,
) {
  require index < nodes.size and lists_open(nodes, index + 1, open)
  require is_placed(nodes, index, namespace, before)
  require is_updated(before, after, open, is_used_by(namespace, nodes[index]))
  claim is_placed(nodes, index + 1, namespace, after)
}
