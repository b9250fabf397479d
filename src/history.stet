// Which declarations were in force at each node of a document. Only the changes are kept, since a
// scope for each node could take far more memory than the document.
import ./scope { Declaration, Scope }

type Change = declare(Declaration) | truncate(Size)
data Entry { node: Size, change: Change }

pub type History { entries: List<Entry> = [], scope_size: Size = 0 }

pub History is Equal

pub fn History.new() -> History { History {} }

// Call it for each node in order. A start only adds declarations, and an end only removes them.
pub fn History.record(edit self, node: Size, in_force: [Declaration]) {
  if in_force.size < @scope_size {
    @entries.push(Entry { node, change: :truncate(in_force.size) })
  } else {
    for added in in_force[@scope_size..] { @entries.push(Entry { node, change: :declare(added) }) }
  }

  @scope_size = in_force.size
}

// Renumbers the nodes as if those that are flagged had never been there.
pub fn History.drop_nodes(edit self, is_dropped: [Bool]) {
  var counted = 0, remaining = 0
  for edit entry in @entries {
    remaining += is_dropped[counted..entry.node].count(flag => not flag)
    counted = entry.node
    entry.node = remaining
  }
}

// Goes through a history from its start, and has the scope of the node that it has reached.
pub type Replay { rest: [Entry], pub readonly scope: Scope }

pub fn Replay.new(history: History) -> Replay { Replay { rest: history.entries, scope: Scope() } }

pub fn Replay.advance_to(edit self, node: Size) {
  while @rest.first() is some(entry) and entry.node <= node {
    match entry.change {
      :declare(declaration) => @scope.declare(declaration)
      :truncate(count) => @scope.truncate(count)
    }

    @rest = @rest[1..]
  }
}
