import random
import ./encoding
import ./model
import ./reader

test "a replay has the declarations that the reader had, at each node" (seed: u64) {
  var rng = random.new(seed)
  source = encoding.decode(model.random_file(edit rng, 3).messy_form(edit rng).source)
  document = reader.read(source)
  var replay = Replay(document.history), node = 0
  _ = reader.each_node(source, [], ignore_comments: false, (_, _, in_force) => {
    replay.advance_to(node)
    expect replay.scope.declarations == in_force
    node += 1
  })
}

test "once texts are dropped, each node that's left has the declarations that it had" (seed: u64) {
  var rng = random.new(seed)
  source = encoding.decode(model.random_file(edit rng, 3).messy_form(edit rng).source)
  document = reader.read(source)
  is_dropped = document.nodes.map(node => node is :text(_) and rng.below(3) > 0)
  var shorter = copy document.history
  shorter.drop_nodes(is_dropped)

  var before = Replay(document.history), after = Replay(shorter), node = 0
  for index, flag in is_dropped {
    if flag { continue }
    before.advance_to(index)
    after.advance_to(node)
    expect after.scope.declarations == before.scope.declarations
    node += 1
  }
}
