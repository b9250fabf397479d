import random
import ./encoding
import ./model
import ./reader

test "a replay has the declarations that the reader had, at each node" (seed: u64) {
  var rng = random.new(seed)
  source = encoding.decode(model.random_file(edit rng, 3).messy_form(edit rng).source)
  document = reader.read(source)
  var replay = Replay(document.history), node = 0
  _ = reader.each_node(source, [], ignore_comments: false, (_, _, in_force) => {
    replay.advance_to(node)
    expect replay.scope.declarations == in_force
    node += 1
  })
}
