fn declaration(prefix: Str, namespace: Str) -> Declaration {
  Declaration { prefix, namespace: Frozen.of(copy namespace) }
}

test "an inner declaration hides an outer one until it ends" {
  var scope = Scope()
  scope.declare(declaration("p", "urn:outer"))
  scope.declare(declaration("q", "urn:other"))
  scope.declare(declaration("p", "urn:inner"))
  expect scope.lookup("p")?.value == "urn:inner"

  scope.truncate(1)
  expect scope.lookup("p")?.value == "urn:outer"
  expect scope.lookup("q") is none
}
