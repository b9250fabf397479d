// The namespace declarations that are in force at one place in a document.
import ./names { Namespace }

// The empty prefix stands for the default namespace.
pub data Declaration { prefix: Text, namespace: Namespace }

pub type Scope {
  pub readonly declarations: List<Declaration> = [],  // The outermost is first.
  // These two make a lookup quick, however many declarations there are.
  in_force: Map<Text, Size> = Map(),
  hidden: List<Size?> = [],  // For each declaration, this is the one that it hides.
}
  claim every prefix: Text {
    @in_force.get(prefix) == innermost(@declarations, prefix, @declarations.size)
  }
  claim @hidden.size == @declarations.size and every at, declaration in @declarations {
    @hidden[at] == innermost(@declarations, declaration.prefix, at)
  }

// The position of the prefix's last declaration before `end`.
pub spec fn innermost(declarations: [Declaration], prefix: [u8], end: Int) -> Int? {
  claim if result is some(at) { 0 <= at < end and at < declarations.size }

  if not 0 < end <= declarations.size { return none }
  if declarations[end - 1].prefix.bytes == prefix {
    end - 1
  } else {
    innermost(declarations, prefix, end - 1)
  }
}

pub fn Scope.new() -> Scope { Scope {} }

pub fn Scope.lookup(self, prefix: Str) -> Namespace? {
  // A prefix means what its innermost declaration says, and nothing if it has none.
  claim match innermost(@declarations, prefix, @declarations.size) {
    some(at) => result == @declarations[at].namespace
    none => result is none
  }

  @declarations[try @in_force.get(prefix)].namespace
}

pub fn Scope.declare(edit self, take declaration: Declaration) {
  claim @declarations == old @declarations + [old declaration]

  @hidden.push(@in_force.put(declaration.prefix, @declarations.size))
  @declarations.push(declaration)
}

// Ends all but the first `count` declarations.
pub fn Scope.truncate(edit self, count: Size) {
  require count <= @declarations.size
  claim @declarations == (old @declarations)[..count]

  while @declarations.size > count { @end_last() }
}

fn Scope.end_last(edit self) {
  require @declarations.size > 0
  claim @declarations == (old @declarations)[..old @declarations.size - 1]

  last = @declarations.size - 1
  ended = @declarations.remove(last)
  match @hidden.remove(last) {
    some(outer) => @in_force[ended.prefix] = outer
    none => @in_force.swap_remove(ended.prefix)
  }
}
