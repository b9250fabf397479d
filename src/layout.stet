// How a document's namespaces are written: the prefix of each, and where it's declared.
import ./defaults
import ./document { Node }
import ./names
import ./placement
import ./prefixes
import ./wishes { Wishes }

pub type Layout {
  pub readonly prefix_of: Map<Text, Text>,
  // For a node's index, these are the namespaces to declare.
  pub readonly declared_at: Map<Size, List<Text>>,
  pub readonly exits: Set<Size>,  // These nodes get xmlns="".
}

pub fn Layout.new(nodes: [Node], wished: Wishes) -> Layout {
  // Each namespace that's used has its own prefix, and is declared once, at its home. No other is.
  claim result.fits(nodes)
  claim result.follows(nodes, wished)

  homes = placement.find_homes(nodes)
  namespaces = homes.keys().sorted()
  default = defaults.choose(nodes, namespaces, homes, wished)
  prefix_of = prefixes.choose(namespaces, wished, default?.namespace)
  prove every namespace in namespaces { placement.is_used(nodes, nodes.size, namespace) }
  prove every namespace, _ in wished {
    if placement.is_used(nodes, nodes.size, namespace) {
      namespaces.has(namespace)
        and prefixes.is_met(namespace, namespaces, wished, default?.namespace, prefix_of)
    }
  }

  prove if default is some(chosen) { prefix_of.get(chosen.namespace) == "" }

  Layout {
    prefix_of,
    declared_at: group_by_home(namespaces, homes),
    exits: default?.exits else Set(),
  }
}

fn group_by_home(namespaces: [Text], homes: Map<Text, Size>) -> Map<Size, List<Text>> {
  proved require is_rising(namespaces)
  claim every namespace in namespaces {
    namespace == names.xml_namespace
      or (homes.get(namespace) is some(home)
        and result.get(home) is some(declared)
        and declared.has(namespace))
  }

  claim every index, declared in result {
    is_rising(declared) and every namespace in declared {
      namespace != names.xml_namespace and homes.get(namespace) == index
    }
  }

  var declared_at = Map<Size, List<Text>>()
  for at, namespace in namespaces {
    invariant every _, declared in declared_at {
      every each in declared {
        every later in at..namespaces.size { each < namespaces[later] }
      }
    }

    // Every XML reader already knows the prefix xml.
    if namespace == names.xml_namespace { continue }
    declared_at.get_or_insert(homes[namespace], []).push(namespace)
  }

  declared_at
}

pub spec fn Layout.fits(self, nodes: [Node]) -> Bool {
  @has_distinct_prefixes()
    and @leaves_nothing_out(nodes)
    and @has_nothing_spare(nodes)
    and @keeps_meanings(nodes)
}

// A name that's written without a prefix is read back in its own namespace. There's no xmlns=""
// unless there's a default.
spec fn Layout.keeps_meanings(self, nodes: [Node]) -> Bool {
  (@exits.is_empty() or any _, prefix in @prefix_of { prefix == "" })
    and every namespace, prefix in @prefix_of {
      prefix != "" or any home, declared in @declared_at {
        declared.has(namespace) and defaults.keeps_meanings(nodes, namespace, home, @exits)
      }
    }
}

// The prefix that's wished for a used namespace goes to it, or to another that's used and has the
// same wish. The exceptions are XML's own namespace, and a default that's ruled out.
spec fn Layout.follows(self, nodes: [Node], wished: Wishes) -> Bool {
  every namespace, wish in wished {
    not placement.is_used(nodes, nodes.size, namespace)
      or (any other, given in @prefix_of {
        given == wish and wished.get(other) == wish and placement.is_used(nodes, nodes.size, other)
      })
      or namespace == names.xml_namespace
      or (wish == "" and any home, declared in @declared_at {
        declared.has(namespace) and defaults.is_ruled_out(nodes, namespace, home)
      })
  }
}

spec fn Layout.has_distinct_prefixes(self) -> Bool {
  every a, first in @prefix_of {
    every b, second in @prefix_of { a == b or first != second }
  }
}

// Each namespace that's used has a prefix, and is declared unless it's XML's own.
spec fn Layout.leaves_nothing_out(self, nodes: [Node]) -> Bool {
  every namespace: Text {
    is_declared = any _, declared in @declared_at { declared.has(namespace) }
    if placement.is_used(nodes, nodes.size, namespace) {
      @prefix_of.has(namespace) and is_declared == (namespace != names.xml_namespace)
    }
  }
}

// A namespace is only declared at its home, and only once there. One that's unused has no home.
spec fn Layout.has_nothing_spare(self, nodes: [Node]) -> Bool {
  every index, declared in @declared_at {
    is_rising(declared)
      and every namespace in declared { placement.is_home(nodes, nodes.size, namespace, index) }
  }
}

spec fn is_rising(namespaces: [Text]) -> Bool {
  every j in 0..namespaces.size {
    every i in 0..j { namespaces[i] < namespaces[j] }
  }
}
