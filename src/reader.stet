// Reads a document, and resolves every name in it, as Namespaces in XML 1.0 says.
import scan
import ./comments
import ./document { Attribute, Node }
import ./history { History }
import ./marks { Mark }
import ./meanings { Tag }
import ./names { Name, Namespace, WrittenName }
import ./scope { Declaration, Scope }
import ./tokens { Token, WrittenAttribute }
import ./warnings { Warnings }

// An address is compared at each use, so a very long one would make a small file take minutes.
const max_namespace_chars = 2000

pub type Document {
  pub readonly nodes: List<Node>,
  pub readonly offsets: List<Size>,  // This is where each node starts in the source.
  pub readonly history: History,
  pub readonly warnings: Warnings,
}
  claim @offsets.size == @nodes.size

data Mistake { offset: Size, message: Text }

type Reader {
  marks: List<Mark>,
  warnings: Warnings = Warnings(),
  scope: Scope,
  scope_sizes: List<Size> = [],  // This is the scope's size just outside each open element.
  no_namespace: Namespace,
}
  claim @no_namespace.is_empty()
  // No name can get a longer address than this, since each comes from a declaration in force.
  claim every declaration in @scope.declarations { declaration.namespace.char_count() <= 2000 }

pub fn read(source: Str, marks: [Mark] = [], ignore_comments: Bool = false) -> Document {
  var nodes = List<Node>(), offsets = List<Size>(), history = History()
  noticed = each_node(source, marks, ignore_comments, (take node, offset, in_force) => {
    invariant offsets.size == nodes.size

    history.record(nodes.size, in_force)
    nodes.push(node)
    offsets.push(offset)
  })

  Document { nodes, offsets, history, warnings: noticed }
}

// Each node that's left keeps its place in the source, and the declarations that were in force.
pub fn Document.drop_nodes(edit self, is_dropped: [Bool]) {
  require is_dropped.size == @nodes.size
  claim @nodes == unflagged(old @nodes, is_dropped, is_dropped.size)
  claim @offsets == unflagged(old @offsets, is_dropped, is_dropped.size)

  drop_flagged(edit @nodes, is_dropped)
  drop_flagged(edit @offsets, is_dropped)
  @history.drop_nodes(is_dropped)
}

fn drop_flagged<T: Equal>(edit items: List<T>, is_dropped: [Bool]) {
  require is_dropped.size == items.size
  claim items == unflagged(old items, is_dropped, is_dropped.size)

  var count = 0
  for at, flag in is_dropped {
    invariant count <= at and items.size == is_dropped.size and items[at..] == (old items)[at..]

    if flag { continue }
    items.swap(count, at)
    count += 1
  }

  items.truncate(count)
}

// Those of the first `count` items that aren't flagged, in order.
pub spec fn unflagged<T: Exact>(items: [T], flags: [Bool], count: Int) -> [T] {
  claim if 0 <= count <= min(items.size, flags.size) {
    result.size == flags[..count].count(flag => not flag)
  }

  if not 0 < count <= min(items.size, flags.size) { return [] }
  earlier = unflagged(items, flags, count - 1)
  if flags[count - 1] { earlier } else { earlier + [items[count - 1]] }
}

// Passes each node to `handle`, with its offset and the declarations in force just after it, and
// keeps none of them.
pub fn each_node<E>(
  source: Str,
  marks: [Mark],
  ignore_comments: Bool,
  handle: fn(take Node, Size, [Declaration]) fails E,
) -> Warnings {
  var reader = Reader(marks)
  comments.each_token(source, ignore_comments, (take token, offset) => {
    node = reader.node_for(token, offset) catch mistake {
      fail scan.new(source).error_at(mistake.offset, mistake.message)
    }

    handle(node else return, offset, reader.scope.declarations)
  })

  take reader.warnings
}

fn Reader.new(marks: [Mark]) -> Reader {
  // At first there's no default namespace, and only the prefix xml is declared.
  claim result.marks == marks and result.scope_sizes.is_empty()
  claim result.scope.declarations is [first, second]
    and first.prefix == ""
    and first.namespace.value == ""
    and second.prefix == "xml"
    and second.namespace.value == names.xml_namespace

  no_namespace = Frozen.of("")
  var scope = Scope()
  scope.declare(Declaration { prefix: "", namespace: no_namespace })
  scope.declare(Declaration { prefix: "xml", namespace: Frozen.of(copy names.xml_namespace) })
  Reader { marks, scope, no_namespace }
}

fn Reader.node_for(edit self, take token: Token, offset: Size) -> Node? {
  spec outside = old @scope.declarations
  spec sizes = old @scope_sizes

  // A node says what its token means.
  claim if succeeds {
    meanings.token_means(@scope.declarations, @marks, old token, result)
  }

  // A declaration is in force from its element's start to its end, and nothing else changes that.
  claim if succeeds {
    @marks == old @marks and match old token {
      :start(_, attributes) => meanings.adds_declarations(outside, attributes, @scope.declarations)
        and @scope_sizes == sizes + [outside.size]
      :end => sizes.last() is some(size)
        and size <= outside.size
        and @scope.declarations == outside[..size]
        and @scope_sizes == sizes[..sizes.size - 1]
      else => @scope.declarations == outside and @scope_sizes == sizes
    }
  }

  match take token {
    :start(name, attributes) => @start_element(name, attributes, offset)
    :end => @end_element()
    :text(text) => {
      @warnings.check_text(text, @scope, offset)
      :text(text)
    }
    :comment(comment) => :comment(comment)
    :instruction(target, content) => :instruction(target, content)
    :doctype => {
      @warnings.note_doctype(offset)
      none
    }
  }
}

fn Reader.start_element(
  edit self,
  tag: WrittenName,
  take written: List<WrittenAttribute>,
  offset: Size,
) -> Node {
  claim if succeeds {
    meanings.adds_declarations(old @scope.declarations, old written, @scope.declarations)
      and @scope_sizes == old @scope_sizes + [old @scope.declarations.size]
  }

  claim if succeeds {
    whole = Tag { in_force: @scope.declarations, name: tag, attributes: old written }
    meanings.tag_means(whole, @marks, result)
  }

  // A declaration covers its whole tag, even the names that come before it.
  @scope_sizes.push(@scope.declarations.size)
  @declare_all(written)

  name = @resolve(tag, offset)
  var attributes = List<Attribute>()
  for at, attribute in take written {
    invariant every resolved in attributes {
      any i in 0..at {
        not meanings.is_declaration((old written)[i].name)
          and meanings.attribute_means(
            @scope.declarations,
            @marks,
            name,
            (old written)[i],
            resolved,
          )
      }
    }

    invariant every i in 0..at {
      meanings.is_declaration((old written)[i].name) or any resolved in attributes {
        meanings.attribute_means(@scope.declarations, @marks, name, (old written)[i], resolved)
      }
    }

    if declared_prefix(attribute.name) is none {
      attributes.push(@resolve_attribute(name, attribute))
    }
  }

  sorted = document.sort_attributes(attributes) catch repeated {
    fail Mistake(offset, "this element has the attribute {repeated.name.expanded()} twice")
  }

  :start(name, sorted)
}

fn Reader.end_element(edit self) -> Node {
  @scope.truncate(@scope_sizes.pop() else panic("each end follows its start"))
  :end
}

fn Reader.declare_all(edit self, attributes: [WrittenAttribute]) {
  claim if succeeds {
    meanings.adds_declarations(old @scope.declarations, attributes, @scope.declarations)
  }

  var declared = Set<Str>()
  for attribute in attributes {
    prefix = declared_prefix(attribute.name) else continue
    if declared.has(prefix) {
      fail Mistake(attribute.offset, "this element has {attribute.name.spelling()} twice")
    }

    if declaration_mistake(prefix, attribute.value) is some(mistake) {
      fail Mistake(attribute.offset, mistake)
    }

    declared.add(prefix)
    @scope.declare(Declaration { prefix, namespace: Frozen.of(attribute.value) })
  }
}

// Returns the prefix that an attribute of this name declares, or none if it's not a declaration.
fn declared_prefix(name: WrittenName) -> Str? {
  if name.prefix == "xmlns" { return name.local }
  if name.prefix.is_empty() and name.local == "xmlns" { "" } else { none }
}

fn declaration_mistake(prefix: Str, namespace: Str) -> Text? {
  if prefix == "xmlns" or namespace == names.xmlns_namespace {
    "the prefix xmlns and its namespace can't be declared"
  } else if (prefix == "xml") != (namespace == names.xml_namespace) {
    "the prefix xml and {names.xml_namespace} can only go with each other"
  } else if namespace.is_empty() and not prefix.is_empty() {
    "the prefix {prefix} can't have an empty namespace"
  } else if namespace.char_count() > max_namespace_chars {
    "a namespace's address can't be longer than {max_namespace_chars} characters"
  } else {
    none
  }
}

fn Reader.resolve(self, name: WrittenName, offset: Size) -> Name {
  claim succeeds == meanings.is_declared(@scope.declarations, name.prefix)
  claim if succeeds { meanings.name_means(@scope.declarations, name, result) }

  namespace = @scope.lookup(name.prefix)
    else fail Mistake(offset, "the prefix {name.prefix} of {name.spelling()} isn't declared")
  Name { namespace, local: name.local }
}

fn Reader.resolve_attribute(
  edit self,
  element: Name,
  take attribute: WrittenAttribute,
) -> Attribute {
  // A value is read as names just if it's marked, and otherwise keeps its characters.
  claim if succeeds {
    meanings.attribute_means(@scope.declarations, @marks, element, old attribute, result)
  }

  // The default namespace doesn't apply to an attribute's name.
  name = if attribute.name.prefix.is_empty() {
    Name { namespace: @no_namespace, local: attribute.name.local }
  } else {
    @resolve(attribute.name, attribute.offset)
  }

  if @marks.any(mark => mark.covers(element, name)) {
    return Attribute { name, value: :names(@resolve_value(attribute)) }
  }

  @warnings.check_unmarked(name, attribute.value, @scope, attribute.offset)
  Attribute { name, value: :text(take attribute.value) }
}

// As in XML Schema, a name in a value is in the default namespace if it has no prefix.
fn Reader.resolve_value(self, attribute: WrittenAttribute) -> List<Name> {
  claim if succeeds {
    meanings.value_means(@scope.declarations, attribute.value, result)
  }

  // It's only refused for a word that isn't a name, or whose prefix isn't declared.
  claim succeeds == every word in attribute.value.word_list() {
    WrittenName.parse(word) is some(name) and meanings.is_declared(@scope.declarations, name.prefix)
  }

  attribute.value.words().map(word => @resolve_word(word, attribute))
}

fn Reader.resolve_word(self, word: Str, attribute: WrittenAttribute) -> Name {
  claim if succeeds { meanings.word_means(@scope.declarations, word, result) }

  name = WrittenName.parse(word) else {
    message = "{attribute.name.spelling()} is marked as names, but {word} isn't one"
    fail Mistake(attribute.offset, message)
  }

  @resolve(name, attribute.offset)
}

fn Mistake.new(offset: Size, message: Str) -> Mistake { Mistake { offset, message } }
