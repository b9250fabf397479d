// Writes a document in its one stable form.
import ./document { Attribute, Node }
import ./escapes
import ./names { Name }
import ./placement
import ./prefixes

type Writer {
  prefix_of: Map<Text, Text>,
  declared_at: Map<Size, List<Text>>,  // For a node's index, these are the namespaces to declare.
  out: List<u8> = [],
}

pub fn write(nodes: [Node]) -> List<u8> {
  var writer = Writer(nodes), open = List<read Name>()
  writer.out.extend(`<?xml version="1.0" encoding="UTF-8"?>` + "\n")
  for index, node in nodes {
    match node {
      :start(name, attributes) => {
        writer.add_start_tag(index, name, attributes, is_empty: nodes[index + 1] is :end)
        open.push(name)
      }
      :end => {
        name = open.pop() else panic("each end follows its start")
        if nodes[index - 1] is not :start(_, _) { writer.add_end_tag(name) }
      }
      :text(text) => escapes.write(edit writer.out, text, :content)
      :comment(comment) => writer.out.extend("<!--{comment}-->")
      :instruction(target, "") => writer.out.extend("<?{target}?>")
      :instruction(target, content) => writer.out.extend("<?{target} {content}?>")
    }

    if open.is_empty() { writer.out.push('\n') }
  }

  take writer.out
}

fn Writer.new(nodes: [Node]) -> Writer {
  homes = placement.find_homes(nodes)
  namespaces = homes.keys().sorted()
  var declared_at = Map<Size, List<Text>>()
  for namespace in namespaces {
    // Every XML reader already knows the prefix xml.
    if namespace == names.xml_namespace { continue }
    declared_at.get_or_insert(homes[namespace], []).push(namespace)
  }

  Writer { prefix_of: prefixes.choose(namespaces), declared_at }
}

fn Writer.add_start_tag(
  edit self,
  index: Size,
  name: Name,
  attributes: [Attribute],
  is_empty: Bool,
) {
  @out.push('<')
  @add_name(name)
  @add_declarations(index)
  for attribute in attributes { @add_attribute(attribute) }
  @out.extend(if is_empty { "/>" } else { ">" })
}

fn Writer.add_end_tag(edit self, name: Name) {
  @out.extend("</")
  @add_name(name)
  @out.push('>')
}

fn Writer.add_declarations(edit self, index: Size) {
  namespaces = @declared_at.get(index) else return
  for namespace in namespaces {
    @out.extend(" xmlns:{@prefix_of[namespace]}=\"")
    escapes.write(edit @out, namespace, :attribute)
    @out.push('"')
  }
}

fn Writer.add_attribute(edit self, attribute: Attribute) {
  @out.push(' ')
  @add_name(attribute.name)
  @out.extend("=\"")
  match attribute.value {
    :text(text) => escapes.write(edit @out, text, :attribute)
    :names(listed) => for index, name in listed {
      if index > 0 { @out.push(' ') }
      @add_name(name)
    }
  }

  @out.push('"')
}

// The output never has a default namespace, so a name with no prefix is always in no namespace.
fn Writer.add_name(edit self, name: Name) {
  if not name.namespace.is_empty() {
    @out.extend(@prefix_of[name.namespace.value])
    @out.push(':')
  }

  @out.extend(name.local)
}
