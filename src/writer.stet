// Writes a document in its one stable form.
import ./document { Attribute, Node }
import ./escapes
import ./layout { Layout }
import ./names { Name }
import ./wishes { Wishes }

pub data Output { bytes: List<u8>, warnings: List<Text> }

type Writer { layout: Layout, out: List<u8> = [] }

pub fn write(nodes: [Node], wished: Wishes = Map()) -> Output {
  // Each start tag is written for its own node, by a layout that fits the document.
  claim before Writer.add_start_tag(writer, index, name, attributes, _) {
    writer.layout.fits(nodes) and nodes.get(index) == some(:start(name, attributes))
  }

  var writer = Writer { layout: Layout(nodes, wished) }, open = List<read Name>()
  writer.out.extend(`<?xml version="1.0" encoding="UTF-8"?>` + "\n")
  for index, node in nodes {
    match node {
      :start(name, attributes) => {
        writer.add_start_tag(index, name, attributes, is_empty: nodes[index + 1] is :end)
        open.push(name)
      }
      :end => {
        name = open.pop() else panic("each end follows its start")
        if nodes[index - 1] is not :start(_, _) { writer.add_end_tag(name) }
      }
      :text(text) => escapes.write(edit writer.out, text, :content)
      :comment(comment) => writer.out.extend("<!--{comment}-->")
      :instruction(target, "") => writer.out.extend("<?{target}?>")
      :instruction(target, content) => writer.out.extend("<?{target} {content}?>")
    }

    if open.is_empty() { writer.out.push('\n') }
  }

  Output { bytes: take writer.out, warnings: wishes.warnings(wished, writer.layout.prefix_of) }
}

fn Writer.add_start_tag(
  edit self,
  index: Size,
  name: Name,
  attributes: [Attribute],
  is_empty: Bool,
) {
  // The tag has just the declarations that the layout gives it, and each name has its namespace's
  // prefix.
  claim @out
    == old @out
      + "<".bytes
      + name_form(name, @layout)
      + declarations_form(@layout, index)
      + attributes.flat_map(attribute => attribute_form(attribute, @layout))
      + (if is_empty { "/>" } else { ">" }).bytes

  @out.push('<')
  @add_name(name)
  @add_declarations(index)
  for attribute in attributes { @add_attribute(attribute) }
  @out.extend(if is_empty { "/>" } else { ">" })
}

fn Writer.add_end_tag(edit self, name: Name) {
  @out.extend("</")
  @add_name(name)
  @out.push('>')
}

fn Writer.add_declarations(edit self, index: Size) {
  claim @out == old @out + declarations_form(@layout, index)

  if @layout.exits.has(index) { @out.extend(` xmlns=""`) }
  namespaces = @layout.declared_at.get(index) else return
  for namespace in namespaces { @add_declaration(namespace) }
}

fn Writer.add_declaration(edit self, namespace: Str) {
  claim @out == old @out + declaration_form(namespace, @layout)

  prefix = @layout.prefix_of[namespace]
  @out.extend(if prefix.is_empty() { " xmlns" } else { " xmlns:" })
  @out.extend(prefix)
  @out.extend("=\"")
  escapes.write(edit @out, namespace, :attribute)
  @out.push('"')
}

fn Writer.add_attribute(edit self, attribute: Attribute) {
  claim @out == old @out + attribute_form(attribute, @layout)

  @out.push(' ')
  @add_name(attribute.name)
  @out.extend("=\"")
  match attribute.value {
    :text(text) => escapes.write(edit @out, text, :attribute)
    :names(listed) => @add_names(listed)
  }

  @out.push('"')
}

fn Writer.add_names(edit self, listed: [Name]) {
  claim @out == old @out + names_form(listed, @layout)

  for index, name in listed {
    if index > 0 { @out.push(' ') }
    @add_name(name)
  }
}

fn Writer.add_name(edit self, name: Name) {
  claim @out == old @out + name_form(name, @layout)

  if not name.namespace.is_empty() {
    prefix = @layout.prefix_of[name.namespace.value]
    @out.extend(prefix)
    if not prefix.is_empty() { @out.push(':') }
  }

  @out.extend(name.local)
}

spec fn declarations_form(chosen: Layout, index: Size) -> [u8] {
  exit = (if chosen.exits.has(index) { ` xmlns=""` } else { "" }).bytes
  declared = chosen.declared_at.get(index) else return exit
  exit + declared.flat_map(namespace => declaration_form(namespace, chosen))
}

spec fn declaration_form(namespace: Str, chosen: Layout) -> [u8] {
  address = escapes.escaped(namespace.bytes, :attribute)
  prefix = prefix_form(namespace, chosen)
  (if prefix.is_empty() { " xmlns".bytes } else { " xmlns:".bytes + prefix }) + quoted(address)
}

spec fn attribute_form(attribute: Attribute, chosen: Layout) -> [u8] {
  value = match attribute.value {
    :text(text) => escapes.escaped(text.bytes, :attribute)
    :names(listed) => names_form(listed, chosen)
  }

  " ".bytes + name_form(attribute.name, chosen) + quoted(value)
}

spec fn quoted(value: [u8]) -> [u8] { "=\"".bytes + value + "\"".bytes }

spec fn names_form(listed: [Name], chosen: Layout) -> [u8] {
  last = listed.last() else return []
  if listed.size == 1 { return name_form(last, chosen) }
  names_form(listed[..listed.size - 1], chosen) + " ".bytes + name_form(last, chosen)
}

spec fn name_form(name: Name, chosen: Layout) -> [u8] {
  prefix = prefix_form(name.namespace.value, chosen)
  if name.namespace.is_empty() or prefix.is_empty() { return name.local.bytes }
  prefix + ":".bytes + name.local.bytes
}

spec fn prefix_form(namespace: Str, chosen: Layout) -> [u8] {
  if chosen.prefix_of.get(namespace) is some(prefix) { prefix.bytes } else { [] }
}
