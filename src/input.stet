// A document, along with what's needed to point to a place in its file.
import system
import ./containers { Kind }
import ./document { Node }
import ./encoding
import ./indentation
import ./marks { Mark }
import ./names { Name }
import ./places { Cursor }
import ./reader { Document }
import ./spacing

// The title has its control characters escaped, so that it's safe to print.
pub type Input { title: Text, source: Text, pub readonly document: Document }

pub fn Input.new(title: Str, bytes: [u8], marks: [Mark], ignore_comments: Bool = false) -> Input {
  source = encoding.decode(bytes)
  document = reader.read(source, marks, ignore_comments)
  Input { title: "{system.unquoted_line(title)}", source, document }
}

// Leaves what's to be compared if indentation is ignored.
pub fn drop_indentation(edit left: Input, edit right: Input, kept: [Name]) {
  // Nothing but blank text is hidden from the comparison.
  claim spacing.substance(left.document.nodes) == spacing.substance(old left.document.nodes)
  claim spacing.substance(right.document.nodes) == spacing.substance(old right.document.nodes)

  var left_kinds = containers.find_kinds(left.document.nodes, kept)
  var right_kinds = containers.find_kinds(right.document.nodes, kept)
  containers.look_past_words(
    left.document.nodes,
    edit left_kinds,
    right.document.nodes,
    edit right_kinds,
  )

  left.drop_blanks(left_kinds)
  right.drop_blanks(right_kinds)
}

fn Input.drop_blanks(edit self, kinds: [Kind]) {
  claim spacing.substance(@document.nodes) == spacing.substance(old @document.nodes)

  is_dropped = indentation.find(@document.nodes, kinds)
  proof blanks_have_no_substance(@document.nodes, is_dropped, is_dropped.size)
  @document.drop_nodes(is_dropped)
}

proof fn blanks_have_no_substance(nodes: [Node], flags: [Bool], count: Int) {
  require flags.size == nodes.size and 0 <= count <= nodes.size
  require every index, flag in flags { not flag or spacing.is_blank(nodes[index]) }
  claim spacing.substance(reader.unflagged(nodes, flags, count))
    == spacing.substance(nodes[..count])

  if count > 0 { blanks_have_no_substance(nodes, flags, count - 1) }
}

// Returns where a node starts, as in a.xml:3:5. An index past the last node is the file's end.
pub fn Input.place_of_node(self, index: Size) -> Text {
  claim result == @place_of(index)

  var cursor = Cursor(@source)
  cursor.move_to(@document.offsets.get(index) else @source.size)
  @place(cursor)
}

pub spec fn Input.place_of(self, index: Int) -> [u8] {
  offset = @document.offsets.get(index) else @source.size
  "{@title}:{places.line_at(@source, offset)}:{places.column_at(@source, offset)}".bytes
}

// Passes each warning to `handle`, with its place in front.
pub fn Input.each_warning(self, handle: fn(Str)) {
  var cursor = Cursor(@source)
  for warning in @document.warnings.found {
    cursor.move_to(warning.offset)
    handle("{@place(cursor)}: warning: {warning.message}")
  }
}

fn Input.place(self, cursor: Cursor) -> Text { "{@title}:{cursor.line}:{cursor.column}" }
