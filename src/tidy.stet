// The only way from a document to the output.
import ./document { Node }
import ./encoding
import ./marks { Mark }
import ./reader
import ./writer

// A change of meaning would be easy to miss and costly, so the output is read back before it's
// returned.
pub fn tidy(nodes: [Node], marks: [Mark]) -> List<u8> {
  claim says(result, nodes, marks)

  output = writer.write(nodes)
  if not says(output, nodes, marks) { panic("the tidy form doesn't say what the document does") }
  output
}

// Returns whether the bytes are a well-formed document with just these nodes.
fn says(bytes: [u8], nodes: [Node], marks: [Mark]) -> Bool {
  parsed = reader.read(encoding.decode(bytes), marks) catch _ { return false }
  parsed.nodes == nodes
}
