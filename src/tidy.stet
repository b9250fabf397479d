// The only way from a document to the output.
import ./document { Node }
import ./encoding
import ./marks { Mark }
import ./reader
import ./wishes { Wishes }
import ./writer { Output }

// A change of meaning would be easy to miss and costly, so the output is read back before it's
// returned.
pub fn tidy(nodes: [Node], marks: [Mark], wished: Wishes = Map()) -> Output {
  claim says(result.bytes, nodes, marks)

  output = writer.write(nodes, wished)
  if not says(output.bytes, nodes, marks) {
    panic("the tidy form doesn't say what the document does")
  }

  output
}

// Returns whether the bytes are a well-formed document with just these nodes. It compares one node
// at a time, since a second list of them would nearly double the memory that tidying takes.
fn says(bytes: [u8], nodes: [Node], marks: [Mark]) -> Bool {
  var count = 0, all_match = true
  _ = reader.each_node(encoding.decode(bytes), marks, ignore_comments: false, (node, _, _) => {
    if nodes.get(count) != node { all_match = false }
    count += 1
  }) catch _ {
    return false
  }

  all_match and count == nodes.size
}
