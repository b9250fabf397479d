// A document, along with what's needed to point to a place in its file.
import scan
import ./encoding
import ./marks { Mark }
import ./reader { Document }

pub type Input { title: Text, source: Text, pub readonly document: Document }

pub fn Input.new(title: Str, bytes: [u8], marks: [Mark]) -> Input {
  source = encoding.decode(bytes)
  document = reader.read(source, marks)
  Input { title, source, document }
}

// Returns where a node starts, as in a.xml:3:5. An index past the last node is the file's end.
pub fn Input.place_of_node(self, index: Size) -> Text {
  @place(@document.offsets.get(index) else @source.size)
}

pub fn Input.place(self, offset: Size) -> Text {
  position = scan.position(@source, offset)
  "{@title}:{position.line}:{position.column}"
}
