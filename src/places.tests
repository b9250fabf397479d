import scan

type Piece = letter | wide | line_feed

test "a cursor agrees with the positions in parse errors, in any order" (
  pieces: List<Piece>,
  visits: List<u8>,
) {
  texts = pieces.map(piece => ["a", "😀", "\n"][Int(piece)])
  source = texts.join("")
  var cursor = Cursor(source)
  for visit in visits {
    offset = texts[..visit % (texts.size + 1)].join("").size
    cursor.move_to(offset)
    expect scan.Position { line: cursor.line, column: cursor.column }
      == scan.position(source, offset)
  }
}
