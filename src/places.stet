// Turns offsets in a source into lines and columns. Both count from 1, and a column counts
// characters.

pub spec fn line_at(source: [u8], offset: Int) -> Int {
  if not 0 <= offset <= source.size { return 1 }
  1 + source[..offset].count(byte => byte == '\n')
}

// In UTF-8, each character has just one byte that's outside 0x80 to 0xBF.
pub spec fn column_at(source: [u8], offset: Int) -> Int {
  if not 0 < offset <= source.size or source[offset - 1] == '\n' { return 1 }
  column_at(source, offset - 1) + if 0x80 <= source[offset - 1] <= 0xBF { 0 } else { 1 }
}

// It counts on from where it last was, so that visiting any number of places in order takes one
// pass over the source, even if that's all one line.
pub type Cursor {
  pub readonly source: [u8],
  pub readonly offset: Size = 0,
  pub readonly line: Int = 1,
  pub readonly column: Int = 1,
}
  claim @offset <= @source.size
  claim @line == line_at(@source, @offset) and @column == column_at(@source, @offset)

pub fn Cursor.new(source: [u8]) -> Cursor { Cursor { source } }

pub fn Cursor.move_to(edit self, offset: Size) {
  require offset <= @source.size
  claim @offset == offset and @source == old @source

  if offset < @offset { self = Cursor(@source) }
  while @offset < offset {
    byte = @source[@offset]
    if byte == '\n' {
      @line += 1
      @column = 1
    } else if byte is not 0x80..=0xBF {
      @column += 1
    }

    @offset += 1
  }
}
