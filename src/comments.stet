// Drops a document's comments before anything else looks at it.
import ./tokens { Token }

// The text since the last tag or instruction, and where its first part starts.
data Joined { text: Text = "", offset: Size = 0 }

// Passes on what `tokens.each_token` does. If comments are ignored, it leaves them out, and the
// texts on each side of one become one text.
pub fn each_token<E>(source: Str, ignore_comments: Bool, handle: fn(take Token, Size) fails E) {
  if not ignore_comments { return tokens.each_token(source, handle) }

  // No text is left over at the end, since the root's end tag comes after them all.
  var joined = Joined {}
  tokens.each_token(source, (take token, offset) => {
    if joined.absorb(token, offset) { return }
    if not joined.text.is_empty() { handle(:text(replace(edit joined.text, "")), joined.offset) }
    handle(token, offset)
  })
}

// Returns false for a token that ends the text, and has to be passed on.
fn Joined.absorb(edit self, token: Token, offset: Size) -> Bool {
  // Only a comment is dropped. A text is added whole, and the first of them gives the place.
  claim result == (token is :comment(_) | :text(_))
  claim match token {
    :text(part) => @text.bytes == (old @text).bytes + part.bytes
      and @offset == if (old @text).is_empty() { offset } else { old @offset }
    else => self == old self
  }

  match token {
    :comment(_) => true
    :text(part) => {
      if @text.is_empty() { @offset = offset }
      @text.add(part)
      true
    }
    :start(_, _) | :end | :instruction(_, _) | :doctype => false
  }
}
