// Finds the web addresses in a post, so that the page can make them links.

pub data Piece { text: Text, is_link: Bool = false }

// The pieces join up to the text again.
pub fn split(text: Str) -> List<Piece> {
  var pieces = List<Piece>(), rest = text
  while next_link(rest) is some((start, end)) {
    if start > 0 { pieces.push(Piece { text: rest[..start] }) }
    pieces.push(Piece { text: rest[start..end], is_link: true })
    rest = rest[end..]
  }

  if not rest.is_empty() { pieces.push(Piece { text: rest }) }
  pieces
}

const ends_a_link = ascii_set(" \t\r\n<>\"")
const ends_a_sentence = ascii_set(".,;:!?'")

fn next_link(text: Str) -> (Int, Int)? {
  start = try ["http://", "https://"].filter_map(scheme => text.bytes.find_bytes(scheme)).min()
  tail = text.bytes[start..]
  var size = tail.find_in(ends_a_link) else tail.size
  has_bracket = tail[..size].has('(')
  while ends_a_sentence.has(tail[size - 1]) or (tail[size - 1] == ')' and not has_bracket) {
    size -= 1
  }

  (start, start + size)
}
