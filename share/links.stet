// Finds the web addresses in a post, so that the page can make them links.
import unicode
import ./characters { is_invisible, is_right_to_left, sets_direction }

// A link that `ends_unseen` is ended by an invisible character, other than an ordinary space.
// One that `follows_punctuation` has some touching its start.
pub data Piece {
  text: Text,
  is_link: Bool = false,
  ends_unseen: Bool = false,
  follows_punctuation: Bool = false,
}

// The pieces join up to the text again.
pub fn split(text: Str) -> List<Piece> {
  var pieces = List<Piece>(), rest = text
  while next_link(rest) is some((start, end)) {
    if start > 0 { pieces.push(Piece { text: rest[..start] }) }
    ends_unseen = has_unseen_gap(rest[rest.bytes.skip(end, ends_a_sentence)..])
    (_, punctuation) = unicode.split_suffix_where(rest[..start], is_punctuation)
    follows_punctuation = not punctuation.is_empty()
    pieces.push(Piece { text: rest[start..end], is_link: true, ends_unseen, follows_punctuation })
    rest = rest[end..]
  }

  if not rest.is_empty() { pieces.push(Piece { text: rest }) }
  pieces
}

// For words whose addresses can't be followed, and may be cut short. A "…" that cuts one is made
// part of it, since one that's drawn on its other side would let it pass for a whole address.
pub fn split_with_ellipsis(text: Str) -> List<Piece> {
  var pieces = split(text)
  if pieces is [.., _, last] and last.text[last.text.bytes.skip(0, ends_a_sentence)..] == "…" {
    ending = pieces.remove(pieces.size - 1)
    pieces[pieces.size - 1].text += ending.text
  }

  pieces
}

// For a place that takes only bare text, such as a tab's label. An address that might be misread
// there is left out.
pub fn as_label(text: Str) -> Text {
  is_safe = is_ordinary(text)
  split(text)
    .map(it => if it.ends_unseen or (it.is_link and not is_safe) { "…" } else { it.text })
    .join("")
}

// An ordinary text has nothing that could draw it in another order than it's written in.
pub fn is_ordinary(text: Str) -> Bool {
  for character in text.chars {
    if is_right_to_left(character) or sets_direction(character) { return false }
  }

  true
}

// Cuts an address after each part of it that has right-to-left text. Drawn as one text, two such
// parts would swap places, and a folder could pass for the host.
pub fn parts(address: Str) -> List<Text> {
  var found = List<Text>(), start = 0, needs_cut = false
  for (at, character) in unicode.char_indices(address) {
    if is_right_to_left(character) { needs_cut = true }
    if needs_cut and character is '/' | '.' | ':' | '@' | '?' | '&' | '=' | '#' {
      found.push(address[start..at + 1])
      start = at + 1
      needs_cut = false
    }
  }

  if start < address.size { found.push(address[start..]) }
  found
}

const ends_a_sentence = ascii_set(".,;:!?'")

fn next_link(text: Str) -> (Int, Int)? {
  start = try ["http://", "https://"].filter_map(scheme => text.bytes.find_bytes(scheme)).min()
  var end = start + size_before_ending(text[start..])
  while ends_a_sentence.has(text[end - 1]) { end -= 1 }
  (start, end)
}

// Finds the first character that can't be in a link, or bracket that closes nothing in it.
fn size_before_ending(tail: Str) -> Int {
  var open_round = 0, open_square = 0
  for (at, character) in unicode.char_indices(tail) {
    match character {
      '(' => open_round += 1
      ')' => open_round -= 1
      '[' => open_square += 1
      ']' => open_square -= 1
      else => {}
    }

    if ends_a_link(character) or open_round < 0 or open_square < 0 { return at }
  }

  tail.size
}

fn has_unseen_gap(after_link: Str) -> Bool {
  (gap, _) = unicode.split_prefix_where(after_link, it => is_invisible(it))
  not gap.is_empty() and not gap.has(' ') and not gap.has('\n')
}

fn ends_a_link(character: Char) -> Bool {
  is_invisible(character)
    or character is '<' | '>' | '"'
    or (character > '\u{7f}' and is_punctuation(character))
}

fn is_punctuation(character: Char) -> Bool { unicode.category(character).label.starts_with("P") }
