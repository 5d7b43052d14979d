// What a reader sees of a name.
import unicode
import ../share/characters { is_invisible }

// Two names have the same key if they differ only in case, spacing, the style of their letters, or
// characters that can't be seen.
pub fn key(name: Str) -> Text {
  var visible = ""
  for character in unicode.nfkd(name).chars {
    if not is_invisible(character) { visible.push_char(character) }
  }

  unicode.name_key(visible)
}

// Whether it has something to see, and nothing unseen changes the order in which that's drawn.
pub fn is_legible(name: Str) -> Bool {
  var has_right_to_left = false, has_hidden_break = false
  for character in name.chars {
    if sets_direction(character) { return false }
    if is_right_to_left(character) { has_right_to_left = true }
    if is_hidden_break(character) { has_hidden_break = true }
  }

  not (has_right_to_left and has_hidden_break) and not key(name).is_empty()
}

// Unicode's direction marks, embeddings, overrides and isolates.
fn sets_direction(character: Char) -> Bool {
  character is '\u{61c}' | '\u{200e}' | '\u{200f}' | '\u{202a}'..='\u{202e}'
    | '\u{2066}'..='\u{2069}'
}

// The blocks that Unicode keeps for scripts such as Hebrew and Arabic.
fn is_right_to_left(character: Char) -> Bool {
  character is '\u{590}'..='\u{8ff}' | '\u{fb1d}'..='\u{fdff}' | '\u{fe70}'..='\u{fefe}'
    or character is '\u{10800}'..='\u{10fff}' | '\u{1e800}'..='\u{1efff}'
}

// In right-to-left text, one of these can swap the letters or digits on either side of it. A joiner
// or the like can't, and an ordinary space is plain to see.
fn is_hidden_break(character: Char) -> Bool {
  is_skipped = unicode.is_default_ignorable(character) and not unicode.is_letter(character)
  is_invisible(character) and not is_skipped and character is not ' ' | '\u{a0}'
}
