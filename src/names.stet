// What a reader sees of a name.
import unicode

// Two names have the same key if they differ only in case, spacing, the style of their letters, or
// characters that can't be seen.
pub fn key(name: Str) -> Text {
  var visible = ""
  for character in unicode.nfkd(name).chars {
    if is_visible(character) { visible.push_char(character) }
  }

  unicode.name_key(visible)
}

// Whether it has something to see, and is drawn in the order that it's written.
pub fn is_legible(name: Str) -> Bool {
  for character in name.chars {
    if sets_direction(character) { return false }
  }

  not key(name).is_empty()
}

const blank_braille: Char = '\u{2800}'

fn is_visible(character: Char) -> Bool {
  not (character.is_space()
    or character == blank_braille
    or unicode.is_default_ignorable(character)
    or unicode.category(character) is :control)
}

// Unicode's embeddings, overrides and isolates.
fn sets_direction(character: Char) -> Bool {
  character is '\u{202a}'..='\u{202e}' | '\u{2066}'..='\u{2069}'
}
