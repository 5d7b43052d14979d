// How characters are drawn. Names and links both go by this.
import unicode

// That includes every kind of space.
pub fn is_invisible(character: Char) -> Bool {
  character.is_space()
    or unicode.is_default_ignorable(character)
    or unicode.category(character) is :control
    or is_blank(character)
}

// These are drawn as nothing, or as a gap, though Unicode doesn't call them ignorable.
table is_blank(character: Char) -> Bool {
  '\u{2800}'                 => true  // Braille with no dots
  '\u{fff9}'..='\u{fffc}'    => true  // the marks for annotations and objects
  '\u{13430}'..='\u{1343f}'  => true  // the controls that lay out hieroglyphs
  '\u{13441}'..='\u{13442}'  => true  // blank hieroglyphs
  '\u{16fe4}' or '\u{1d159}' => true  // a Khitan filler, and a note with no head
  else                       => false
}

// The blocks that Unicode keeps for scripts such as Hebrew and Arabic.
pub fn is_right_to_left(character: Char) -> Bool {
  character is '\u{590}'..='\u{8ff}' | '\u{fb1d}'..='\u{fdff}' | '\u{fe70}'..='\u{fefe}'
    or character is '\u{10800}'..='\u{10fff}' | '\u{1e800}'..='\u{1efff}'
}

// Unicode's direction marks, embeddings, overrides and isolates.
pub fn sets_direction(character: Char) -> Bool {
  character is '\u{61c}' | '\u{200e}' | '\u{200f}' | '\u{202a}'..='\u{202e}'
    | '\u{2066}'..='\u{2069}'
}
