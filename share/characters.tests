// The tests of names and links draw from these. They go by Unicode's properties, and not by the
// code's idea of what's invisible.

pub fn characters_with(properties: [Str]) -> List<Char> {
  var found = List<Char>()
  for property in properties {
    ranges = unicode.property_ranges(property) else panic("there's no such property")
    for range in ranges.chunks(2) {
      for code in range[0]..=range[1] { found.push(Char(u32(code))) }
    }
  }

  found
}

pub fn invisible_characters() -> List<Char> {
  var found = characters_with(["White_Space", "Cc", "Cf", "Default_Ignorable_Code_Point"])

  // A few format characters are signs that are drawn, and a few symbols and letters are blank.
  signs = "\u{600}\u{601}\u{602}\u{603}\u{604}\u{605}\u{6dd}\u{70f}\u{890}\u{891}\u{8e2}\u{110bd}\u{110cd}"
  found.retain(it => not signs.contains("{it}"))
  for blank in "\u{2800}\u{fffc}\u{13441}\u{13442}\u{16fe4}\u{1d159}".chars { found.push(blank) }
  found
}
