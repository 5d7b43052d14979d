test "an excerpt has the first 200 bytes, on one line, and never part of a character" {
  expect excerpt("Rye\nbread") == "Rye bread"
  expect excerpt("a".repeat(200)) == "a".repeat(200)
  expect excerpt("a\n".repeat(100) + "b") == "a ".repeat(100) + "…"
  expect excerpt("麦".repeat(67)) == "麦".repeat(66) + "…"
}

test "characters that set a direction push nothing out of an excerpt" {
  unseen = each("\u{202e}", "\u{2067}", "\u{200f}", "\u{61c}").repeat(each(1, 63, 9_000))
  expect excerpt(unseen + "a".repeat(200)) == unseen + "a".repeat(200)
  expect excerpt(unseen + "a".repeat(201)) == unseen + "a".repeat(200) + "…"
}
