fn links_in(text: Str) -> List<Text> { split(text).filter(it => it.is_link).map(it => it.text) }

test "a link stops short of the punctuation around it" {
  expect links_in("See https://a.test/x. Or (http://b.test/é), or https://c.test/Rye_(grain)!")
    == ["https://a.test/x", "http://b.test/é", "https://c.test/Rye_(grain)"]
  expect links_in("javascript:alert(1)") == []
}

test "no text is lost or added" (start: Text, middle: Text, end: Text) {
  text = "{start}https://{middle} http://{end}"
  expect split(text).map(piece => piece.text).join("") == text
}
