fn links_in(text: Str) -> List<Text> { split(text).filter(it => it.is_link).map(it => it.text) }

test "a link stops short of the punctuation around it" {
  expect links_in("See https://a.test/x. Or (http://b.test/é), or https://c.test/Rye_(grain)!")
    == ["https://a.test/x", "http://b.test/é", "https://c.test/Rye_(grain)"]
  expect links_in("javascript:alert(1)") == []
}

const rye = "https://example.com/rye"

test "a link leaves out the quotes or brackets that it's in" {
  text = each("“{rye}”", "«{rye}»", "[{rye}]", "({rye}),then")
  expect links_in(text) == [rye]
}

test "a link ends at punctuation, a space or an invisible character that isn't ASCII" {
  ending = each("…", "—", "。", "\u{a0}", "\u{3000}", "\u{200b}")
  expect links_in("{rye}{ending}more") == [rye]
}

test "a link keeps its own brackets, and letters of any script" {
  expect links_in("Try rye (see https://example.com/wiki/Rye_(grain)).")
    == ["https://example.com/wiki/Rye_(grain)"]
  address = each("https://example.com/?a[0]=1", "https://example.com/wiki/ライ麦")
  expect links_in(address) == [address]
}

test "no text is lost or added" (start: Text, middle: Text, end: Text) {
  text = "{start}https://{middle} http://{end}"
  expect split(text).map(piece => piece.text).join("") == text
}
