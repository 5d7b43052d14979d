import ./characters { characters_with, invisible_characters }

fn links_in(text: Str) -> List<Text> { split(text).filter(it => it.is_link).map(it => it.text) }

test "a link stops short of the punctuation around it" {
  expect links_in("See https://a.test/x. Or (http://b.test/é), or https://c.test/Rye_(grain)!")
    == ["https://a.test/x", "http://b.test/é", "https://c.test/Rye_(grain)"]
  expect links_in("javascript:alert(1)") == []
}

const rye = "https://example.com/rye"

test "a link leaves out the quotes or brackets that it's in" {
  text = each("“{rye}”", "«{rye}»", "[{rye}]", "({rye}),then")
  expect links_in(text) == [rye]
}

test "a link ends at punctuation, a space or an invisible character that isn't ASCII" {
  ending = each("…", "—", "。", "\u{a0}", "\u{3000}", "\u{200b}")
  expect links_in("{rye}{ending}more") == [rye]
}

test "a link keeps its own brackets, and letters of any script" {
  expect links_in("Try rye (see https://example.com/wiki/Rye_(grain)).")
    == ["https://example.com/wiki/Rye_(grain)"]
  address = each("https://example.com/?a[0]=1", "https://example.com/wiki/ライ麦")
  expect links_in(address) == [address]
}

test "each character ends a link or stays in it, as README.md says" {
  var endings = Set.of(invisible_characters())
  for it in characters_with(["P"]).filter(it => it > '\u{7f}') { endings.add(it) }
  for it in "<>\")]".chars { endings.add(it) }
  for it in characters_with(["L", "M", "N", "P", "S"]) + invisible_characters() {
    expect links_in("{rye}{it}more") == [if endings.has(it) { Text(rye) } else { "{rye}{it}more" }]
  }
}

// Each bracket in one of these is closed.
type Part = word | foreign_word | round(List<Part>) | square(List<Part>)

fn written(parts: [Part]) -> Text {
  parts
    .map(part => match part {
      :word => "/a.b,c?d='e"
      :foreign_word => "/שלום/ライ麦"
      :round(inner) => "({written(inner)})"
      :square(inner) => "[{written(inner)}]"
    })
    .join("")
}

type Pick = Int where 0 <= it < 8

test "whatever a sentence puts around an address, its link is just that address" (
  parts: List<Part>,
  opening: Pick,
  stops: List<Pick>,
  ending: Pick,
) {
  address = rye + written(parts)
  before = ["", "(", "[", "“", "((", "a) ", "see ", "\u{202e}"][opening]
  marks = stops.map(stop => Text([".", ",", ";", ":", "!", "?", "'", ""][stop])).join("")
  after = ["", ")", "]", "))x", "](x)", "”x", " (x)", "\u{200b})"][ending]
  expect links_in("{before}{address}{marks}{after}") == [address]
}

test "a bracket is only closed by one of its own kind, and needn't be closed" {
  expect links_in("{rye}(a]b) {rye}[a)b]") == ["{rye}(a", "{rye}[a"]
}

test "a link is set apart from what follows, if nothing that can be seen ends it" {
  stop = each("", ".")
  for it in invisible_characters() {
    expect split("{rye}{stop}{it}more")[0].ends_unseen == (it is not ' ' | '\n')
  }

  expect ["", ".", "”more", "\u{200b} more"].all(it => not split("{rye}{it}")[0].ends_unseen)
}

test "an address that's cut short takes its ellipsis with it" {
  ending = each("…", ".…")
  expect split_with_ellipsis("See {rye}{ending}").map(it => it.text) == ["See ", "{rye}{ending}"]
  expect ["…", "{rye} …", "{rye}…so", "{rye}\u{200b}…"].all(
    it => split_with_ellipsis(it) == split(it)
  )
}

test "a label leaves out just the addresses that might be misread" {
  expect ["See ({rye}).", "שלום\u{200f}"].all(it => as_label(it) == it)
  expect as_label("See \u{202e}{rye} too") == "See \u{202e}… too"
  expect as_label("{rye}\u{200b}bread {rye}") == "…\u{200b}bread {rye}"
}

test "no text is lost or added" (start: Text, middle: Text, end: Text) {
  text = "{start}https://{middle} http://{end}"
  expect split(text).map(piece => piece.text).join("") == text
  expect split_with_ellipsis("{text}…").map(piece => piece.text).join("") == "{text}…"
  expect parts(text).join("") == text
}

test "a text is ordinary unless it has a right-to-left script, or something that sets a direction" {
  for it in characters_with(["Bidi_Control"]) { expect not is_ordinary("{rye} {it}") }
  expect ["שלום", "سلام", "٣", "\u{1e900}"].all(it => not is_ordinary("{rye} {it}"))
  expect ["\u{2764}\u{fe0f}", "\u{200b}\u{200d}\u{feff}", "ライ麦", "é"].all(
    it => is_ordinary("{rye} {it}")
  )
}
