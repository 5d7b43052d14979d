// Draws a post's words. People judge a post by what's shown, so each address in it has to read as
// where it leads, even on a screen where it can't be followed. share/links.stet finds the
// addresses, and this file alone decides how each is drawn:
//
// - In an ordinary post it wraps like other text. It's *joined* to any punctuation that touches it,
//   so that no line ends between them. If an invisible character ends it, it has a *gap* after it,
//   or the next words would look like more of it.
// - In a post with a right-to-left script, or a character that sets a direction, it's *boxed*. That
//   puts it out of reach of the text around it, with a gap on each side.
// - Each of its right-to-left parts is drawn on its own, so that no two swap places. That takes an
//   element for each, unless the post is *crowded* with them.
import ../../share/links { Piece }

// A post has room for 5,000 cuts between parts, and a page with an element for each takes half a
// minute to draw.
const max_cuts = 100

// What a text is. These aren't a view each, since one view inside another slows a long post.
pub type TextKind =
  | whole_body  // Only here is an address a link.
  | extract  // Any other of a post's words, such as a title, or a quote that's cut short by a "…".
  | sentence_with(title: Text)  // The forum's own words, of which only the title is a post's.

pub view PostText(text: Str, kind: TextKind = :extract) {
  pieces = if kind is :whole_body { links.split(text) } else { links.split_with_ellipsis(text) }
  is_crowded = pieces.filter(it => it.is_link).sum(it => links.parts(it.text).size - 1) > max_cuts
  is_boxed = pieces.any(it => it.is_link)
    and not links.is_ordinary(if kind is :sentence_with(title) { title } else { text })

  for position, piece in pieces key position {
    if not piece.is_link {
      {piece.text}
    } else if kind is :whole_body and safe_href(piece.text) is some(address) {
      <a
        class={class_of(piece, is_boxed)}
        dir="ltr"
        href={address}
        target="_blank"
        rel="nofollow noopener noreferrer ugc"
      >
        <Parts address={piece.text} is_crowded={is_crowded}/>
      </a>
    } else {
      <span class={class_of(piece, is_boxed)} dir="ltr">
        <Parts address={piece.text} is_crowded={is_crowded}/>
      </span>
    }
  }
}

fn class_of(address: Piece, is_boxed: Bool) -> Literal {
  match (is_boxed, address.follows_punctuation, address.ends_unseen) {
    (true, _, _) => "boxed"
    (false, false, false) => "joined-after"
    (false, true, false) => "joined-after joined-before"
    (false, false, true) => "joined-after gap-after"
    (false, true, true) => "joined-after joined-before gap-after"
  }
}

// A direction mark keeps parts in order as well as an element does, but is copied with the text.
view Parts(address: Str, is_crowded: Bool) {
  parts = links.parts(address)

  if parts.size == 1 or is_crowded {
    {parts.join("\u{200e}")}
  } else {
    for position, part in parts key position { <bdi dir="ltr">{part}</bdi> }
  }
}
