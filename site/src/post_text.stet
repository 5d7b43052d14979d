// Draws a post's words. People judge a post by what's shown, so each address in it has to read as
// where it leads, even on a screen where it can't be followed. share/links.stet finds the
// addresses, and this file alone decides how each is drawn:
//
// - In an ordinary post it wraps like other text. It's *joined* to any punctuation that touches it,
//   so that no line ends between them. If an invisible character ends it, it has a *gap* after it,
//   or the next words would look like more of it.
// - In a post with a right-to-left script, or a character that sets a direction, it's *boxed*. That
//   puts it out of reach of the text around it, with a gap on each side.
// - Each of its right-to-left parts is drawn on its own, so that no two swap places. That takes an
//   element for each, unless the post is *crowded* with them.
import ../../share/links { Piece }

// A post has room for 5,000 cuts between parts, and a page with an element for each takes half a
// minute to draw.
const max_cuts = 100

// A post's whole body, in which each address is a link.
pub view PostBody(text: Str) {
  <Pieces pieces={links.split(text)} post_words={text} can_follow={true}/>
}

// Any other of a post's words, such as a title, a quote or an excerpt. They may end in a "…".
pub view PostText(text: Str) {
  <Pieces pieces={links.split_with_ellipsis(text)} post_words={text}/>
}

// A sentence of the forum's that gives a topic's title. A name beside it is no part of the post.
pub view SentenceWithTitle(text: Str, title: Str) {
  <Pieces pieces={links.split_with_ellipsis(text)} post_words={title}/>
}

view Pieces(pieces: List<Piece>, post_words: Str, can_follow: Bool = false) {
  is_crowded = pieces.filter(it => it.is_link).sum(it => links.parts(it.text).size - 1) > max_cuts
  is_boxed = pieces.any(it => it.is_link) and not links.is_ordinary(post_words)

  for position, piece in pieces key position {
    class = class_for(is_boxed, piece.follows_punctuation, piece.ends_unseen)
    if not piece.is_link {
      {piece.text}
    } else if can_follow and safe_href(piece.text) is some(address) {
      <a
        class={class}
        dir="ltr"
        href={address}
        target="_blank"
        rel="nofollow noopener noreferrer ugc"
      >
        <Parts address={piece.text} is_crowded={is_crowded}/>
      </a>
    } else {
      <span class={class} dir="ltr"><Parts address={piece.text} is_crowded={is_crowded}/></span>
    }
  }
}

table class_for(is_boxed: Bool, follows_punctuation: Bool, ends_unseen: Bool) -> Literal {
  true  | _     | _     => "boxed"
  false | false | false => "joined-after"
  false | true  | false => "joined-after joined-before"
  false | false | true  => "joined-after gap-after"
  false | true  | true  => "joined-after joined-before gap-after"
}

// A direction mark keeps parts in order as well as an element does, but is copied with the text.
view Parts(address: Str, is_crowded: Bool) {
  parts = links.parts(address)

  if parts.size == 1 or is_crowded {
    {parts.join("\u{200e}")}
  } else {
    for position, part in parts key position { <bdi dir="ltr">{part}</bdi> }
  }
}
