// A post's words, or some of them, such as its title. People judge a post by what's shown, so each
// address in it has to read as where it leads, even on a screen where it can't be followed.
import ../../share/links

// A post has room for 5,000 cuts, and a page with an element for each takes half a minute to draw.
const max_cuts = 100

// If the text also has someone else's words, such as a name, `own_words` are the post's.
pub view PostText(text: Str, has_links: Bool = false, own_words: Text? = none) {
  pieces = if has_links { links.split(text) } else { links.split_with_ellipsis(text) }
  is_crowded = pieces.filter(it => it.is_link).sum(it => links.parts(it.text).size - 1) > max_cuts
  is_boxed = pieces.any(it => it.is_link) and not links.is_ordinary(own_words else text)

  for position, piece in pieces key position {
    if not piece.is_link {
      {piece.text}
    } else if has_links and safe_href(piece.text) is some(address) {
      <a
        class="address"
        class.boxed={is_boxed}
        class.apart={piece.ends_unseen}
        class.after-mark={piece.follows_mark}
        dir="ltr"
        href={address}
        target="_blank"
        rel="nofollow noopener noreferrer ugc"
      >
        <Parts address={piece.text} is_crowded={is_crowded}/>
      </a>
    } else {
      <span
        class="address"
        class.boxed={is_boxed}
        class.apart={piece.ends_unseen}
        class.after-mark={piece.follows_mark}
        dir="ltr"
      >
        <Parts address={piece.text} is_crowded={is_crowded}/>
      </span>
    }
  }
}

// A direction mark keeps parts in order as well as an element does, but is copied with the text.
view Parts(address: Str, is_crowded: Bool) {
  parts = links.parts(address)

  if parts.size == 1 or is_crowded {
    {parts.join("\u{200e}")}
  } else {
    for position, part in parts key position { <bdi dir="ltr">{part}</bdi> }
  }
}
