// A post's words, or some of them. People judge a post by what's shown, so each address in it has
// to read as where it leads, even on a screen where it can't be followed.
import ../../share/links

pub view PostText(text: Str, has_links: Bool = false) {
  for position, piece in links.split(text) key position {
    if not piece.is_link {
      {piece.text}
    } else if has_links and safe_href(piece.text) is some(address) {
      <a
        class="address"
        dir="ltr"
        href={address}
        target="_blank"
        rel="nofollow noopener noreferrer ugc"
      >
        <Parts address={piece.text}/>
      </a>
    } else {
      <span class="address" dir="ltr"><Parts address={piece.text}/></span>
    }
  }
}

view Parts(address: Str) {
  for position, part in links.parts(address) key position { <bdi dir="ltr">{part}</bdi> }
}
