// A quote, above a reply's words or in the reply form.
import icons { Icon }
import ../../src/shown { ShownQuote }
import ./post_card { post_address }
import ./post_text { PostText }

// The words have no links, since an address in them may have been cut short.
pub view QuoteBlock(quote: ShownQuote) {
  <figure class="quote">
    match quote {
      :hidden => <p class="muted">"The post that this quotes has been taken down."</p>
      :of(post) => {
        <figcaption>
          <a href={post_address(post.topic_id, post.id)}>
            <Icon name={icons.quote}/>"{post.author} wrote"
          </a>
          if post.is_edited { <small class="muted">"edited since"</small> }
          if not post.is_up { <small class="badge danger">"taken down since"</small> }
        </figcaption>
        <blockquote><PostText text={post.text}/></blockquote>
      }
    }
  </figure>
}
