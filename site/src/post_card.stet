// A post, wherever it's shown.
import avatar { Avatar }
import icons { Icon }
import widgets/relative_time { RelativeTime }
import ../../src/shown { Byline, ShownPost }
import ./author_tools { PostEditor, WithdrawButton }
import ./moderator_buttons { ModeratorButtons }
import ./post_text { PostText }
import ./quote_block { QuoteBlock }
import ./removal_tools { AppealNote, RemovalButtons }
import ./report_button { ReportButton }

pub fn post_address(topic_id: Str, post_id: Str) -> Href {
  "/topics/{topic_id}?at={post_id}#post-{post_id}"
}

// Away from its topic, a post needs `with_topic` to say where it's from. `children` follow its
// text.
pub view PostCard(
  post: ShownPost,
  with_topic: Bool = false,
  may_quote: Bool = false,
  on.quote,
  children: view(),
) {
  var is_editing = false

  <article id="post-{post.id}" class="post card {post.status.name}" tabindex="-1">
    <header>
      <Author author={post.author}/>
      <small class="muted"><RelativeTime at={post.at} is_past={true}/></small>
      if post.is_edited { <small class="muted">"(edited)"</small> }
      <StatusBadge post={post}/>
    </header>
    if with_topic { <TopicLine post={post}/> }
    if post.quote is some(quote) { <QuoteBlock quote={quote}/> }
    if @is_editing {
      <PostEditor post={post} on.close={@is_editing = false}/>
    } else {
      <p class="body"><PostText text={post.version.words.body} kind={:whole_body}/></p>
    }
    if post.verdict is some(verdict) {
      <p class="alert danger">"{verdict.moderator}: {verdict.reason}"</p>
    }
    if post.removal is some(removal) { <AppealNote removal={removal}/> }
    children()
    <footer>
      if may_quote {
        <button class="small ghost" on.click={on.quote()}><Icon name={icons.quote}/>"Quote"</button>
      }
      if post.may_reword and not @is_editing {
        <button class="small ghost" on.click={@is_editing = true}>
          <Icon name={icons.pencil}/>"Edit"
        </button>
      }
      if post.may_withdraw and not @is_editing { <WithdrawButton post={post}/> }
      if post.removal is some(removal) {
        <RemovalButtons key={removal.which.number} removal={removal} author={post.author.name}/>
      }
      if post.may_moderate {
        <ModeratorButtons post={post}/>
      } else if post.may_report {
        <ReportButton post={post}/>
      }
    </footer>
  </article>
}

// Stands in for a post that its author has withdrawn, which the reader can't see.
pub view WithdrawnCard(author: Byline, children: view()) {
  <article class="post card withdrawn">
    <header><Author author={author}/><span class="badge end">"Withdrawn"</span></header>
    children()
  </article>
}

view Author(author: Byline) {
  <Avatar name={author.name}/>
  <a class="author" href="/members/{author.id}">{author.name}</a>
  <NewcomerBadge person={author}/>
}

view NewcomerBadge(person: Byline) {
  if person.sponsor is some(sponsor) {
    <span class="badge success standing">"Vouched for by {sponsor}"</span>
  } else if not person.is_regular {
    <span class="badge standing">"Newcomer"</span>
  }
}

view StatusBadge(post: ShownPost) {
  match post.status {
    :published => {}
    :waiting => <span class="badge warning end">"Waiting for a moderator"</span>
    :declined => <span class="badge danger end">"Declined"</span>
    :removed => <span class="badge danger end">"Removed"</span>
    :withdrawn => <span class="badge end">"Withdrawn"</span>
  }
}

view TopicLine(post: ShownPost) {
  <h3>
    if post.id != post.topic_id { <span class="muted">"Reply to "</span> }
    if post.is_in_topic {
      <a href={post_address(post.topic_id, post.id)}><PostText text={post.topic_title}/></a>
    } else {
      <PostText text={post.topic_title}/>
    }
  </h3>
}
