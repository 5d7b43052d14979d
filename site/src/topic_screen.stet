// One topic: its posts, and a form to reply.
import ../../share/links
import ../../src/home
import ../../src/reading
import ../../src/shown { ShownPost }
import ./layout { Shell }
import ./post_card { PostCard, post_address }
import ./post_forms { ReplyForm }
import ./post_text { PostText }

// `held` is the address's name for the replies that are kept on this page, as in `reading.thread`.
view TopicScreen(
  id: Text,
  edit at: Text = "",
  edit held: List<Text> = [],
) at "/topics/{id}" in Shell {
  live thread = await Server.reading.thread(id, @at, @held)
  live me = await Server.home.me()

  // The post as it was when Quote was pressed, so that the server can tell if it's edited after.
  var quoted: ShownPost? = none

  // Keeps the address naming what's on the screen, so that no later change takes that away.
  task keep_place {
    restart on @thread, @held

    for post in @thread.posts {
      if post.status is :waiting and post.id != id and not @held.has(post.id) {
        @held.push(post.id)
      }
    }

    if @thread.nearest is some(nearest) {
      @at = nearest
      await next_draw()
      Window.scroll_into_view("post-{nearest}")
    }
  }

  <title>{links.as_label(@thread.title)}</title>
  <div class="reading-column stack">
    <hgroup>
      <p>
        <a href="/">"Forum"</a>" / "<a href="/?board={@thread.board.name}">{@thread.board.label}</a>
      </p>
      <h1><PostText text={@thread.title}/></h1>
    </hgroup>
    if @thread.earlier is some(earlier) {
      <a href={post_address(id, earlier)}>"Earlier posts"</a>
    }
    for post in @thread.posts {
      <PostCard
        post={post}
        may_quote={@thread.takes_replies and post.status is :published}
        on.quote={
          @quoted = post
          Window.focus("reply")
        }
      ></PostCard>
    }
    if @thread.later is some(later) {
      <a href={post_address(id, later)}>"Later posts"</a>
    }
    if @thread.takes_replies {
      <ReplyForm topic_id={id} me={@me} quoted={edit @quoted}/>
    } else {
      <p class="muted">"This topic isn't open for replies."</p>
    }
  </div>
}
