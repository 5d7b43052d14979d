// The moderators' screen. For anyone else its query is refused, and they get the error page.
import ../../src/moderating
import ./layout { Shell }
import ./post_card { PostCard }

view QueueScreen() at "/queue" in Shell {
  live waiting = await Server.moderating.queue()

  <title>"Queue"</title>
  <div class="reading-column stack">
    <h1>"Queue"</h1>
    if @waiting.is_empty() { <p class="empty">"Nothing is waiting."</p> }
    for post in @waiting { <PostCard post={post} with_topic={true}></PostCard> }
  </div>
}
