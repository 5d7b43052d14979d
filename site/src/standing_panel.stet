// Tells the reader where they stand, beside the list of topics.
import widgets/relative_time { RelativeTime }
import ../../src/reading

pub view StandingPanel() {
  <aside class="stack"><WaitingPosts/></aside>
}

view WaitingPosts() {
  live waiting = Server.reading.my_waiting_posts()

  if @waiting is some(posts) and not posts.is_empty() {
    <div class="card stack my-waiting">
      <h2>"Waiting for a moderator"</h2>
      <ul class="list">
        for post in posts {
          <li>
            <div>
              <a href="/topics/{post.topic_id}?at={post.id}#post-{post.id}">
                if post.id != post.topic_id { "Reply to " }
                {post.topic_title}
              </a>
              <small><RelativeTime at={post.at} is_past={true}/></small>
            </div>
          </li>
        }
      </ul>
    </div>
  }
}
