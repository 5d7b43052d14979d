// The first screen: the topics, and beside them where the reader stands.
import avatar { Avatar }
import icons { Icon }
import widgets/relative_time { RelativeTime }
import ../../share/boards { Board }
import ../../src/reading { ListedTopic }
import ./layout { Shell }
import ./post_text { PostText }
import ./standing_panel { StandingPanel }

view ForumScreen(
  edit board: Board? = none,
  edit search: Text = "",
  edit after: Text = "",
) at "/" in Shell {
  live list = await Server.reading.topics(@board, @search, @after)

  <header>
    <h1>"Forum"</h1>
    <a class="button primary" href="/new"><Icon name={icons.pen_line}/>"Start a topic"</a>
  </header>
  <div class="with-aside">
    <div class="stack">
      <div class="filters">
        <div class="segmented" role="group" aria-label="Board">
          <button
            aria-pressed={@board is none}
            on.click={
              @board = none
              @after = ""
            }
          >
            "All"
          </button>
          for choice in Board.all {
            <button
              aria-pressed={@board == choice}
              on.click={
                @board = choice
                @after = ""
              }
            >
              {choice.label}
            </button>
          }
        </div>
        <input
          type="search"
          aria-label="Search"
          placeholder="Search posts"
          value={edit @search}
          on.input={@after = ""}
        />
      </div>
      if @list.topics.is_empty() {
        <p class="empty">
          if @search.is_blank() {
            "There are no topics here yet. Start the first one."
          } else {
            "No post has those words."
          }
        </p>
      }
      <ul class="topics">
        for topic in @list.topics { <TopicRow topic={topic}/> }
      </ul>
      <nav class="row" aria-label="Pages">
        if not @after.is_empty() {
          <a href={address_of(@board, @search, "")}>"Latest topics"</a>
        }
        if @list.next is some(next) {
          <a class="end" href={address_of(@board, @search, next)}>"Older topics"</a>
        }
      </nav>
    </div>
    <StandingPanel/>
  </div>
}

fn address_of(board: Board?, search: Str, after: Str) -> Href {
  chosen = board else return "/?search={search}&after={after}"
  "/?board={chosen.name}&search={search}&after={after}"
}

view TopicRow(topic: ListedTopic) {
  <li>
    <Avatar name={topic.author.name}/>
    <div>
      <h2><a href="/topics/{topic.id}"><PostText text={topic.title}/></a></h2>
      <p class="excerpt"><PostText text={topic.excerpt}/></p>
      <p class="details">
        <span class="badge hue-{topic.board.hue}">{topic.board.label}</span>
        <span>
          "{topic.author.name} · {topic.replies.with_noun("reply", "replies")} · "
          <RelativeTime at={topic.active_at} is_past={true}/>
        </span>
      </p>
    </div>
  </li>
}
