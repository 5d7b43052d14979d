// The forms that write posts.
import router
import ../../share/boards { Board }
import ../../share/quotes
import ../../src/home { Me }
import ../../src/posting { Quoting }
import ../../src/shown { QuotedPost, ShownPost, ShownQuote }
import ./layout { Field, Shell }
import ./post_card { post_address }
import ./quote_block { QuoteBlock }

view NewTopicScreen() at "/new" in Shell {
  live me = await Server.home.me()

  <title>"Start a topic"</title>
  <div class="reading-column stack">
    <h1>"Start a topic"</h1>
    <form
      class="card"
      on.submit={
        id = await Server.posting.start_topic(form)
        form.reset()
        router.push("/topics/{id}")
      }
    >
      <Field label="Title" name="title" required autocomplete="off" autofocus/>
      <label>
        "Board"
        <select name="board" value="general">
          for choice in Board.all { <option value={choice.name}>{choice.label}</option> }
        </select>
      </label>
      <div><label>"Your post" <textarea class="tall" name="body" required></textarea></label></div>
      <SendButton me={@me} label="Post topic"/>
    </form>
  </div>
}

pub view ReplyForm(topic_id: Text, me: Me, edit quoted: ShownPost?) {
  <form
    key={topic_id}
    on.submit={
      quoting = @quoted.map(post => Quoting { post_id: post.id, edits: post.edits })
      // allow(unchecked-edit): the form only adds a reply, and shows the quote without sending its words.
      id = await Server.posting.reply(topic_id, quoting, form)
      form.reset()
      @quoted = none
      router.replace(post_address(topic_id, id))
    }
  >
    if @quoted is some(post) {
      <QuoteBlock quote={preview(post)}/>
      <div class="row">
        <button
          type="button"
          class="small"
          on.click={
            @quoted = none
            Window.focus("reply")
          }
        >
          "Drop the quote"
        </button>
      </div>
    }
    <div><label>"Your reply" <textarea id="reply" name="body" required></textarea></label></div>
    <SendButton me={me} label="Post reply"/>
  </form>
}

fn preview(post: ShownPost) -> ShownQuote {
  :of(QuotedPost {
    id: post.id,
    topic_id: post.topic_id,
    author: post.author.name,
    text: quotes.passage(post.version.words.body).as_text(),
    is_edited: false,
    is_up: true,
  })
}

// Says what will happen to the post before it's sent.
view SendButton(me: Me, label: Str) {
  <div class="row">
    <button class="primary">{label}</button>
    if me.sponsor is some(sponsor) {
      <small class="muted">"This appears at once, on {sponsor}'s word."</small>
    } else if not me.is_regular {
      <small class="muted">"A moderator will read this before it appears."</small>
    }
  </div>
}
