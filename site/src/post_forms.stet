// The forms that write posts.
import router
import ../../share/boards { Board }
import ../../src/home { Me }
import ../../src/posting
import ./layout { Field, Shell }
import ./post_card { post_address }

view NewTopicScreen() at "/new" in Shell {
  live me = await Server.home.me()

  <title>"Start a topic"</title>
  <div class="reading-column stack">
    <h1>"Start a topic"</h1>
    <form
      class="card"
      on.submit={
        id = await Server.posting.start_topic(form)
        form.reset()
        router.push("/topics/{id}")
      }
    >
      <Field label="Title" name="title" required autocomplete="off" autofocus/>
      <label>
        "Board"
        <select name="board" value="general">
          for choice in Board.all { <option value={choice.name}>{choice.label}</option> }
        </select>
      </label>
      <div><label>"Your post" <textarea class="tall" name="body" required></textarea></label></div>
      <SendButton me={@me} label="Post topic"/>
    </form>
  </div>
}

pub view ReplyForm(topic_id: Text, me: Me) {
  <form
    key={topic_id}
    on.submit={
      id = await Server.posting.reply(topic_id, none, form)
      form.reset()
      router.replace(post_address(topic_id, id))
    }
  >
    <div><label>"Your reply" <textarea name="body" required></textarea></label></div>
    <SendButton me={me} label="Post reply"/>
  </form>
}

// Says what will happen to the post before it's sent.
view SendButton(me: Me, label: Str) {
  <div class="row">
    <button class="primary">{label}</button>
    if me.sponsor is some(sponsor) {
      <small class="muted">"This appears at once, on {sponsor}'s word."</small>
    } else if not me.is_regular {
      <small class="muted">"A moderator will read this before it appears."</small>
    }
  </div>
}
