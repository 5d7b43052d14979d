// What an author can do to their own post.
import calls
import editing { Draft }
import icons { Icon }
import widgets/dialog
import ../../src/revising
import ../../src/shown { ShownPost }
import ./layout { Field }

pub view PostEditor(post: ShownPost, on.close) {
  var draft = Draft.of(post.version.words)

  <form
    edits={edit @draft}
    key={post.id}
    on.submit={
      await Server.revising.reword(post.id, form)
      on.close()
    }
  >
    if post.id == post.topic_id { <Field label="Title" value={edit @draft.title} required/> }
    <div>
      <label>"Your post" <textarea value={edit @draft.body} required autofocus></textarea></label>
    </div>
    <div class="row">
      <button class="primary">"Save"</button>
      <button type="button" on.click={on.close()}>"Cancel"</button>
      if post.status is :published and not post.author.is_regular {
        <small class="muted">"An edit starts this post's week again."</small>
      }
    </div>
  </form>
}

pub view WithdrawButton(post: ShownPost) {
  live decision = calls.deciding_on(post.version)

  <button
    class="small ghost"
    on.click={
      detail = "Only you will be able to read it, though the moderators keep any words that were reported. This can't be undone."
      if await dialog.confirm(
        "Withdraw this post?",
        detail: detail,
        accept: "Withdraw post",
        is_destructive: true,
      ) {
        await Server.revising.withdraw(@decision.seen)
      }
    }
  >
    <Icon name={icons.undo_2}/>"Withdraw"
  </button>
}
