// What can be done about a removal. Each button passes the removal that was shown, so it's refused
// if the post has since come back and been removed again.
import calls
import icons { Icon }
import locale
import widgets/dialog
import widgets/toasts
import ../../src/appealing
import ../../src/overturning
import ../../src/shown { ShownRemoval }
import ./reason_dialog { ReasonDialog }

// Where the appeal stands, if there is one.
pub view AppealNote(removal: ShownRemoval) {
  var drawn_at = Clock.now()

  <div class="appeal">
    deadline = locale.date_time(removal.deadline)
    if removal.appeal is some(appeal) {
      if appeal.rejection is some(reason) {
        <p><strong>"The appeal was rejected: "</strong>{reason}</p>
      } else {
        <p><strong>"An appeal is open."</strong></p>
      }
      if appeal.plea is some(plea) {
        <p class="quoted">"{plea.appellant} appealed: {plea.reason}"</p>
      }
    }
    <p class="muted">
      if @drawn_at < removal.deadline {
        "The deadline for appealing is {deadline}."
      } else {
        "The deadline for appealing was {deadline}."
      }
    </p>
  </div>
}

pub view RemovalButtons(removal: ShownRemoval, author: Text) {
  live decision = calls.deciding_on(removal.which)
  var drawn_at = Clock.now()
  var is_appealing = false
  var is_rejecting = false

  if removal.may_appeal_until_deadline and @drawn_at < removal.deadline {
    <button class="small" on.click={@is_appealing = true}>
      <Icon name={icons.scale}/>"Appeal"
    </button>
  }
  if @is_appealing {
    <ReasonDialog
      title="Appeal the removal of {author}'s post?"
      accept="Send appeal"
      on.send={await Server.appealing.appeal(@decision.seen, value)}
      on.close={@is_appealing = false}
    >
      <p>
        "A removal can only be appealed once, by the post's author or their sponsor. Only you and the moderators can read your reason."
      </p>
    </ReasonDialog>
  }
  if removal.may_overturn {
    <button
      class="small"
      on.click={
        detail = "It will be up again, in its old place. Any vouch that only this removal holds will be free."
        if await dialog.confirm(
          "Overturn the removal of {author}'s post?",
          detail: detail,
          accept: "Overturn removal",
        ) {
          await Server.overturning.overturn(@decision.seen)
          toasts.show("The post is up again.", kind: :success)
        }
      }
    >
      <Icon name={icons.rotate_ccw}/>"Overturn"
    </button>
  }
  if removal.may_reject {
    <button class="small ghost" on.click={@is_rejecting = true}>
      <Icon name={icons.x}/>"Reject"
    </button>
  }
  if @is_rejecting {
    <ReasonDialog
      title="Reject the appeal for {author}'s post?"
      accept="Reject appeal"
      on.send={await Server.appealing.reject(@decision.seen, value)}
      on.close={@is_rejecting = false}
    >
      <p>
        "The post stays removed. Its author, the appellant and any sponsor whose vouch it holds will be told why."
      </p>
    </ReasonDialog>
  }
}
