// Lets any member point the moderators to a post.
import icons { Icon }
import widgets/toasts
import ../../src/reporting
import ../../src/shown { ShownPost }
import ./reason_dialog { ReasonDialog }

const overtaken_message = "Thank you. The post was edited while you were writing. The moderators have your report, and are told of the edit."

pub view ReportButton(post: ShownPost) {
  // While the dialog is open, how many edits the post had had when Report was pressed.
  var edits_seen: Int? = none

  <button class="small ghost" disabled={post.is_reported_by_me} on.click={@edits_seen = post.edits}>
    <Icon name={icons.flag}/>
    if post.is_reported_by_me { "Reported" } else { "Report" }
  </button>
  if post.is_reported_by_me {
    <button class="small ghost" on.click={@edits_seen = post.edits}>"Report again"</button>
  }
  if @edits_seen is some(edits) {
    <ReasonDialog
      title="Report {post.author.name}'s post?"
      accept="Send report"
      on.send={
        is_overtaken = await Server.reporting.report(post.id, edits, value)
        if is_overtaken {
          toasts.show(overtaken_message, kind: :warning, duration: 0s)
        } else {
          toasts.show("Thank you. A moderator will take a look.", kind: :success)
        }
      }
      on.close={@edits_seen = none}
    >
      <p>"Only moderators see who reported it."</p>
      if post.is_reported_by_me { <p>"This replaces your earlier report."</p> }
    </ReasonDialog>
  }
}
