// Lets any member point the moderators to a post.
import icons { Icon }
import widgets/toasts
import ../../src/reporting
import ../../src/shown { ShownPost }
import ./reason_dialog { ReasonDialog }

pub view ReportButton(post: ShownPost) {
  var is_asking = false

  <button class="small ghost" disabled={post.is_reported_by_me} on.click={@is_asking = true}>
    <Icon name={icons.flag}/>
    if post.is_reported_by_me { "Reported" } else { "Report" }
  </button>
  if post.is_reported_by_me {
    <button class="small ghost" on.click={@is_asking = true}>"Report again"</button>
  }
  if @is_asking {
    <ReasonDialog
      title="Report {post.author.name}'s post?"
      accept="Send report"
      on.send={
        await Server.reporting.report(post.id, value)
        toasts.show("Thank you. A moderator will take a look.", kind: :success)
      }
      on.close={@is_asking = false}
    >
      <p>"Only moderators see who reported it."</p>
      if post.is_reported_by_me { <p>"This replaces your earlier report."</p> }
    </ReasonDialog>
  }
}
