// What a moderator can do to a post. Approving or declining passes the version that they saw, so
// it's refused if the post has changed since.
import calls
import icons { Icon }
import widgets/toasts
import ../../share/terms { days_in_month, days_to_appeal }
import ../../src/moderating
import ../../src/shown { ShownPost }
import ./reason_dialog { ReasonDialog }

pub view ModeratorButtons(post: ShownPost) {
  live decision = calls.deciding_on(post.version)
  var is_declining = false
  var is_removing = false

  if post.status is :waiting {
    <button
      class="small"
      on.click={
        await Server.moderating.approve(@decision.seen)
        toasts.show("Approved.", kind: :success)
      }
    >
      <Icon name={icons.check}/>"Approve"
    </button>
    <button class="small ghost" on.click={@is_declining = true}>
      <Icon name={icons.x}/>"Decline"
    </button>
  }
  if post.status is :published {
    <button class="small ghost" on.click={@is_removing = true}>
      <Icon name={icons.ban}/>"Remove"
    </button>
  }
  if @is_declining {
    <ReasonDialog
      title="Decline {post.author.name}'s post?"
      accept="Decline post"
      on.send={await Server.moderating.decline(@decision.seen, value)}
      on.close={@is_declining = false}
    >
      <p>"It won't be published. They'll be told why."</p>
    </ReasonDialog>
  }
  if @is_removing {
    <ReasonDialog
      title="Remove {post.author.name}'s post?"
      accept="Remove post"
      on.send={await Server.moderating.remove(post.id, value)}
      on.close={@is_removing = false}
    >
      <p>"They'll be told why, and can appeal for {days_to_appeal} days."</p>
      if not post.author.is_regular { <p>"Their count of five posts will restart."</p> }
      if post.author.sponsor is some(sponsor) {
        <p class="alert warning">
          "{sponsor}'s vouch will be frozen for {days_in_month} days, and {post.author.name} will return to the queue."
        </p>
      }
      <p>"A sponsor whose frozen vouch this holds can read the post and your reason."</p>
    </ReasonDialog>
  }
}
