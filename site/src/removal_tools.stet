// What can be done about a removal. Each button passes the removal that was shown, so it's refused
// if the post has since come back and been removed again.
import calls
import icons { Icon }
import widgets/dialog
import widgets/toasts
import ../../src/overturning
import ../../src/shown { ShownRemoval }

pub view RemovalButtons(removal: ShownRemoval, author: Text) {
  live decision = calls.deciding_on(removal.which)

  if removal.may_overturn {
    <button
      class="small"
      on.click={
        detail = "It will be up again, in its old place. Any vouch that only this removal holds will be free."
        if await dialog.confirm("Overturn the removal of {author}'s post?", detail: detail, accept: "Overturn removal") {
          await Server.overturning.overturn(@decision.seen)
          toasts.show("The post is up again.", kind: :success)
        }
      }
    >
      <Icon name={icons.rotate_ccw}/>"Overturn"
    </button>
  }
}
