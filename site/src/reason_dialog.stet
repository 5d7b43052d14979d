// Asks for the reason for declining, removing or reporting a post, or for an appeal or its
// rejection.
import widgets/dialog
import ../../src/rows/post { Reason }

pub view ReasonDialog(title: Str, accept: Str, children: view(), on.send: Reason, on.close) {
  action send(reason: Reason) {
    skip if running

    await on.send(reason)
    await on.close()
  }

  <dialog.AlertDialog aria-label={title} on.close={on.close()}>
    <form on.submit={send(form)}>
      <h2>{title}</h2>
      children()
      <div><label>"Reason" <textarea name="reason" required autofocus></textarea></label></div>
      <footer>
        <button type="button" on.click={on.close()}>"Cancel"</button>
        <button class="danger">{accept}</button>
      </footer>
    </form>
  </dialog.AlertDialog>
}
