// Shows a regular what they'd be taking on, and lends the vouch.
import calls
import widgets/dialog
import widgets/toasts
import ../../share/terms { days_in_month }
import ../../src/vouching { Offer }
import ./post_text { PostText }
import ./quote_block { QuoteBlock }

pub view VouchDialog(id: Text, name: Text, on.close) {
  live offer = Server.vouching.offer(id)

  <dialog.Dialog aria-label="Vouch for {name}?" on.close={on.close()}>
    <div class="stack">
      <h2>"Vouch for {name}?"</h2>
      <ul class="terms">
        <li>"Their posts will skip the queue."</li>
        <li>"Your vouch comes back once five of their posts have stood for a week."</li>
        <li>"If they've had a post removed, only those published since then count."</li>
        <li>
          "If a moderator removes any of their posts first, it's frozen for {days_in_month} days."
        </li>
        <li>"You can't take it back, unless they're silent for {days_in_month} days."</li>
      </ul>
      <a href="/members/{id}" on.click={on.close()}>"Read all of their posts"</a>
      if @offer is some(offer) {
        <Decision offer={offer} name={name} on.close={on.close()}/>
      }
    </div>
  </dialog.Dialog>
}

view Decision(offer: Offer, name: Text, on.close) {
  live decision = calls.deciding_on(offer.stake)

  if not offer.stake.waiting.is_empty() {
    <p>
      <strong>
        "This publishes {offer.stake.waiting.size.with_noun("waiting post", "waiting posts")}:"
      </strong>
    </p>
  }
  for post in offer.stake.waiting {
    <blockquote class="quoted">
      if post.words.title is some(title) { <strong><PostText text={title}/></strong> }
      if offer.quotes.get(post.id) is some(quote) { <QuoteBlock quote={quote}/> }
      <p><PostText text={post.words.body}/></p>
    </blockquote>
  }
  if offer.refusal is some(refusal) { <p class="alert warning" role="status">{refusal}</p> }
  <div class="row">
    <button class="end" on.click={on.close()}>"Not now"</button>
    <button
      class="primary"
      disabled={offer.refusal is not none}
      on.click={
        await Server.vouching.lend(@decision.seen)
        toasts.show("You're now {name}'s sponsor.", kind: :success)
        await on.close()
      }
    >
      "Lend my vouch"
    </button>
  </div>
}
