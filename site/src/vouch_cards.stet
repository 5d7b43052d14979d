// A regular's two vouches, each drawn as a card that's free, lent or frozen.
import icons { Icon }
import locale
import widgets/dialog
import ../../src/sponsors { OwnVouch, OwnVouches, Wallet }
import ../../src/vouching
import ./post_card { post_address }
import ./progress_meter { ProgressMeter }

pub view WalletLine(wallet: Wallet) {
  <p class="wallet muted">"{wallet.free} free · {wallet.lent} lent · {wallet.frozen} frozen"</p>
}

pub view WalletTokens(wallet: Wallet) {
  <span class="tokens" aria-hidden="true">
    for _ in 0..wallet.free {
      <span class="token free"><Icon name={icons.ticket}/></span>
    }
    for _ in 0..wallet.lent {
      <span class="token lent"><Icon name={icons.heart_handshake}/></span>
    }
    for _ in 0..wallet.frozen {
      <span class="token frozen"><Icon name={icons.snowflake}/></span>
    }
  </span>
}

pub view VouchCards(own: OwnVouches) {
  <div class="vouches">
    for vouch in own.current { <VouchInUse vouch={vouch}/> }
    for _ in 0..own.wallet.free {
      <div class="vouch free">
        <p class="state"><Icon name={icons.ticket}/>"Free"</p>
        <h3>"Ready to lend"</h3>
        <p class="muted">"Let a newcomer skip the queue."</p>
      </div>
    }
  </div>
}

view VouchInUse(vouch: OwnVouch) {
  if vouch.outcome is :lent(progress) {
    <div class="vouch lent">
      <p class="state">
        <Icon name={icons.heart_handshake}/>"Lent on {locale.moment_date(vouch.lent_at)}"
      </p>
      <h3><a href="/members/{vouch.newcomer.id}">{vouch.newcomer.name}</a></h3>
      <ProgressMeter progress={progress}/>
      if vouch.may_take_back { <TakeBack id={vouch.id} name={vouch.newcomer.name}/> }
    </div>
  }
  if vouch.outcome is :frozen(until, holds) {
    <div class="vouch frozen">
      <p class="state"><Icon name={icons.snowflake}/>"Frozen"</p>
      <h3>"Thaws on {locale.moment_date(until)}"</h3>
      for hold in holds {
        <div class="hold">
          <p class="why">"A moderator removed a post by {vouch.newcomer.name}: “{hold.reason}”"</p>
          <a href={post_address(hold.topic_id, hold.post_id)}>
            if hold.may_appeal { "Read the post, or appeal" } else { "Read the post" }
          </a>
        </div>
      }
    </div>
  }
}

view TakeBack(id: Text, name: Text) {
  <div class="row">
    <span>"They've been silent for a month."</span>
    <button
      class="small"
      on.click={
        detail = "If {name} comes back, their posts will wait for a moderator."
        if await dialog.confirm("Take your vouch back?", detail: detail, accept: "Take it back") {
          await Server.vouching.take_back(id)
        }
      }
    >
      "Take back my vouch"
    </button>
  </div>
}
