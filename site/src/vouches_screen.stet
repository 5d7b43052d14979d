// A regular's vouches, the newcomers who need one, and how the earlier ones ended.
import avatar { Avatar }
import locale
import widgets/relative_time { RelativeTime }
import ../../src/sponsors { Candidate, OwnVouch }
import ./layout { Shell }
import ./post_text { PostText }
import ./vouch_cards { VouchCards, WalletLine }
import ./vouch_dialog { VouchDialog }

view VouchesScreen() at "/vouches" in Shell {
  live own = await Server.sponsors.mine()
  live candidates = await Server.sponsors.candidates()

  // The dialog is drawn here, so that it stays to say why if another regular gets there first.
  var chosen: Candidate? = none

  <title>"Your vouches"</title>
  <hgroup><h1>"Your vouches"</h1><WalletLine wallet={@own.wallet}/></hgroup>
  <VouchCards own={@own}/>
  <section class="stack">
    <h2>"Who needs a sponsor"</h2>
    if @candidates.total == 0 { <p class="empty">"Nobody needs a sponsor just now."</p> }
    <ul class="candidates">
      for candidate in @candidates.first {
        <CandidateCard
          candidate={candidate}
          can_vouch={@own.wallet.free > 0}
          on.choose={@chosen = candidate}
        />
      }
    </ul>
    if @candidates.total > @candidates.first.size {
      <a href="/members">
        "Find {@candidates.total - @candidates.first.size} more among the members"
      </a>
    }
  </section>
  if not @own.past.is_empty() {
    <section class="stack">
      <h2>"Earlier vouches"</h2>
      <ul class="list past">
        for vouch in @own.past { <PastVouch vouch={vouch}/> }
      </ul>
    </section>
  }
  if @chosen is some(chosen) {
    <VouchDialog id={chosen.id} name={chosen.name} on.close={@chosen = none}/>
  }
}

view CandidateCard(candidate: Candidate, can_vouch: Bool, on.choose) {
  <li class="card">
    <div class="who">
      <Avatar name={candidate.name}/>
      <div>
        <h3><a href="/members/{candidate.id}">{candidate.name}</a></h3>
        <small class="muted">
          "Joined "<RelativeTime at={candidate.joined_at} is_past={true}/>
        </small>
      </div>
    </div>
    if candidate.latest_words is some(words) {
      <blockquote class="quoted"><PostText text={words}/></blockquote>
    } else {
      <p class="muted">"There's no post to read yet."</p>
    }
    <p class="row tally">
      if candidate.waiting > 0 {
        <span class="badge warning">"{candidate.waiting} waiting"</span>
      }
      if candidate.published > 0 {
        <span class="badge success">"{candidate.published} published"</span>
      }
      if candidate.taken_down > 0 {
        <span class="badge danger">"{candidate.taken_down} declined or removed"</span>
      }
    </p>
    <button disabled={not can_vouch} aria-label="Vouch for {candidate.name}" on.click={on.choose()}>
      if can_vouch { "Vouch" } else { "You have no vouch free" }
    </button>
  </li>
}

view PastVouch(vouch: OwnVouch) {
  <li>
    <Avatar name={vouch.newcomer.name}/>
    <div>
      <a href="/members/{vouch.newcomer.id}">{vouch.newcomer.name}</a>
      <small>"Lent on {locale.moment_date(vouch.lent_at)}"</small>
    </div>
    match vouch.outcome {
      :returned(at) => <span class="status success">
        "Became a regular on {locale.moment_date(at)}"
      </span>
      :thawed(at) => <span class="status">"Was frozen until {locale.moment_date(at)}"</span>
      :taken_back(at) => <span class="status">"Taken back on {locale.moment_date(at)}"</span>
      :released(at) => <span class="status">
        "Invitation withdrawn on {locale.moment_date(at)}"
      </span>
      :cleared(at) => <span class="status">"Removal overturned on {locale.moment_date(at)}"</span>
      :lent(_) | :frozen(_, _) => {}
    }
  </li>
}
