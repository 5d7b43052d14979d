// Tells the reader where they stand, beside the list of topics.
import locale
import widgets/relative_time { RelativeTime }
import ../../share/terms { days_in_month }
import ../../src/home
import ../../src/progress { Progress }
import ../../src/reading
import ../../src/sponsors { Wallet }
import ./post_card { post_address }
import ./post_text { PostText }
import ./progress_meter { ProgressMeter }
import ./vouch_cards { WalletLine, WalletTokens }

pub view StandingPanel() {
  live standing = Server.home.standing()

  <aside class="stack">
    match @standing {
      some(:newcomer(progress, sponsor, restarted_at)) => <NewcomerCard
        progress={progress}
        sponsor={sponsor}
        restarted_at={restarted_at}
      />
      some(:regular(wallet)) => <RegularCard wallet={wallet}/>
      none => {}
    }
    <WaitingPosts/>
  </aside>
}

view NewcomerCard(progress: Progress, sponsor: Text?, restarted_at: Moment?) {
  <div class="card stack">
    if sponsor is some(name) {
      <h2>"{name} has vouched for you"</h2>
      <p class="muted">
        "Your posts skip the queue. If a moderator removes one, {name}'s vouch is frozen for {days_in_month} days and you go back to waiting."
      </p>
    } else {
      <h2>"You have no sponsor"</h2>
      <p class="muted">
        "Your posts wait for a moderator, unless a regular vouches for you. Regulars can read them while they wait, so say hello."
      </p>
    }
    <ProgressMeter progress={progress}/>
    if restarted_at is some(at) {
      <p class="restart muted">
        "Your count restarted on {locale.moment_date(at)}, when a moderator removed one of your posts. Only those published since then count."
      </p>
    }
  </div>
}

view RegularCard(wallet: Wallet) {
  live unsponsored = Server.sponsors.candidate_count()

  <div class="card stack">
    <h2>"Your vouches"</h2>
    <div class="row"><WalletTokens wallet={wallet}/><WalletLine wallet={wallet}/></div>
    <a class="button" href="/vouches">
      if @unsponsored is some(count) and count > 0 {
        "{count.with_noun("newcomer needs", "newcomers need")} a sponsor"
      } else {
        "See your vouches"
      }
    </a>
  </div>
}

view WaitingPosts() {
  live waiting = Server.reading.my_waiting_posts()

  if @waiting is some(posts) and not posts.is_empty() {
    <div class="card stack my-waiting">
      <h2>"Waiting for a moderator"</h2>
      <ul class="list">
        for post in posts {
          <li>
            <div>
              <a href={post_address(post.topic_id, post.id)}>
                if post.id == post.topic_id {
                  <PostText text={post.topic_title}/>
                } else {
                  <PostText
                    text="Reply to “{post.topic_title}”"
                    kind={:sentence_with(post.topic_title)}
                  />
                }
              </a>
              <small><RelativeTime at={post.at} is_past={true}/></small>
            </div>
          </li>
        }
      </ul>
    </div>
  }
}
