// The moderators' screen. For anyone else its queries are refused, and they get the error page.
import calls
import widgets/tabs
import ../../src/moderating
import ../../src/reporting { ReportedPost }
import ../../src/shown { ShownPost }
import ./layout { Count, Shell }
import ./post_card { PostCard, WithdrawnCard }
import ./post_text { PostText }
import ./quote_block { QuoteBlock }

table Tray | label: Str {
  waiting  | "Waiting"
  reported | "Reported"
  appealed | "Appeals"
  vouched  | "Skipped the queue"
}

view QueueScreen(edit tray: Tray = :waiting) at "/queue" in Shell {
  live queue = await Server.moderating.queue()
  live reported = await Server.reporting.open()

  <title>"Queue"</title>
  <div class="reading-column stack">
    <h1>"Queue"</h1>
    <tabs.Tabs
      id="trays"
      aria-label="Trays"
      items={Tray.all}
      selected={@tray}
      on.select={@tray = value}
    >
      view label(choice) {
        {choice.label}
        if choice is :waiting { <Count count={@queue.waiting_count}/> }
        if choice is :reported { <Count count={@queue.reported_count}/> }
        if choice is :appealed { <Count count={@queue.appealed_count}/> }
      }
    </tabs.Tabs>
    <tabs.Panel id="trays" class="stack">
      match @tray {
        :waiting => <Posts posts={@queue.waiting} if_empty="Nothing is waiting."/>
        :appealed => <Posts posts={@queue.appealed} if_empty="No appeal is open."/>
        :vouched => <Posts posts={@queue.vouched} if_empty="No sponsored newcomer has posted."/>
        :reported => {
          if @reported.is_empty() { <p class="empty">"Nothing has been reported."</p> }
          for entry in @reported key entry.complaint.post_id {
            if entry.post is some(post) {
              <PostCard post={post} with_topic={true}><Reports entry={entry}/></PostCard>
            } else {
              <WithdrawnCard author={entry.author}>
                if entry.quote is some(quote) { <QuoteBlock quote={quote}/> }
                <Reports entry={entry}/>
              </WithdrawnCard>
            }
          }
        }
      }
    </tabs.Panel>
  </div>
}

view Posts(posts: List<ShownPost>, if_empty: Str) {
  if posts.is_empty() { <p class="empty">{if_empty}</p> }
  for post in posts { <PostCard post={post} with_topic={true}></PostCard> }
}

view Reports(entry: ReportedPost) {
  live decision = calls.deciding_on(entry.complaint)

  <div class="reports">
    for report in entry.reports {
      <p><strong>"{report.reporter}: "</strong>{report.reason}</p>
      if report.is_overtaken {
        <p class="alert warning">"The post was edited while they were writing this report."</p>
      }
      if report.earlier_text is some(text) {
        <blockquote class="quoted">
          if report.is_overtaken {
            "It had been changed to: "
          } else {
            "When they reported it, it said: "
          }
          <PostText text={text}/>
        </blockquote>
      }
    }
    <button class="small" on.click={await Server.reporting.dismiss(@decision.seen)}>
      if entry.post is none { "Close the reports" } else { "Let it stand" }
    </button>
  </div>
}
