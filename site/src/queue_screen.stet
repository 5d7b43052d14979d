// The moderators' screen. For anyone else its queries are refused, and they get the error page.
import calls
import widgets/tabs
import ../../src/moderating
import ../../src/reporting { Complaint, ShownReport }
import ../../src/shown { ShownPost }
import ./layout { Count, Shell }
import ./post_card { PostCard }

table Tray | label: Str {
  waiting  | "Waiting"
  reported | "Reported"
  vouched  | "Skipped the queue"
}

view QueueScreen(edit tray: Tray = :waiting) at "/queue" in Shell {
  live queue = await Server.moderating.queue()
  live reported = await Server.reporting.open()

  <title>"Queue"</title>
  <div class="reading-column stack">
    <h1>"Queue"</h1>
    <tabs.Tabs
      id="trays"
      aria-label="Trays"
      items={Tray.all}
      selected={@tray}
      on.select={@tray = value}
    >
      view label(choice) {
        {choice.label}
        if choice is :waiting { <Count count={@queue.waiting_count}/> }
        if choice is :reported { <Count count={@queue.reported_count}/> }
      }
    </tabs.Tabs>
    <tabs.Panel id="trays" class="stack">
      match @tray {
        :waiting => <Posts posts={@queue.waiting} if_empty="Nothing is waiting."/>
        :vouched => <Posts posts={@queue.vouched} if_empty="No sponsored newcomer has posted."/>
        :reported => {
          if @reported.is_empty() { <p class="empty">"Nothing has been reported."</p> }
          for entry in @reported key entry.post.id {
            <PostCard post={entry.post} with_topic={true}>
              <Reports reports={entry.reports} complaint={entry.complaint}/>
            </PostCard>
          }
        }
      }
    </tabs.Panel>
  </div>
}

view Posts(posts: List<ShownPost>, if_empty: Str) {
  if posts.is_empty() { <p class="empty">{if_empty}</p> }
  for post in posts { <PostCard post={post} with_topic={true}></PostCard> }
}

view Reports(reports: List<ShownReport>, complaint: Complaint) {
  live decision = calls.deciding_on(complaint)

  <div class="reports">
    for report in reports {
      <p><strong>"{report.reporter}: "</strong>{report.reason}</p>
      if report.earlier_text is some(text) {
        <blockquote class="quoted">"When they reported it, it said: {text}"</blockquote>
      }
    }
    <button class="small" on.click={await Server.reporting.dismiss(@decision.seen)}>
      "Let it stand"
    </button>
  </div>
}
