// One member: what they've posted, and where they stand.
import avatar { Avatar }
import locale
import widgets/dialog
import ../../src/people
import ../../src/profiles { Profile, Setbacks }
import ../../src/shown { Byline }
import ./layout { Shell }
import ./post_card { PostCard }
import ./progress_meter { ProgressMeter }
import ./vouch_dialog { VouchDialog }

view ProfileScreen(id: Text, after: Text = "") at "/members/{id}" in Shell {
  live profile = await Server.profiles.one(id, after)
  var is_offering = false

  <title>{@profile.name}</title>
  <header>
    <hgroup><h1>{@profile.name}</h1><p>{summary(@profile)}</p></hgroup>
    if @profile.may_name_regular { <NameRegularButton id={id} name={@profile.name}/> }
    if @profile.may_offer_vouch {
      <button class="primary" on.click={@is_offering = true}>"Vouch for them"</button>
    }
  </header>
  <div class="with-aside">
    <div class="stack">
      if @profile.posts.is_empty() { <p class="empty">"There's no post to read yet."</p> }
      for post in @profile.posts { <PostCard post={post} with_topic={true}></PostCard> }
      if @profile.next is some(next) { <a href="/members/{id}?after={next}">"Older posts"</a> }
    </div>
    <aside class="stack">
      if @profile.progress is some(progress) {
        <div class="card stack">
          <h2>"Becoming a regular"</h2><ProgressMeter progress={progress}/>
          if @profile.setbacks is some(setbacks) { <SetbackLines setbacks={setbacks}/> }
        </div>
      }
      if @profile.sponsor is some(sponsor) {
        <PeopleCard title="Vouched for by" people={[sponsor]}/>
      }
      if not @profile.vouched_for.is_empty() {
        <PeopleCard title="Has vouched for" people={@profile.vouched_for}/>
      }
    </aside>
  </div>
  if @is_offering {
    <VouchDialog id={id} name={@profile.name} on.close={@is_offering = false}/>
  }
}

fn summary(profile: Profile) -> Text {
  if profile.has_left { return "No longer a member" }
  since = profile.regular_since
    else return "A newcomer, who joined on {locale.moment_date(profile.joined_at)}"
  "A regular since {locale.moment_date(since)}"
}

view SetbackLines(setbacks: Setbacks) {
  if setbacks.taken_down > 0 {
    <p class="setback">
      "{setbacks.taken_down.with_noun("post was", "posts were")} declined or removed."
    </p>
  }
  if setbacks.has_restarted {
    <p class="setback muted">
      "Their count restarted at the latest removal, so only posts published since then count."
    </p>
  }
}

view PeopleCard(title: Str, people: List<Byline>) {
  <div class="card stack">
    <h2>{title}</h2>
    for person in people {
      <p class="person">
        <Avatar name={person.name}/><a href="/members/{person.id}">{person.name}</a>
      </p>
    }
  </div>
}

view NameRegularButton(id: Text, name: Text) {
  <button
    on.click={
      detail = "Their waiting posts will be published, and they'll have two vouches to lend. This can't be undone."
      if await dialog.confirm(
        "Make {name} a regular?",
        detail: detail,
        accept: "Make them a regular",
      ) {
        await Server.people.name_regular(id)
      }
    }
  >
    "Make a regular"
  </button>
}
