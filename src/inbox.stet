// Someone's own notices, in words.
import server/backend { User }
import ../share/terms { days_in_month }
import ./access { Viewer }
import ./rows/notice { Notice, PersonEvent, PostEvent }
import ./shown
import ./state { State }

pub type Subject = post(topic_id: Text, post_id: Text) | person(id: Text)

// `title` is that of its subject's topic, which the text may give.
pub data ShownNotice {
  key number: Int,
  text: Text,
  title: Text?,
  subject: Subject,
  at: Moment,
  is_read: Bool,
}

// The latest comes first.
export query list(user: User, db: State) -> List<ShownNotice> {
  viewer = access.viewer(db, user)
  db.notices.all().under(viewer.id).reversed().to_list().filter_map(((key, notice)) => {
    Description { text, title, subject } = try describe(db, viewer, notice)
    some(ShownNotice {
      number: key.1,
      text,
      title,
      subject,
      at: notice.at,
      is_read: notice.is_read,
    })
  })
}

pub fn unread_count(db: State, viewer: Viewer) -> Int {
  db.notices.all()
    .under(viewer.id)
    .values()
    .count(notice => not notice.is_read and describe(db, viewer, notice) is not none)
}

// `through` is the latest that they've seen, so one that has come since stays unread.
export mutation mark_read(user: User, edit db: State, through: Int) {
  for (key, notice) in db.notices.all().under(user.id).to_list() {
    if key.1 <= through and not notice.is_read {
      db.notices.put(key, Notice { ..notice, is_read: true })
    }
  }
}

// These are as in `ShownNotice`.
data Description { text: Text, title: Text? = none, subject: Subject }

// Returns none if the notice is about a reply that has since come down.
fn describe(db: State, viewer: Viewer, notice: Notice) -> Description? {
  match notice.event {
    :person(event, id) => Description {
      text: about_person(event, db.name_of(id)),
      subject: :person(id),
    }
    :post(event, id) => {
      post = try shown.post(db, viewer, id)
      if event is :replied and post.status is not :published { return none }
      Description {
        text: about_post(event, post.author.name, post.topic_title),
        title: post.topic_title,
        subject: :post(post.topic_id, id),
      }
    }
    :overturned(id, frees_vouch) => {
      removal = removal_of(db, viewer, id)
      outcome = if frees_vouch { ", so your vouch is free again" } else { "" }
      Description { ..removal, text: "A moderator overturned {removal.text}{outcome}." }
    }
    :rejected(id, number) => {
      removal = removal_of(db, viewer, id)
      some(:rejected(verdict)) =
        db.appeals.get((id, number))?.status else panic("an appeal that's rejected stays so")
      text = "The appeal against {removal.text} was rejected: “{verdict.reason}”"
      Description { ..removal, text }
    }
  }
}

// A sponsor keeps this news even once they can't read the post, so theirs names only its author.
fn removal_of(db: State, viewer: Viewer, post_id: Str) -> Description {
  saved = db.post(post_id)
  by_author = "the removal of a post by {db.name_of(saved.author_id)}"
  if not access.shows_in_topic(db, viewer, post_id, saved) {
    return Description { text: by_author, subject: :person(saved.author_id) }
  }

  title = shown.topic_title(db, viewer, saved.topic_id)
  text = if saved.author_id == viewer.id {
    "the removal of your post in “{title}”"
  } else {
    by_author
  }

  Description { text, title, subject: :post(saved.topic_id, post_id) }
}

fn about_person(event: PersonEvent, name: Str) -> Text {
  match event {
    :vouched => "{name} vouched for you. Your posts now skip the queue."
    :sponsor_lost => "{name} is no longer your sponsor, so your posts wait for a moderator again."
    :vouch_returned => "{name} is now a regular, and your vouch is back."
    :vouch_frozen =>
      "A post by {name} was removed, so your vouch is frozen for {days_in_month} days."
    :vouch_thawed => "The vouch that you lent to {name} has thawed."
    :vouch_released =>
      "Someone you vouched for had their invitation withdrawn, so your vouch is free again."
    :became_regular => "You're now a regular, with two vouches of your own."
  }
}

fn about_post(event: PostEvent, author: Str, title: Str) -> Text {
  match event {
    :approved => "Your post in “{title}” was approved."
    :declined => "Your post in “{title}” was declined."
    :removed => "Your post in “{title}” was removed."
    :restarted_count => "Your post in “{title}” was removed, so your count of five posts restarted."
    :replied => "{author} replied to “{title}”."
  }
}
