// What has happened to the reader's posts, topics and vouches.
import icons { Icon }
import widgets/relative_time { RelativeTime }
import ../../src/inbox { ShownNotice, Subject }
import ./layout { Shell }
import ./post_card { post_address }
import ./post_text { PostText }

view InboxScreen() at "/inbox" in Shell {
  live notices = await Server.inbox.list()

  <title>"Inbox"</title>
  <div class="reading-column stack">
    <div class="row">
      <h1>"Inbox"</h1>
      if @notices.first_where(notice => not notice.is_read) is some(latest) {
        <button class="end" on.click={await Server.inbox.mark_read(latest.number)}>
          "Mark all as read"
        </button>
      }
    </div>
    if @notices.is_empty() {
      <p class="empty">"Replies, approvals and news of vouches will come here."</p>
    }
    <ul class="list">
      for notice in @notices { <NoticeRow notice={notice}/> }
    </ul>
  </div>
}

view NoticeRow(notice: ShownNotice) {
  <li class="notice" class.unread={not notice.is_read}>
    <Icon
      name={if notice.subject is :person(_) { icons.heart_handshake } else { icons.message_square }}
    />
    <div>
      <a href={address_of(notice.subject)}>
        <PostText
          text={notice.text}
          kind={if notice.title is some(title) { :sentence_with(title) } else { :extract }}
        />
      </a>
      <small><RelativeTime at={notice.at} is_past={true}/></small>
    </div>
    if not notice.is_read { <span class="badge primary">"New"</span> }
  </li>
}

fn address_of(subject: Subject) -> Href {
  match subject {
    :person(id) => "/members/{id}"
    :post(topic_id, post_id) => post_address(topic_id, post_id)
  }
}
