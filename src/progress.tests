fn on_day(day: u8) -> Moment { Moment.epoch() + 24h * Int(day) }

// A post that was published on that day, or else is waiting.
fn post_on(day: u8?) -> Post {
  status: post.PostStatus = if day is some(it) { :published(on_day(it)) } else { :waiting }
  Post { topic_id: "1", author_id: "nia", written_at: Moment.epoch(), status }
}

test "trust comes a week after the fifth post, in whatever order they were published" {
  posts = [post_on(9), post_on(1), post_on(none), post_on(4), post_on(20), post_on(1), post_on(2)]
  expect graduation_time(posts) == on_day(16)
  expect has_earned_trust(posts, on_day(16)) and not has_earned_trust(posts, on_day(16) - 1ms)
}

test "the scheduled time is just when trust is earned" (days: List<u8?>, today: u8) {
  (posts, now) = (days.map(day => post_on(day)), on_day(today))
  expect has_earned_trust(posts, now) == (graduation_time(posts) is some(due) and due <= now)
}
