// How far a newcomer is toward five posts that have stood for a week. Each public function takes
// all of their posts, since a removed one decides which of the others count.
import server/store
import ../share/terms { posts_needed, week }
import ./rows/post { Post }
import ./state { week_old_count }

// When their count last restarted, which it does at each removal.
pub fn restarted_at(posts: [Post]) -> Moment? { posts.filter_map(post => post.removed_at()).max() }

// The posts that count toward the five. It goes by when each was published, so that an edit can't
// make an earlier one count.
fn counted(posts: [Post]) -> List<Post> {
  claim every now: Moment {
    result.count(post => post.standing_since() is some(since) and since + 168h <= now)
      == week_old_count(posts, now)
  }

  restart = restarted_at(posts)
  posts.filter(post => post.published_at() is some(at) and not (restart is some(it) and at <= it))
}

// When each published post has stood, or will have stood, for a week. The earliest comes first.
fn week_ends(posts: [Post]) -> List<Moment> {
  claim every now: Moment {
    result.count(end => end <= now)
      == posts.count(post => post.standing_since() is some(since) and since + 168h <= now)
  }

  starts = posts.filter_map(post => post.standing_since())
  prove every now: Moment {
    starts.count(since => since + 168h <= now)
      == posts.count(post => post.standing_since() is some(since) and since + 168h <= now)
  }

  ends = starts.map(since => since + week)
  prove every now: Moment {
    ends.count(end => end <= now) == starts.count(since => since + 168h <= now)
  }

  ends.sorted()
}

pub fn has_earned_trust(posts: [Post], now: Moment) -> Bool {
  // The rules and the mutations both call this, so only this claim would notice a mistake in it.
  claim result == (week_old_count(posts, now) >= 5)

  counted(posts).count(post => has_stood(post, now)) >= posts_needed
}

fn has_stood(post: Post, now: Moment) -> Bool {
  post.standing_since() is some(since) and since + week <= now
}

pub fn have_all_stood(posts: [Post], length: Duration, now: Moment) -> Bool {
  claim result == every post in posts {
    if post.standing_since() is some(since) { since + length <= now }
  }

  not posts.any(post => post.standing_since() is some(since) and since + length > now)
}

// When `has_earned_trust` turns true, if these posts stay as they are.
pub fn graduation_time(posts: [Post]) -> Moment? {
  claim every now: Moment {
    (result is some(due) and due <= now) == (week_old_count(posts, now) >= 5)
  }

  ends = week_ends(counted(posts))
  prove every now: Moment {
    (ends.size >= 5 and ends[4] <= now) == (ends.count(end => end <= now) >= 5)
  } by {
    passed_times_come_first(ends, 4, now)
  }

  ends.get(posts_needed - 1)
}

// In a sorted list, the time at a position has passed just when more than that many have.
proof fn passed_times_come_first(times: [Moment], at: Size, now: Moment) {
  require every i in 0..times.size {
    every j in i..times.size { times[i] <= times[j] }
  }

  claim (at < times.size and times[at] <= now) == (times.count(time => time <= now) > at)

  if at < times.size {
    split = if times[at] <= now { at + 1 } else { at }
    prove times == times[..split] + times[split..]
    count_join(times[..split], times[split..], time => time <= now)
    count_range(times[..split], time => time <= now)
    count_range(times[split..], time => time <= now)
  }
}

// `days` has the whole days, up to seven, that each of the five oldest posts that count has stood.
pub data Progress { days: List<Int>, stood: Int, due: Moment? }

pub fn of(posts: [Post], now: Moment) -> Progress {
  var ends = week_ends(counted(posts))
  ends.truncate(posts_needed)
  Progress {
    days: ends.map(end => ((now - (end - week)).ms() / 24h.ms()).clamp(0, 7)),
    stood: ends.count(end => end <= now),
    due: graduation_time(posts),
  }
}

pub data GraduationIndexes { due: store.Due }

pub GraduationIndexes is store.Indexes<Text, Moment> {
  fn add_keys(edit self, _newcomer_id: Text, at: Moment) { @due.add(at) }
}
