// The brief's counts, taken over every row with no index and no helper. Only claims use these, so
// don't share any of it with the code.
part of state

pub spec fn State.lent_rows(self, sponsor_id: Str) -> Int {
  @vouches.entries().count(row => row.1.sponsor_id == sponsor_id and row.1.status is :lent)
}

pub spec fn State.frozen_rows(self, sponsor_id: Str) -> Int {
  @vouches.entries().count(row => row.1.sponsor_id == sponsor_id and row.1.status is :frozen(_))
}

pub spec fn State.written_rows(self, author_id: Str, day: time.Date) -> Int {
  @posts.entries().count(row => row.1.author_id == author_id and time.date(row.1.written_at) == day)
}

pub spec fn State.report_rows(self, reporter_id: Str) -> Int {
  @reports.entries().count(row => row.0.1 == reporter_id)
}

pub spec fn State.week_old_rows(self, author_id: Str, now: Moment) -> Int {
  own = @posts.entries().filter(row => row.1.author_id == author_id).map(row => row.1)
  week_old_count(own, now)
}

pub spec fn week_old_count(own: [Post], now: Moment) -> Int {
  own.count(it => is_week_old(it, own, now))
}

// Whether one of an author's posts has been up for a week, hasn't been edited in that time, and was
// published after every removal among them.
spec fn is_week_old(it: Post, own: [Post], now: Moment) -> Bool {
  it.status is :published(at)
    and at + 168h <= now
    and (it.edited_at else at) + 168h <= now
    and every other in own {
      if other.status is :removed(verdict) { verdict.at < at }
    }
}

// Publishing what was waiting takes nothing from anyone's count.
pub proof fn publishing_keeps_count(before: State, after: State, author_id: Str, now: Moment) {
  require every id: Text {
    after.posts.row(id) == before.posts.row(id)
      or (before.posts.row(id)?.status is some(:waiting) and after.is_published(id))
  }

  claim after.week_old_rows(author_id, now) >= before.week_old_rows(author_id, now)

  old_rows = before.posts.entries().filter(row => row.1.author_id == author_id)
  new_rows = after.posts.entries().filter(row => row.1.author_id == author_id)
  (old_own, new_own) = (old_rows.map(row => row.1), new_rows.map(row => row.1))
  prove every row in new_rows {
    if row.1.status is :removed(_) { old_rows.has(row) }
  }

  prove every it in new_own {
    if it.status is :removed(_) { old_own.has(it) }
  }

  prove every row in old_rows {
    if row.1.status is :published(_) { new_rows.has(row) }
  }

  old_counted = old_rows.filter(row => is_week_old(row.1, old_own, now))
  new_counted = new_rows.filter(row => is_week_old(row.1, new_own, now))
  prove every row in old_counted { new_counted.has(row) }
  prove before.posts.entries().all_distinct(row => row.0)
  prove old_rows.all_distinct(row => row.0)
  prove old_counted.all_distinct(row => row.0)
  pigeonhole(old_counted, row => row.0, new_counted.map(row => row.0))
  prove old_counted.size == week_old_count(old_own, now)
  prove new_counted.size == week_old_count(new_own, now)
}

// Whether the post's removal froze this vouch, or came later though the post was written before.
pub spec fn State.holds_row(self, post_id: Str, held: Vouch) -> Bool {
  held.status is :frozen(freeze)
    and @posts.row(post_id) is some(it)
    and it.author_id == held.newcomer_id
    and it.status is :removed(verdict)
    and (freeze.post_id == post_id
      or (it.written_at <= freeze.until - 720h and verdict.at >= freeze.until - 720h))
}

pub spec fn State.holds_row_of(self, post_id: Str, sponsor_id: Str) -> Bool {
  any id: Text {
    @vouches.row(id) is some(it) and it.sponsor_id == sponsor_id and @holds_row(post_id, it)
  }
}

// If an index finds just the wanted rows, it finds as many as there are.
proof fn index_counts_rows<K: Key, V>(
  rows: [(K, V)],
  found: SpecMap<K, V>,
  is_wanted: fn((K, V)) -> Bool,
) {
  require rows.all_distinct(row => row.0)
  require every row in rows { found.has(row.0) == is_wanted(row) }
  require every id in found.keys() {
    any row in rows { row.0 == id }
  }

  claim found.size() == rows.count(is_wanted)

  wanted = rows.filter(is_wanted)
  filter_is(rows, is_wanted)
  pigeonhole(wanted, row => row.0, found.keys())
  pigeonhole(found.keys(), id => id, wanted.map(row => row.0))
}
