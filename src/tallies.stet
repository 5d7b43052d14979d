// The brief's counts, taken over every row with no index and no helper. Only claims use these, so
// don't share any of it with the code.
part of state

pub spec fn State.lent_rows(self, sponsor_id: Str) -> Int {
  @vouches.entries().count(row => row.1.sponsor_id == sponsor_id and row.1.status is :lent)
}

pub spec fn State.frozen_rows(self, sponsor_id: Str) -> Int {
  @vouches.entries().count(row => row.1.sponsor_id == sponsor_id and row.1.status is :frozen(_))
}

pub spec fn State.written_rows(self, author_id: Str, day: time.Date) -> Int {
  @posts.entries().count(row => row.1.author_id == author_id and time.date(row.1.written_at) == day)
}

pub spec fn State.report_rows(self, reporter_id: Str) -> Int {
  @reports.entries().count(row => row.0.1 == reporter_id)
}

pub spec fn State.week_old_rows(self, author_id: Str, now: Moment) -> Int {
  own = @posts.entries().filter(row => row.1.author_id == author_id).map(row => row.1)
  week_old_count(own, now)
}

// How many of one author's posts have been up for a week, haven't been edited in that time, and
// were published after every removal among them.
pub spec fn week_old_count(own: [Post], now: Moment) -> Int {
  own.count(it => {
    it.status is :published(at)
      and at + 168h <= now
      and (it.edited_at else at) + 168h <= now
      and every other in own {
        if other.status is :removed(verdict) { verdict.at < at }
      }
  })
}

// Whether the post's removal froze this vouch, or came later though the post was written before.
pub spec fn State.holds_row(self, post_id: Str, held: Vouch) -> Bool {
  held.status is :frozen(freeze)
    and @posts.row(post_id) is some(it)
    and it.author_id == held.newcomer_id
    and it.status is :removed(verdict)
    and (freeze.post_id == post_id
      or (it.written_at <= freeze.until - 720h and verdict.at >= freeze.until - 720h))
}

pub spec fn State.holds_row_of(self, post_id: Str, sponsor_id: Str) -> Bool {
  any id: Text {
    @vouches.row(id) is some(it) and it.sponsor_id == sponsor_id and @holds_row(post_id, it)
  }
}

// If an index finds just the wanted rows, it finds as many as there are.
proof fn index_counts_rows<K: Key, V>(
  rows: [(K, V)],
  found: SpecMap<K, V>,
  is_wanted: fn((K, V)) -> Bool,
) {
  require rows.all_distinct(row => row.0)
  require every row in rows { found.has(row.0) == is_wanted(row) }
  require every id in found.keys() {
    any row in rows { row.0 == id }
  }

  claim found.size() == rows.count(is_wanted)

  wanted = rows.filter(is_wanted)
  filter_is(rows, is_wanted)
  pigeonhole(wanted, row => row.0, found.keys())
  pigeonhole(found.keys(), id => id, wanted.map(row => row.0))
}
