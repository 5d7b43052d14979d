// The questions about the State that the rules, the queries and the mutations all ask. A slip in an
// answer would change a rule along with the code, so each one that a rule uses has a claim that
// says what it means in terms of the rows alone.
part of state

pub fn State.person(self, id: Str) -> Person {
  @people.get(id) else panic("every account has a row, and none is ever deleted")
}

pub fn State.name_of(self, id: Str) -> Text { @person(id).name }

pub fn State.count_named(self, name: Str) -> Int {
  @people.count_by(it => it.name, names.key(name))
}

pub fn State.is_regular(self, id: Str) -> Bool {
  claim result == (@people.row(id)?.regular_since is not none)

  @people.get(id) is some(found) and found.regular_since is not none
}

pub fn State.is_newcomer(self, id: Str) -> Bool {
  claim result == (@people.row(id) is some(it) and it.regular_since is none)

  @people.has(id) and not @is_regular(id)
}

pub fn State.skips_queue(self, id: Str) -> Bool {
  claim result == (@people.row(id)?.regular_since is not none or @has_lent_row(id))

  @is_regular(id) or @has_sponsor(id)
}

pub fn State.post(self, id: Str) -> Post { @posts.get(id) else panic("no post is ever deleted") }

pub fn State.topic(self, id: Str) -> Topic {
  @topics.get(id) else panic("no topic is ever deleted")
}

pub fn State.is_published(self, post_id: Str) -> Bool {
  claim result == (@posts.row(post_id)?.status is some(:published(_)))

  @posts.get(post_id) is some(found) and found.status is :published(_)
}

pub fn State.published_ids_in(self, topic_id: Str) -> List<Text> {
  @posts.all_with_key(it => it.topic, topic_id).keys().filter(id => @is_published(id))
}

// The oldest comes first.
pub fn State.waiting_post_ids(self, author_id: Str) -> List<Text> {
  @posts.all_with_key(it => it.waiting, author_id).keys()
}

pub fn State.posts_by(self, author_id: Str) -> List<Post> {
  spec own = @posts.entries().filter(row => row.1.author_id == author_id)
  claim identical(result, own.map(row => row.1))

  found = @posts.all_with_key(it => it.author, author_id).to_list()
  prove every row in found { own.has(row) }
  prove every row in own { found.has(row) }
  proof same_members_sorted(found, own, (a, b) => a.0 < b.0)
  found.map(row => row.1)
}

// How many posts they wrote on that day, whatever became of them.
pub fn State.written_count(self, author_id: Text, day: time.Date) -> Int {
  claim result == min(@written_rows(author_id, day), 1 << 50)

  count = @posts.count_by(it => it.written, (author_id, day))
  spec found = @posts.rows_with(it => it.written, (author_id, day))
  proof index_counts_rows(
    @posts.entries(),
    found,
    row => row.1.author_id == author_id and time.date(row.1.written_at) == day,
  )
  count
}

pub fn State.has_earned_trust(self, id: Str, now: Moment) -> Bool {
  claim result == (@week_old_rows(id, now) >= 5)

  progress.has_earned_trust(@posts_by(id), now)
}

pub fn State.has_sponsor(self, id: Str) -> Bool {
  claim result == @has_lent_row(id)

  @vouch_for(id) is not none
}

spec fn State.has_lent_row(self, newcomer_id: Str) -> Bool {
  any id: Text {
    @vouches.row(id) is some(it) and it.status is :lent and it.newcomer_id == newcomer_id
  }
}

// The vouch that's lent to this newcomer, with its id.
pub fn State.vouch_for(self, newcomer_id: Str) -> (Text, Vouch)? {
  // The rules and the mutations both go by this index, so these claims tie it to the rows.
  claim if result is some((id, found)) {
    @vouches.row(id) == found and found.status is :lent and found.newcomer_id == newcomer_id
  }

  claim every id: Text {
    if @vouches.row(id) is some(it) and it.status is :lent and it.newcomer_id == newcomer_id {
      result is not none
    }
  }

  @vouches.find(it => it.lent_to, newcomer_id)
}

pub fn State.sponsor_name(self, newcomer_id: Str) -> Text? {
  (_, lent) = try @vouch_for(newcomer_id)
  @name_of(lent.sponsor_id)
}

// The store counts no higher than 2^50.
pub fn State.vouches_in_use(self, sponsor_id: Str) -> Int {
  claim min(result, 1 << 50) == min(@lent_rows(sponsor_id) + @frozen_rows(sponsor_id), 1 << 50)

  @lent_count(sponsor_id) + @frozen_count(sponsor_id)
}

pub fn State.lent_count(self, sponsor_id: Str) -> Int {
  claim result == min(@lent_rows(sponsor_id), 1 << 50)

  count = @vouches.count_by(it => it.lent_by, sponsor_id)
  spec found = @vouches.rows_with(it => it.lent_by, sponsor_id)
  proof index_counts_rows(
    @vouches.entries(),
    found,
    row => row.1.sponsor_id == sponsor_id and row.1.status is :lent,
  )
  count
}

pub fn State.frozen_count(self, sponsor_id: Str) -> Int {
  claim result == min(@frozen_rows(sponsor_id), 1 << 50)

  count = @vouches.count_by(it => it.frozen_for, sponsor_id)
  spec found = @vouches.rows_with(it => it.frozen_for, sponsor_id)
  proof index_counts_rows(
    @vouches.entries(),
    found,
    row => row.1.sponsor_id == sponsor_id and row.1.status is :frozen(_),
  )
  count
}

// Whether this post is removed, and that holds one of the sponsor's vouches.
pub fn State.holds_vouch_of(self, post_id: Str, sponsor_id: Str) -> Bool {
  claim result == @holds_row_of(post_id, sponsor_id)

  removed = @posts.get(post_id) else return false
  frozen = @vouches.all_with_key(it => it.frozen_for, sponsor_id).to_list()
  frozen.any(row => row.1.is_held_by(post_id, removed))
}

// The vouches that this post's removal holds.
pub fn State.held_vouch_ids(self, post_id: Str) -> List<Text> {
  claim every id: Text {
    result.has(id) == (@vouches.row(id) is some(it) and @holds_row(post_id, it))
  }

  removed = @post(post_id)
  all = @vouches.all_with_key(it => it.newcomer, removed.author_id).to_list()
  all.filter(row => row.1.is_held_by(post_id, removed)).map(row => copy row.0)
}

pub fn State.vouch(self, id: Str) -> Vouch {
  @vouches.get(id) else panic("no vouch is ever deleted")
}

// The posts whose removals hold this vouch, with the oldest first.
pub fn State.holding_post_ids(self, frozen: Vouch) -> List<Text> {
  claim every id: Text { result.has(id) == @holds_row(id, frozen) }

  own = @posts.all_with_key(it => it.author, frozen.newcomer_id).to_list()
  own.filter(row => frozen.is_held_by(row.0, row.1)).map(row => copy row.0)
}

pub fn State.is_held(self, frozen: Vouch) -> Bool {
  claim result == any id: Text { @holds_row(id, frozen) }

  not @holding_post_ids(frozen).is_empty()
}

// The newcomers who need a sponsor, with the latest to join first.
pub fn State.unsponsored_ids(self) -> List<Text> {
  @people.all_by(it => it.newcomers).reversed().keys().filter(id => not @has_sponsor(id))
}

// Whether the vouch has been lent for that long, and its newcomer has published and edited nothing.
pub fn State.is_silent_for(self, lent: Vouch, length: Duration, now: Moment) -> Bool {
  claim result
    == (lent.lent_at + length <= now and every id: Text {
      if @posts.row(id) is some(it)
          and it.author_id == lent.newcomer_id
          and it.status is :published(at) {
        at + length <= now and (it.edited_at else at) + length <= now
      }
    })

  lent.lent_at + length <= now and progress.have_all_stood(@posts_by(lent.newcomer_id), length, now)
}

pub fn State.waiting_count(self) -> Int { @posts.all_by(it => it.waiting).count() }

pub fn State.open_appeal_count(self) -> Int { @appeals.all_by(it => it.open).count() }

pub fn State.open_report_count(self, reporter_id: Str) -> Int {
  claim result == min(@report_rows(reporter_id), 1 << 50)

  count = @reports.count_by(it => it.reporter, reporter_id)
  spec found = @reports.rows_with(it => it.reporter, reporter_id)
  proof index_counts_rows(@reports.entries(), found, row => row.0.1 == reporter_id)
  count
}

// The oldest post comes first.
pub fn State.reported_post_ids(self) -> List<Text> {
  var ids = List<Text>()
  for (post_id, _) in @reports.all().keys() {
    if ids.last() != post_id { ids.push(post_id) }
  }

  ids
}
