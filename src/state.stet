// What the server saves, and the rules that every change has to keep. Rows are held in memory, and
// each change is synced to a log on disk before the reply is sent.
part lookups
part tallies

import time
import server/members
import server/private_rows { Private }
import server/saved_state
import server/store { InMemory, Table, Unsaved }
import ./names
import ./notifying
import ./progress { GraduationIndexes }
import ./roles { Role }
import ./rows/appeal { Appeal, AppealIndexes }
import ./rows/notice { Notice }
import ./rows/person { Person, PersonIndexes }
import ./rows/post { Post, PostIndexes, Topic, TopicIndexes, Words }
import ./rows/quote { Quote }
import ./rows/report { Report, ReportIndexes }
import ./rows/ruling { Ruling }
import ./rows/vouch { Vouch, VouchIndexes }
import ./rules/people_rules
import ./rules/post_rules
import ./rules/quote_rules
import ./rules/removal_rules
import ./rules/report_rules
import ./rules/vouch_rules

pub type State {
  pub people: Table<Text, Person, InMemory, PersonIndexes> = Table(),  // by account id
  pub vouches: Table<Text, Vouch, InMemory, VouchIndexes> = Table(),
  pub topics: Table<Text, Topic, InMemory, TopicIndexes> = Table(),
  pub posts: Table<Text, Post, InMemory, PostIndexes> = Table(),

  // What each post says, by its id. Only `access.words` can look inside.
  pub words: Table<Text, Private<Words>> = Table(),

  pub quotes: Table<Text, Quote> = Table(),  // by the id of the reply that has it

  // The open reports, by the post's id and the reporter's. Only `access.reports` can look inside.
  pub reports: Table<(Text, Text), Private<Report>, InMemory, ReportIndexes> = Table(),

  // By the post's id and the removal's number.
  pub appeals: Table<(Text, Int), Appeal, InMemory, AppealIndexes> = Table(),

  pub notices: Table<(Text, Int), Notice> = Table(),  // by recipient and number

  // When each newcomer who has five published posts is due to become a regular. It only wakes the
  // job, which then counts their posts afresh.
  pub graduations: Table<Text, Moment, InMemory, GraduationIndexes> = Table(),

  // Each moderator's latest, which only the rules read.
  pub rulings: Table<Text, Ruling, Unsaved> = Table(),
}

pub State is store.Tables

pub const database = saved_state.Database<State>.new()

// Users sign in with an email address that they've shown is theirs. Their session is in a cookie.
pub const store_options: saved_state.Options = saved_state.Options {
  members: members.Options {
    token_transport: :cookie,
    names: :confirmed_emails,
    // So that an admin who leaves can be removed by another.
    top_role: Role.admin.rank(),
  },
}

pub State is saved_state.Stored {
  keeps_members = true
  keeps_jobs = true
  staff_role = Role.moderator.rank()  // The lowest rank for an export that takes `Staff`.

  fn add_to_change(before: State, edit after: State, edit tx: saved_state.Tx) {
    deliveries = notifying.deliveries(before, after)
    notifying.deliver(edit after.notices, deliveries, tx.now)
  }

  // This runs after every change, whichever mutation, job or sign-up made it. If a rule is broken,
  // nothing is saved. Each `proved require` has `stet prove` show that no change ever breaks it.
  fn rules(before: State, after: State, edit tx: saved_state.Tx) {
    kept_places = tx.keeps_rule(
      "nobody is forgotten, and a regular stays one",
      people_rules.nobody_loses_their_place(before, after),
    )
    proved require kept_places

    kept_regulars = tx.keeps_rule(
      "becoming a regular takes five posts or a moderator",
      people_rules.regulars_have_earned_it(before, after, tx),
    )
    proved require kept_regulars

    kept_authors = tx.keeps_rule(
      "only its author writes a post",
      post_rules.only_authors_write(before, after, tx),
    )
    proved require kept_authors

    kept_queue = tx.keeps_rule(
      "a newcomer with no sponsor is only published by a moderator",
      post_rules.nobody_jumps_the_queue(before, after, tx),
    )
    proved require kept_queue

    kept_waiting = tx.keeps_rule(
      "a post waits until it's approved, or its author is vouched for or becomes a regular",
      post_rules.waiting_ends_for_a_reason(before, after, tx),
    )
    proved require kept_waiting

    kept_skipping = tx.keeps_rule(
      "a new post by a regular or a vouched newcomer is published at once",
      post_rules.the_trusted_never_wait(before, after),
    )
    proved require kept_skipping

    kept_statuses = tx.keeps_rule(
      "only a moderator declines or removes a post, and only a removed one comes back",
      post_rules.posts_only_move_forward(before, after, tx),
    )
    proved require kept_statuses

    kept_overturning = tx.keeps_rule(
      "a removed post only comes back when a moderator with no stake in it overturns that removal",
      removal_rules.overturned_impartially(before, after, tx),
    )
    proved require kept_overturning

    kept_freezes = tx.keeps_rule(
      "a freeze only ends early when the last removal that holds it is overturned",
      removal_rules.freezes_end_early_by_overturning(before, after, tx),
    )
    proved require kept_freezes

    kept_appellants = tx.keeps_rule(
      "only its author or a sponsor whose vouch it holds appeals a removal, within 14 days",
      removal_rules.appealed_by_a_party(before, after, tx),
    )
    proved require kept_appellants

    kept_appeals = tx.keeps_rule(
      "an appeal stays open until it's decided, and there's never a second",
      removal_rules.appeals_await_a_decision(before, after, tx),
    )
    proved require kept_appeals

    kept_edit_dates = tx.keeps_rule(
      "an edit restarts a post's week, and nothing else does",
      post_rules.edits_restart_the_week(before, after, tx),
    )
    proved require kept_edit_dates

    kept_edit_counts = tx.keeps_rule(
      "each edit is counted, and nothing else is",
      quote_rules.edits_are_counted(before, after),
    )
    proved require kept_edit_counts

    kept_quotes = tx.keeps_rule(
      "a quote comes with a new reply, is of a post that's up in its topic, and never changes",
      quote_rules.come_with_a_reply(before, after),
    )
    proved require kept_quotes

    kept_passages = tx.keeps_rule(
      "a quote is the first 200 characters that its post had then",
      quote_rules.are_faithful(before, after),
    )
    proved require kept_passages

    kept_lending = tx.keeps_rule(
      "a regular lends only their own vouch, and only to a newcomer",
      vouch_rules.only_regulars_vouch(before, after, tx),
    )
    proved require kept_lending

    kept_vouch_dates = tx.keeps_rule(
      "a vouch's dates are when it was lent and when it ended",
      vouch_rules.vouches_are_dated_truly(before, after, tx),
    )
    proved require kept_vouch_dates

    kept_return = tx.keeps_rule(
      "a vouch comes back when its newcomer becomes a regular",
      vouch_rules.regulars_have_no_sponsor(before, after),
    )
    proved require kept_return

    // A proof can't see into the library's accounts, so this one is only checked.
    tx.guard_rule(
      "a vouch is released just when its newcomer's invitation is withdrawn",
      vouch_rules.releases_follow_withdrawals(before, after, tx),
    )

    kept_endings = tx.keeps_rule(
      "a vouch only comes back, freezes or thaws when that's due",
      vouch_rules.vouches_end_fairly(before, after, tx),
    )
    proved require kept_endings

    kept_risk = tx.keeps_rule(
      "a removal leaves the newcomer with no sponsor",
      vouch_rules.removals_end_the_vouch(before, after),
    )
    proved require kept_risk

    kept_cost = tx.keeps_rule(
      "a removal freezes the vouch, unless it has been earned back",
      vouch_rules.removals_cost_the_sponsor(before, after, tx),
    )
    proved require kept_cost

    kept_schedule = tx.keeps_rule(
      "a job is set for the end of each newcomer's fifth post's week",
      people_rules.graduations_are_scheduled(before, after),
    )
    proved require kept_schedule

    kept_trust = tx.keeps_rule(
      "once five posts have stood for a week, nothing sets their author back",
      people_rules.earned_trust_is_kept(before, after, tx),
    )
    proved require kept_trust

    kept_names = tx.keeps_rule(
      "nobody takes another member's name",
      people_rules.new_names_are_unique(before, after),
    )
    proved require kept_names

    kept_room = tx.keeps_rule(
      "a newcomer with no sponsor writes 30 unjudged posts a day at most",
      post_rules.strangers_write_little(before, after, tx),
    )
    proved require kept_room

    kept_post_quota = tx.keeps_rule(
      "nobody writes more than 100 posts on a day",
      post_rules.a_hundred_a_day(before, after, tx),
    )
    proved require kept_post_quota

    kept_report_quota = tx.keeps_rule(
      "nobody has more than 30 reports open",
      report_rules.thirty_open_at_most(before, after),
    )
    proved require kept_report_quota

    kept_reports = tx.keeps_rule(
      "only a moderator closes a report",
      report_rules.only_moderators_close(before, after, tx),
    )
    proved require kept_reports
  }

  // These are also tested on all the saved rows when a new release starts.
  fn invariants(before: State, after: State, edit checks: saved_state.Checks) {
    kept_one_sponsor = checks.keeps_rule(
      "a newcomer has one sponsor at most",
      vouch_rules.one_sponsor_at_most(before, after),
    )
    proved require kept_one_sponsor

    kept_two_each = checks.keeps_rule(
      "free, lent and frozen vouches add up to two",
      vouch_rules.two_vouches_each(before, after),
    )
    proved require kept_two_each
  }
}
