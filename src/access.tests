import calls { Edit, ExportCall, Seen }
import server/access_test { Customer }
import server/scenarios { Reply, TestClient, anonymous, day, wait }
import server/two_worlds
import ./account { joined, signed_in }
import ./cast { id_of, regular, reply, seen, set_body, start_topic, vouch_for }
import ./home
import ./main { play }
import ./moderating
import ./people { invited }
import ./posting { Quoting }
import ./profiles
import ./reading
import ./reporting { Complaint }
import ./reset
import ./revising
import ./rows/post { Reason, Title }
import ./shown { PostVersion, Wording }
import ./sponsors
import ./vouching { Stake }
import ./appealing

// This fails if a user can see or change what's another's, or use what's only for staff. It finds
// each export by itself. What the forum is meant to share is listed here.
test "each route keeps users apart" with scenarios {
  set_time_limit(5m)
  access_test.run(play_a_month_in, set_up_users, [
    :shared("/_calls/account/join"),
    :shared("/_calls/reset/*"),
    :shared("/_calls/reading/topics /_calls/reading/thread /_calls/posting/reply"),
    :shared("/_calls/profiles/everyone /_calls/profiles/one"),
    :shared("/_calls/reporting/report"),
    :shared("/_calls/vouching/offer /_calls/vouching/lend"),
    :shared("/_calls/sponsors/candidates /_calls/sponsors/candidate_count"),
  ])
}

// The test above lets a `:shared` route send anything. Each of the next ones plays a scene twice,
// changing only a secret, and fails if any route then sends an outsider something different.
test "only moderators can tell what a member's email address is" with scenarios {
  set_time_limit(5m)
  two_worlds.run(play, worlds => {
    (admin, (bo, bo_id)) = (signed_in("admin"), invited("bo"))
    admin.send(Server.people.name_regular(bo_id))
    (nia, _) = invited("nia")
    report_a_post(admin, [bo, nia])
    cast.approve(admin, start_topic(nia, "Hello"))
    _ = decline(admin, post_about(nia, "Spam"), "No")
    _ = worlds.secretly_either(
      owner: admin,
      outsiders: [bo, nia, anonymous()],
      () => admin.post_call(Server.people.invite("Ann", "ann@example.com", :member)),
      () => admin.post_call(Server.people.invite("Ann", "amy@example.com", :member)),
    )

    // Each of these has the address that's right in just one of the worlds.
    _ = anonymous().post_call(Server.account.join("Guess", "ann@example.com", "a-password", none))
    _ = anonymous().post_call(Server.account.sign_in("ann@example.com", "a-password"))
    _ = anonymous().post_call(Server.reset.send_link("ann@example.com"))

    invitee = bo.send(Server.sponsors.candidates()).first[0]
    bo.send(Server.vouching.lend(Seen.of(Stake { newcomer_id: invitee.id, waiting: [] })))
  })
}

test "a newcomer can't tell what another's waiting post says" with scenarios {
  set_time_limit(5m)
  two_worlds.run(play_after_an_invitation, worlds => {
    (nia, ola) = (joined("nia"), joined("ola"))
    report_a_post(signed_in("admin"), [ola])
    _ = worlds.secretly_either(
      owner: nia,
      outsiders: [ola, anonymous()],
      () => nia.post_call(Server.posting.start_topic(:general, "Apples", "Crisp")),
      () => nia.post_call(Server.posting.start_topic(:questions, "Pears", "Soft")),
    )
    hidden = nia.send(Server.reading.my_waiting_posts())[0].id
    expect reply(ola, hidden, "Hello") fails e and e.kind is :not_found
    expect ola.send(Server.reporting.report(hidden, 0, "Rude")) fails e and e.kind is :invalid
    guess_at_latest_post(ola, nia)
    _ = ola.send(Server.profiles.rename(Edit.of("ola", "Apples")))
  })
}

test "an author can't tell that their post has been reported, even by withdrawing it"
    with scenarios {
  set_time_limit(5m)
  withdraws = each(false, true)
  two_worlds.run(play_after_an_invitation, worlds => {
    (ann, nia) = (regular("ann"), joined("nia"))
    bread = start_topic(ann, "Bread")
    _ = worlds.secretly(
      owner: if withdraws { signed_in("admin") } else { copy nia },
      outsiders: [ann],
      () => nia.post_call(Server.reporting.report(bread, 0, "Rude")),
    )
    if withdraws { ann.send(Server.revising.withdraw(seen(ann, bread))) }
  })
}

test "not even a sponsor can tell what a removed post said, unless it holds their vouch"
    with scenarios {
  set_time_limit(5m)
  two_worlds.run(play_after_an_invitation, worlds => {
    (mo, ann, bo, nia) = (signed_in("admin"), regular("ann"), regular("bo"), joined("nia"))

    // Ann's vouch is frozen before the post is written, and it's Bo's that the removal holds.
    vouch_for(ann, nia)
    cast.remove(mo, start_topic(nia, "Spam"))
    vouch_for(bo, nia)
    _ = worlds.secretly_either(
      owner: nia,
      outsiders: [ann],
      () => nia.post_call(Server.posting.start_topic(:general, "Apples", "Crisp")),
      () => nia.post_call(Server.posting.start_topic(:general, "Pears", "Soft")),
    )
    id = mo.send(Server.reading.topics(none, "", "")).topics[0].id
    _ = reply(mo, id, "Please don't")
    cast.remove(mo, id)
    guess_at_latest_post(ann, nia)
    report_a_post(mo, [ann])
  })
}

test "only its author and the moderators can tell what a declined post said, or why"
    with scenarios {
  set_time_limit(5m)
  two_worlds.run(play_after_an_invitation, worlds => {
    (mo, ann, nia, ola) = (signed_in("admin"), regular("ann"), joined("nia"), joined("ola"))
    report_a_post(mo, [ann, ola])
    _ = worlds.secretly_either(
      owner: nia,
      outsiders: [ann, ola, anonymous()],
      () => decline(mo, post_about(nia, "Apples"), "Too crisp"),
      () => decline(mo, post_about(nia, "Pears"), "Too soft"),
    )
    for outsider in [copy ola, copy ann] { guess_at_latest_post(outsider, nia) }
  })
}

test "not even a moderator can tell what a withdrawn post said, unless that was reported"
    with scenarios {
  set_time_limit(10m)
  was_published = each(false, true)
  two_worlds.run(play, worlds => {
    (mo, ann, ola) = (signed_in("admin"), regular("ann"), joined("ola"))
    nia = if was_published { regular("nia") } else { joined("nia") }
    _ = start_topic(nia, "Bread")
    report_a_post(ann, [mo, ola])
    _ = worlds.secretly_either(
      owner: nia,
      outsiders: [mo, ann, ola],
      () => withdraw_post_about(nia, "Apples"),
      () => withdraw_post_about(nia, "Pears"),
    )
    for outsider in [copy ola, copy ann, copy mo] { guess_at_latest_post(outsider, nia) }
  })
}

test "a newcomer can't tell that there was a reply that's been declined or withdrawn"
    with scenarios {
  set_time_limit(5m)
  two_worlds.run(play_after_an_invitation, worlds => {
    (mo, nia, ola) = (signed_in("admin"), joined("nia"), joined("ola"))
    bread = start_topic(ola, "Bread")
    cast.approve(mo, bread)
    report_a_post(mo, [ola])
    own = start_topic(ola, "Spam")
    cast.approve(mo, own)
    cast.remove(mo, own)
    cast.appeal(ola, own)
    _ = worlds.secretly(owner: nia, outsiders: [ola], () => {
      _ = decline(
        mo,
        PostVersion { id: reply(nia, bread, "Rye"), words: Wording { body: "Rye" } },
        "No",
      )
      oat = PostVersion { id: reply(nia, bread, "Oat"), words: Wording { body: "Oat" } }
      nia.post_call(Server.revising.withdraw(Seen.of(oat)))
    })
  })
}

test "a quote tells not even its writer what a post said, once that's taken down" with scenarios {
  set_time_limit(10m)
  is_withdrawn = each(false, true)
  two_worlds.run(play_after_an_invitation, worlds => {
    (mo, ann, bo, ola) = (signed_in("admin"), regular("ann"), regular("bo"), joined("ola"))
    bread = start_topic(mo, "Bread")
    report_a_post(mo, [bo, ola])
    _ = worlds.secretly_either(
      owner: ann,
      outsiders: if is_withdrawn { [copy bo, copy ola, copy mo] } else { [copy bo, copy ola] },
      () => ann.post_call(Server.posting.reply(bread, none, "Apples")),
      () => ann.post_call(Server.posting.reply(bread, none, "Pears")),
    )
    quoted = ann.send(Server.reading.thread(bread, "")).posts[1].version

    // One of these is published and reported, and the other waits in the queue.
    answer = cast.quote(bo, bread, quoted.id, "Why?")
    _ = cast.quote(ola, bread, quoted.id, "Which?")
    _ = ola.send(Server.reporting.report(answer, 0, "Rude"))
    if is_withdrawn {
      ann.send(Server.revising.withdraw(Seen.of(quoted)))
    } else {
      cast.remove(mo, quoted.id)
    }

    for outsider in [copy bo, copy ola] {
      expect cast.quotes_in(outsider, bread).all(it => it is :hidden)
      _ = outsider.send(Server.profiles.one(id_of(bo), ""))
      expect cast.titles(outsider, search: "Apples") == []
      expect cast.quote(outsider, bread, quoted.id, "Again") fails e and e.kind is :invalid
      expect cast.appeal(outsider, quoted.id) fails e and e.kind is :forbidden
    }

    _ = ola.send(Server.profiles.rename(Edit.of("ola", "Apples")))
  })
}

test "a newcomer can't tell what another's waiting reply quotes" with scenarios {
  set_time_limit(5m)
  two_worlds.run(play_after_an_invitation, worlds => {
    (mo, nia, ola) = (signed_in("admin"), joined("nia"), joined("ola"))
    bread = start_topic(mo, "Bread")
    report_a_post(mo, [ola])
    _ = worlds.secretly_either(
      owner: nia,
      outsiders: [ola, anonymous()],
      () => nia.post_call(Server.posting.reply(bread, Quoting { post_id: bread, edits: 0 }, "Hi")),
      () => nia.post_call(Server.posting.reply(bread, none, "Hi")),
    )
    guess_at_latest_post(ola, nia)
    _ = ola.send(Server.profiles.rename(Edit.of("ola", "Hi")))
  })
}

test "not even the newcomer's next sponsor can tell why a vouch was frozen" with scenarios {
  set_time_limit(5m)
  two_worlds.run(play_after_an_invitation, worlds => {
    (mo, ann, bo) = (signed_in("admin"), regular("ann"), regular("bo"))
    (nia, ola) = (joined("nia"), joined("ola"))
    vouch_for(ann, nia)
    spam = start_topic(nia, "Spam")
    report_a_post(nia, [bo, ola])
    _ = worlds.secretly_either(
      owner: ann,
      outsiders: [bo, ola],
      () => mo.post_call(Server.moderating.remove(spam, "An advert")),
      () => mo.post_call(Server.moderating.remove(spam, "Rude")),
    )
    vouch_for(bo, nia)
  })
}

test "neither an author nor a sponsor can tell the other's reason for appealing" with scenarios {
  set_time_limit(5m)
  by_sponsor = each(false, true)
  two_worlds.run(play_after_an_invitation, worlds => {
    (mo, bo, nia) = (signed_in("admin"), regular("bo"), joined("nia"))
    vouch_for(bo, nia)
    spam = start_topic(nia, "Spam")
    cast.remove(mo, spam)
    (appellant, other) = if by_sponsor { (bo, nia) } else { (nia, bo) }
    report_a_post(mo, [copy other])
    _ = worlds.secretly_either(
      owner: appellant,
      outsiders: [other],
      () => appellant.post_call(Server.appealing.appeal(cast.removal(spam), "It's fine")),
      () => appellant.post_call(Server.appealing.appeal(cast.removal(spam), "A joke")),
    )
    cast.reject(mo, spam)
  })
}

test "not even the newcomer's next sponsor can tell that an appeal was made and rejected"
    with scenarios {
  set_time_limit(5m)
  two_worlds.run(play_after_an_invitation, worlds => {
    (mo, ann, bo, nia) = (signed_in("admin"), regular("ann"), regular("bo"), joined("nia"))
    vouch_for(bo, nia)
    spam = start_topic(nia, "Spam")
    cast.remove(mo, spam)
    vouch_for(ann, nia)
    report_a_post(mo, [ann])
    _ = worlds.secretly(owner: nia, outsiders: [ann], () => {
      cast.appeal(nia, spam)
      mo.post_call(Server.appealing.reject(cast.removal(spam), "An advert"))
    })

    expect cast.appeal(ann, spam) fails e and e.kind is :forbidden
  })
}

// Anyone can see that a vouch has ended and that a post has gone, so both happen in both worlds.
test "not even a moderator can tell a frozen vouch from one that was taken back" with scenarios {
  set_time_limit(5m)
  two_worlds.run(play, worlds => {
    nia = joined("nia")
    vouch_for(regular("ann"), nia)
    spam = start_topic(nia, "Spam")
    wait(day * 31, jumps: 1)
    (mo, ann, bo, ola) = (signed_in("admin"), signed_in("ann"), regular("bo"), joined("ola"))
    (clerk, _) = invited("clerk", :moderator)
    report_a_post(ann, [clerk, bo, ola])
    taking_back = Server.vouching.take_back(ann.send(Server.sponsors.mine()).current[0].id)
    removal = Server.moderating.remove(spam, "An advert")

    // Its deadline tells a moderator when a removal was made, so that's the same in both worlds.
    due = scenarios.now() + 1000
    _ = worlds.secretly_either(
      owner: ann,
      outsiders: [clerk, bo, ola],
      () => send_at(due, mo, removal),
      () => {
        ann.send(taking_back)
        send_at(due, mo, removal)
      },
    )

    expect bo.send(taking_back) fails e and e.kind is :forbidden
    cast.appeal(signed_in("nia"), spam)
    cast.reject(clerk, spam)
  })
}

fn send_at(due_ms: Int, sender: TestClient, call: ExportCall<()>) -> Reply {
  wait(Duration.from_ms(due_ms - scenarios.now()))
  sender.post_call(call)
}

// `two_worlds` only tries a write if it has seen one that works, so the next two each show it one.
fn play_after_an_invitation(scene: fn()) {
  play(() => {
    _ = invited("pia")
    scene()
  })
}

fn report_a_post(author: TestClient, reporters: [TestClient]) {
  jam = start_topic(author, "Jam")
  for reporter in reporters { _ = reporter.send(Server.reporting.report(jam, 0, "Sticky")) }
}

fn post_about(author: TestClient, title: Title) -> PostVersion {
  seen(author, start_topic(author, title)).value
}

fn decline(moderator: TestClient, version: PostVersion, reason: Reason) -> Reply {
  moderator.post_call(Server.moderating.decline(Seen.of(version), reason))
}

// A report keeps a copy of the words. So if they can, someone reports an earlier version, and then
// reports the post again once it's withdrawn.
fn withdraw_post_about(author: TestClient, title: Title) -> Reply {
  (pip, PostVersion { id, words }) = (joined("pip"), post_about(author, "Bread"))
  _ = pip.post_call(Server.reporting.report(id, 0, "Rude"))
  _ = author.send(Server.revising.reword(id, Edit.of(words, Wording {
    title,
    body: "About {title}",
  })))

  answer = author.post_call(Server.revising.withdraw(seen(author, id)))
  _ = pip.post_call(Server.reporting.report(id, 0, "Still rude"))
  answer
}

// Sends each write that says what a post's words are. The guess is right in just one of the worlds.
fn guess_at_latest_post(outsider: TestClient, author: TestClient) {
  author_id = id_of(author)
  id = author.send(Server.profiles.one(author_id, "")).posts[0].id
  guess = PostVersion { id, words: Wording { title: "Apples", body: "About Apples" } }
  _ = outsider.post_call(Server.revising.reword(id, Edit.of(guess.words, guess.words)))
  expect outsider.post_call(Server.reporting.report(id, 0, "Rude")).status() is 400..=499
  for call in [
    Server.revising.withdraw(Seen.of(guess)),
    Server.moderating.approve(Seen.of(guess)),
    Server.moderating.decline(Seen.of(guess), "No"),
    Server.appealing.appeal(cast.removal(id), "It's fine"),
    Server.reporting.dismiss(Seen.of(Complaint { post_id: id, digest: "" })),
    Server.vouching.lend(Seen.of(Stake { newcomer_id: author_id, waiting: [guess] })),
  ] {
    expect outsider.post_call(call).status() is 400..=499
  }
}

// List what a lower role may use after `except`, so that a route that's added later is refused too.
const only_for_admins = """
  /_calls/people/* except /_calls/people/list /_calls/people/invite /_calls/people/withdraw
  /_calls/people/set_disabled /_calls/people/name_regular
  """

// A vouch can only be taken back after a month. That passes before either user is set up, since it
// would end the first one's sessions.
fn play_a_month_in(scene: fn()) {
  play(() => {
    for name in access_test.names {
      sponsor = regular(name)
      for newcomer in ["quiet-{name}", "silent-{name}"] { vouch_for(sponsor, joined(newcomer)) }
    }

    wait(day * 31, jumps: 1)
    scene()
  })
}

// This is called for each of two users, on one server. If the test can't make an export work, it
// prints a line to add here, and a release waits for that.
fn set_up_users(name: Str) -> Customer {
  (first_session, signed_out, admin) = (signed_in(name), joined("old-{name}"), signed_in("admin"))
  new_password = Server.account.change_password("a-password", "another-password")
  user = first_session.with_login(first_session.post_call(new_password))
  expect signed_out.post("/_calls/sign_out", "").status() == 204
  ((clerk, clerk_id), (leaver, leaver_id)) =
    (invited("clerk-{name}"), invited("left-{name}", :moderator))
  admin.send(Server.people.set_role(clerk_id, :moderator))
  (newcomer, vouched) = (joined("new-{name}"), joined("vouched-{name}"))
  user.send(Server.vouching.take_back(user.send(Server.sponsors.mine()).current[0].id))
  vouch_for(user, vouched)
  _ = start_topic(newcomer, "Waiting {name}")
  _ = (newcomer.send(Server.reading.my_waiting_posts()), vouched.send(Server.home.standing()))
  admin.send(Server.people.invite("asked-{name}", "asked-{name}@example.com", :member))
  draft = start_topic(user, "Draft {name}")
  set_body(user, draft, "Second thoughts of {name}")
  user.send(Server.revising.withdraw(seen(user, start_topic(user, "Mistake {name}"))))
  removed =
    ["Appealed", "Rejected", "Overturned", "Removed"].map(it => start_topic(user, "{it} {name}"))
  for id in removed { cast.remove(admin, id) }
  for id in removed[..2] {
    cast.appeal(user, id, reason: Reason.of("Unfair to {name}") else panic("it's short"))
  }

  cast.reject(admin, removed[1])
  cast.overturn(admin, removed[2])
  Customer {
    people: [user, vouched, copy newcomer],
    staff: [copy admin, copy clerk],  // They may see every user's data.
    staff_only: [
      "/_calls/people/*",
      "/_calls/moderating/*",
      "/_calls/overturning/*",
      "/_calls/appealing/* except /_calls/appealing/appeal",
      "/_calls/reporting/* except /_calls/reporting/report",
    ],
    refused: [
      (signed_out, "/_calls/home/me"),
      (newcomer, "/_calls/vouching/* /_calls/sponsors/*"),
      (clerk, only_for_admins),
    ],
    leavers: [(leaver, admin.new_call(Server.people.set_disabled(leaver_id, true)))],
  }
}
