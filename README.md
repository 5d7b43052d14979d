# Vouch

A forum where a newcomer skips the approval queue when a regular vouches for them and takes on the
risk. Each regular has two vouches. One comes back when its newcomer has five posts that have stood
for a week, and is frozen for a month if a moderator removes one of their posts first. A removal also
restarts the newcomer's count. The author or the sponsor can appeal it, and a moderator can
overturn it.

Around that are boards, search, editing, quotes, reports, profiles and an inbox. SPEC.md is the
brief, and NOTES.md has the rules.

## Starting it

    ADMIN_EMAIL=you@example.com ADMIN_PASSWORD=choose-a-long-one stet run --watch

Open http://127.0.0.1:8081 and sign in. You're the first moderator and the first regular. Anyone
else can create an account, with a code that `stet run` prints in place of mailing it. To get a new
forum going, open a few people's profiles under Members and make them regulars. The server also
starts with no settings, but then nobody can approve or vouch until there's an admin.

`stet prove` and `stet test --scripts` check it. The tests and `--watch` need Node 22.15 or later,
the tests of layout and of how links read need Chromium, and the scripts need Python 3.9.

## Links

An address in a post that starts with http:// or https:// is a link. It ends before the first of these:

- a space of any kind, or an invisible character
- <, > or ", or any punctuation mark that isn't ASCII
- a ) or ] that closes nothing opened in the link

Any . , ; : ! ? or ' at its end is then left off. Letters of every script stay in.

That rule can't always tell an address from what follows it. An address that really has one of those
characters, such as the dash in `/wiki/Bose–Einstein`, is cut short unless that's percent-encoded. And
a word, a symbol or an emoji that follows with no space is taken in, as in `https://example.com/を見て`.

An address reads from left to right on every screen, in a title too, whatever is around it. It wraps
like any other text, unless its post has a right-to-left script or a character that sets the direction
of text. Then it has a box of its own. In a post whose addresses have over 100 parts in a right-to-left
script, that takes invisible marks, so copy such a link by its menu and not as text.

## Its limits

- One member can write 100 posts a day and have 30 reports open. Many accounts, or many days, can
  still fill the server.
- Nothing erases posts, even those that were withdrawn or removed.
- The page goes by its device's clock to stop offering Appeal. The server goes by its own, and so
  does a frozen vouch's link.
- Editing a post doesn't take its old words out of quotes. Only removing or withdrawing it hides those.
- Calls aren't limited, so one account can make as many as it likes.
- Look-alike letters make a different name, so "Admin" with a Cyrillic А is free. They can disguise a
  link's host too. And a Hebrew name with digits at its start is drawn like one with them at its end.
- The field in which an author types or edits a post shows its words as the browser orders them. Only
  a post's addresses are drawn with care, and not one in a name or a reason.
- A post's old words aren't kept, so a report that's marked doesn't have those that Report was pressed
  on. The server takes the page's word for which version that was.

## What's proved

No request or background job can break these rules. The server also checks each change before saving
it. A removal *stands* until it's overturned. It *holds* a frozen vouch if it froze it, or if it came
later and is of a post that the same newcomer wrote before the freeze.

- A newcomer has one sponsor at most, and loses that sponsor on becoming a regular.
- A regular never has more than two vouches lent or frozen, so those and the free ones add up to two.
- Only a regular lends a vouch, only their own, and only to a newcomer. It can't be backdated.
- A lent vouch comes back only when five posts have stood for a week, its sponsor takes it back, or
  its newcomer is no longer a member (see below).
- A sponsor can take a vouch back only once it has been lent for 30 days, and the newcomer has
  published and edited nothing in the last 30.
- Only posts published after a newcomer's latest standing removal count toward their five. Editing
  an earlier one doesn't make it count. A removal can't be backdated.
- A removal leaves the post's author with no sponsor, and freezes the vouch that was lent to them.
  If that had been earned back, it's returned instead. Nothing else freezes a vouch.
- A freeze is set for 30 days. It's never repeated or lengthened. It ends early only when the last
  removal that holds it is overturned, and never by its own sponsor.
- A removed post comes back only when a moderator overturns that very removal, and never one of
  their own post or holding their own vouch. Only `overturning.overturn` does that.
- A removal is appealed once at most, within 14 days, by its author or a sponsor whose vouch it holds.
- An appeal stays open until its removal is overturned, which always closes it, or a moderator
  rejects it. The moderator named on the removal can't reject it, unless they're an admin. That a
  removal names the one who made it is only tested.
- A newcomer with no sponsor is published only by a moderator, and can't then change the words. A
  new post by a regular or a vouched newcomer never waits.
- A waiting post is published only when a moderator approves that very post, or its author is
  vouched for or becomes a regular.
- Nobody writes more than 100 posts on a day, or opens a report while they have 30 open.
- A newcomer with no sponsor can't add a post once 30 of that day's are counted as waiting or
  withdrawn. Counting those is only tested.
- Only a moderator closes a report, and withdrawing a post closes none. Only its reporter replaces it.
- A post's week starts when it's published. New words or an overturned removal restart it, and
  nothing else does.
- Only its author writes a post. Only a moderator declines or removes one. One that's declined or
  withdrawn stays gone.
- A quote has just the first 200 characters that its post had when the reply was sent, and that post
  was then published in the same topic. It's never added later, changed or deleted.
- Each edit raises its post's count of edits, and nothing else changes that. A quote has the count
  from when it was taken.
- Becoming a regular takes five posts that have stood for a week, or a moderator who names that very
  person.
- The job that makes a newcomer a regular is always set for just when five posts will have stood.
  Once they have, no edit or removal sets the newcomer back, however late that job is.
- Only `moderating.approve` approves a post. A regular is only named by `people.name_regular`, by
  giving or inviting someone to a role above a member's, or by ADMIN_EMAIL.
- Nobody takes a name that another member is found to have. Finding that member, and which names
  count as the same, are only tested.

A server that refused everything would keep those rules, so these are proved too.

- When its job runs, a vouch that's been earned comes back and its newcomer becomes a regular, and
  one whose freeze is over thaws.
- A regular or a vouched newcomer can always start a topic or reply to a published one, until they've
  written that day's 100. If the reply has a quote, that has to be accepted too.
- A quote is refused just when its post isn't published in that topic, or has been edited since the
  version that the page sent. Otherwise it's saved with the reply, which waits, counts and is limited
  just like one without.
- Anyone can report another's published post if they have under 30 open, or are replacing a report.
  No edit stops that.
- A report of a published post is saved with its reason and the words that the post has then. It's
  marked just when the post has been edited since the version that the page sent.
- Withdrawing an invitation leaves no vouch lent to it.
- The check of who may be vouched for never turns down a regular with a free vouch, if the newcomer
  is still a member and has no sponsor. Lending a vouch publishes all that the newcomer had waiting.
- Any published post can be removed, and a sponsor can take back a vouch after the month of silence.
- Every appeal, rejection and overturning that the rules allow is accepted, and one that names an
  earlier removal of the post is refused.
- Overturning puts the post up, and frees each vouch that the removal held, unless another holds it.
  That one keeps its thaw date. If five posts have then stood, the newcomer is a regular at once.
- Approving or declining changes just the post that was chosen, and a removal takes down no other.

Posts, quotes, reports and appeals are each read through one function, and who gets them is proved.

- A post's words go to just those who may read it, as NOTES.md lists. So a removed post goes just to
  its author, the moderators and a sponsor whose vouch it holds.
- A quote goes to just those who may read the quoted post, and also the reply or an open report of it.
- A report goes only to moderators, and an appeal's reason just to them and whoever gave it.

The rules ask some of the same questions as the code, such as how many vouches are in use, whether
five posts have stood, which removals hold a vouch, and who is a regular, a moderator, sponsored or
silent. Each of those answers is proved to match a second, plainer definition that shares none of its
code.

### Where the proofs stop

- They cover calls that return. A call that panics saves nothing, and that none does is only tested.
- They don't cover saving what was typed. That a post or an edit is saved with the words that were
  sent is only tested. So is that an appeal, once accepted, is saved at all.
- They take the store's word for how tables and indexes work, and the server's for the time and for
  who is calling. Which came first, a post, a removal or a freeze, goes by that clock.
- They can't see into the accounts. That a vouch is freed for a withdrawn invitation, and not for a
  disabled member, is checked on every change.
- A report holds a copy of its post. That moderators see that copy of a withdrawn post, and no later
  version, is only tested.
- They're about changes. Of the rows that another release saved, a start checks only that each
  newcomer has one sponsor and each regular two vouches.

## What's only tested

- That each job is woken at the time that's saved for it, even across a restart.
- That the other allowed requests are accepted: lending a vouch, approving, declining,
  editing, withdrawing, renaming, posting without a sponsor, closing reports, and replacing a report
  of a withdrawn post.
- That a decision is refused if the post was edited after it was read.
- That the page sends the count of edits from when Quote was pressed, and shows a quote with the
  right words, name, link, "…" and marks. Also that search and the inbox ignore quotes.
- That the page sends the count of edits from when Report was pressed, and that the reporter and the
  moderators are shown the mark.
- Which names are refused, and where a link ends. Both are tried with every invisible character.
- How an address is drawn, in Chromium alone. test/link_direction.py checks that it reads as where it
  leads, and test/link_wrapping.py that it wraps like other text and keeps its punctuation. Both go
  through the screens with test/tour.py, and test/candidate_card.py tries the card on a phone.
- That a reader's posts stay on their screen, and that the links reach every post. src/scenes/paging.tests
  tries that over random histories, as a regular, a newcomer and a moderator.
- That an overturned post is in its old place, lists its topic again and isn't announced, and who is
  told of a decision.
- That the longest text that fits in a request slows no query, quote, report or appeal, by test/largest_inputs.py.
- That it all adds up to the brief. src/scenes/histories.tests compares the server with a plain
  model, over random histories in which people join, post, reply, quote, edit, withdraw, report,
  vouch and appeal, and are invited, moderated and disabled. Those come within 20 seconds of deadlines.
- That each query asks as the person who is signed in, and that nobody can use another's vouch or post.
- That no reply to an outsider depends on a secret: the words of a waiting, declined or removed
  post, a withdrawn post's unless they were reported, a quote of or in a hidden post, a moderator's
  reason, whether a vouch is frozen, an appeal, a report or an email address. These tests don't
  compare how long a reply takes, and they list the writes that they couldn't try.
- People acting at once, screens that are out of date, lost replies and crashes.
- The inbox, reports, the tray of appeals, search, names and accounts, and everything on the page. That the widest names
  fit is tested in Chromium, at three widths.

That a start frees the vouches which an earlier release left with withdrawn invitations was only
tried by hand, on that release's data. So was appealing and overturning a removal that an earlier
release saved, quoting a post that one saved, and signing in, posting, being vouched for and renaming
under a name that one allowed.

## Finding your way

- src/state.stet lists the tables and the rules. The rows are in src/rows/, and the rules' bodies in src/rules/.
- src/lookups.stet has the questions that the rules share with the code, and src/tallies.stet the counts that they're proved against.
- src/rows/ruling.stet is how the rules know that a moderator meant to approve a post, overturn a removal or name a regular.
- src/access.stet says who may see and do what.
- src/vouching.stet lends a vouch, src/standing.stet returns it, and src/freezing.stet freezes it.
- src/appealing.stet makes and rejects appeals, and src/overturning.stet undoes a removal.
- src/posting.stet takes a quote, src/rules/quote_rules.stet checks it, and src/shown.stet shows or hides it.
- src/paging.stet cuts a topic into pages, and site/src/topic_screen.stet keeps a reader on theirs.
- share/links.stet finds a post's links, and site/src/post_text.stet draws them. Use its PostText
  for any of a post's words, and add a new dialog, or a screen whose address has an id, to test/tour.py.
- site/src/ is the page, and share/ has what both sides use, such as the boards.
- Tests sit beside the code that they test, and those that cross features are in src/scenes/.

The page uses Stet's look, data tables, dialogs, menus, tabs, toasts, avatars and icons. The topics
are a list and not a data table, since each is a title with an excerpt, in one fixed order. The
progress rings are drawn by hand, since there's no part for charts.

All the rows are held in memory, and a search reads every published post. With 12,000 posts, that
took about 15 ms. Admins give out roles, and any admin can demote or disable another.

## Putting it online
Stet's pages are experimental, and `stet doc KNOWN.pages` lists their known bugs.

For a hosting service, run `stet release --verify --target x86_64-linux-gnu` and then `stet deploy docker`, which adds a Dockerfile and out/backup. Ship everything in out/, and give it these settings. `stet doc DEPLOY BACKUPS` has the rest.
- HOST=0.0.0.0 serves other machines, and PORT is 8080 by default. HOSTS lists the names that people call it by, separated by commas, such as notes.example.com or a router's nas.lan or nas.fritz.box. The server refuses any other, apart from an address or a local name such as localhost.
- STET_BEHIND_PROXY=https says that a proxy in front of it handles TLS. With no proxy, as on a local network, set it to `none`. Passwords and cookies then travel unencrypted.
- DATA is the folder that it saves in, which has to be on a disk that lasts. After the first start, set DATA_THERE=1, so that it won't start empty if that disk is missing. Back it up with `out/backup --from FOLDER --to NEW_FOLDER`, and never with cp.
- ADMIN_EMAIL and ADMIN_PASSWORD add an admin. Use an address that's yours, since its mail can reset the password. If no admin can sign in, a new address adds another. They're called Admin, or if that's taken, Admin 2 and so on.
- SMTP is the mail relay's HOST:PORT, and SMTP_LOGIN is user:password@HOST if it needs a login. MAIL_FROM is the sender's address, and SITE_URL is where a mail's links lead.
