# Vouch

Vouch is a forum for a community that wants to welcome strangers without leaving every first post to
its moderators. A newcomer's posts wait in a queue, unless a regular vouches for them and takes on the
risk.

Each regular has two vouches to lend. One comes back when its newcomer has five posts that have stood
for a week, and the newcomer is then a regular too. If a moderator removes one of their posts first,
the vouch is frozen for a month, and the newcomer returns to the queue. The author or the sponsor can
appeal a removal, and a moderator can overturn it.

The forum also has boards, search, editing, quotes, reports, profiles and an inbox. SPEC.md is the
brief, and NOTES.md has the rules in full.

## Trying it

Start the server from this folder. It keeps what it saves in data/.

    ADMIN_EMAIL=you@example.com ADMIN_PASSWORD=choose-a-long-one stet run

1. Open http://127.0.0.1:8080, and sign in with that address and password. You're called Admin, and
   you're the first moderator and the first regular.
2. Open the same address in a private window, and press **Create an account**. Enter the email
   `nia@example.com`, the name `Nia` and the password `another-long-one`, and press **Join**.
3. No mail is sent, so look in the terminal for the code under "Your code to join". Enter that, and
   press **Join** again.
4. As Nia, press **Start a topic**. Give it the title `Hello` and the words `I bake rye bread.`, and
   press **Post topic**. Her post says "Waiting for a moderator", and the forum doesn't list it.
5. In your own window, open **Vouches**. Nia is under "Who needs a sponsor". Press **Vouch** on her
   card, and then **Lend my vouch**.
6. You now have "1 free · 1 lent · 0 frozen". Open **Forum**, and Hello is listed. Her post says
   "Vouched for by Admin", and her next one will appear at once.

To get a real forum going, open a few people's profiles under Members and make them regulars. The
server also starts with no settings, but then nobody can approve or vouch until there's an admin.

`stet prove` and `stet test --scripts` check the program. `stet run --watch` rebuilds it as you edit,
and serves it on port 8081. The tests and `--watch` need Node 22.15 or later, the tests of layout need
Chromium, and the scripts need Python 3.9.

## What's proved, and what's only tested

What's *proved* holds for every request and background job. What's *only tested* has been tried on
examples, or on random histories.

### The brief's promises

These are proved.

- A post by a newcomer who has no sponsor is published only once a moderator approves it, or its author
  is vouched for or becomes a regular. A vouch publishes all that they had waiting, and their new posts
  don't wait.
- Only a regular lends a vouch, only their own, and only to a newcomer.
- A newcomer has one sponsor at most.
- A regular's free, lent and frozen vouches always add up to two.
- Once five of a newcomer's posts have stood for a week, a job returns their sponsor's vouch and makes
  them a regular. An edit restarts a post's week, and a removal restarts the count.
- If one of the newcomer's posts is removed first, they lose their sponsor, and the vouch is frozen for
  30 days. Nothing else freezes a vouch, and further removals never repeat or lengthen a freeze.
- A job thaws the vouch once those 30 days are over. Only overturning the removals behind it frees it
  sooner.
- A loan ends in no other way, unless its sponsor takes it back after 30 days of silence, or its
  newcomer is no longer a member.

These parts of the brief are only tested.

- Each of those jobs is woken at the right time, even across a restart.
- A vouch that the rules allow is accepted.
- Two regulars who offer at the same moment are served one after the other, as the proofs assume.
- Regulars see who needs a sponsor, and how their own newcomers are doing.

### The rest of the forum

These are proved too.

- Only its author writes a post, and only a moderator declines or removes one. A post that's declined
  or withdrawn stays gone.
- A newcomer becomes a regular only by five posts that have stood, or on a moderator's word.
- Nobody writes more than 100 posts on a day, or opens a report while they have 30 open. Within those
  limits, a regular or a vouched newcomer can always start a topic or reply to a published one, unless
  the reply's quote is refused. And anyone can report another's published post.
- A removal is appealed once at most, within 14 days, by the author or a sponsor whose frozen vouch it
  holds. Only a moderator overturns one, and never of their own post or holding their own vouch. Every
  appeal, rejection and overturning that the rules allow is accepted.
- A quote is the first 200 characters that its post had when the reply was sent, and never changes.
- A report of a published post is saved with the post's words, and says whether they were edited after
  the version that the page sent. Only a moderator closes it.
- The functions that give out a post, a quote, a report or an appeal's reason give it only to those who
  may read it, as NOTES.md lists.

These are only tested.

- A post or an edit is saved with the words that were sent, an appeal that's accepted is saved, and a
  removal names the moderator who made it.
- The other requests that the rules allow are accepted, such as approving, editing and withdrawing. One
  from a screen that's out of date is refused where NOTES.md says so.
- Each query asks as the person who is signed in, and no answer to an outsider depends on a hidden post
  or another secret. Those tests don't compare how long an answer takes.
- Names are told apart as NOTES.md says, and a newcomer's waiting and withdrawn posts are counted
  rightly toward their limits.
- Accounts, search, the inbox, a topic's pages and every screen work as described. How addresses are
  drawn is tested in Chromium alone.
- Lost replies and crashes do no harm, and the longest text that fits in a request slows no query.
- It all adds up. src/scenes/histories.tests compares the server with a plain model of the rules, over
  long random histories.

### Where the proofs stop

The proofs cover calls that return. A call that panics saves nothing, and that none does is only tested.
They take the store's word for how tables work, and the server's for the time and for who is calling.
They can't see into the accounts, so it's checked on every change that a vouch is freed for a withdrawn
invitation, and not for a disabled member. They're also about changes, so of the rows that another
release saved, a start checks only that each newcomer has one sponsor and each regular two vouches.
Opening an earlier release's data has only been tried by hand.

## Its limits

There are two known bugs.

- If you press Quote while your last reply is still being sent, the new quote is dropped without a word.
- A name or a title with right-to-left text can scramble the forum's own words beside it. In the list
  of topics, such a name can land between "3" and "replies".

Readers and writers may meet these.

- Search wants the exact phrase, so "rye bread" doesn't find "Bread made with rye".
- Editing a post doesn't take its old words out of quotes. Only removing or withdrawing it hides those.
- A newcomer with no sponsor can't edit or take down their own post once it's approved.
- A title or a reply can be wholly invisible.
- Look-alike letters make a different name, so "Admin" with a Cyrillic А is free. They can disguise a
  link's host too, and a Hebrew name with digits at its start is drawn like one with them at its end.
  A name is also free the moment that its owner changes it.
- The inbox keeps the latest 100 notices, so a run of replies can push out the news of a decision.
- An address in a name, in a reason or in the field where an author types may be drawn in a misleading
  order. Only those in a post are protected.

Sponsors may meet these.

- A sponsor isn't told of a second removal that holds their frozen vouch. The deadline that it shows
  can also be later than the thaw, after which they can't appeal.
- The page goes by its device's clock to stop offering Appeal. The server goes by its own, and so does
  a frozen vouch's link.
- A sponsor can take a vouch back while a report is open, and the removal that follows costs them nothing.

Moderators may meet these.

- A post's old words are kept only in its open reports. A removal closes those, so an appeal is judged
  on the latest words. If a post is edited while a report is being written, that has the new words,
  and the server takes the page's word for which version Report was pressed on.
- Each of the moderators' lists shows 50 posts, with no second page. Removing one post takes its
  author's others off "Skipped the queue".
- "Make a regular" publishes all that the person has waiting, even what nobody has read.
- Disabling someone stops no clock and leaves any vouch as it is, so they can still become a regular.
- A moderator can close the reports of their own post. They can also overturn a removal when that makes
  their own newcomer a regular, and so returns their vouch. Any admin can demote or disable another.

Whoever runs the server should know that all the rows are held in memory, and that no post is ever
erased. Calls aren't limited, so one busy account can fill the server, and many reports of long posts
make the queue slow to load. A search reads every published post, which took about 15 ms for 12,000.

## Links

An address in a post that starts with http:// or https:// is a link. It ends before the first of these:

- a space of any kind, or an invisible character
- <, > or ", or any punctuation mark that isn't ASCII
- a ) or ] that closes nothing opened in the link

Any . , ; : ! ? or ' at its end is then left off. Letters of every script stay in.

That rule can't always tell an address from what follows it. An address that really has one of those
characters, such as the dash in `/wiki/Bose–Einstein`, is cut short unless that's percent-encoded. And
a word, a symbol or an emoji that follows with no space is taken in, as in `https://example.com/を見て`.

If a post's addresses have over 100 parts in a right-to-left script, they're drawn with invisible
direction marks, so copy such a link by its menu and not as text.

## Finding your way

- src/state.stet lists the tables and the rules. The rows are in src/rows/, and the rules' bodies in src/rules/.
- src/lookups.stet has the questions that the rules share with the code, and src/tallies.stet the counts that they're proved against.
- src/rows/ruling.stet is how the rules know that a moderator meant to approve a post, overturn a removal or name a regular.
- src/access.stet says who may see and do what.
- src/vouching.stet lends a vouch, src/standing.stet returns it, and src/freezing.stet freezes it.
- src/appealing.stet makes and rejects appeals, and src/overturning.stet undoes a removal.
- src/posting.stet takes a quote, src/rules/quote_rules.stet checks it, and src/shown.stet shows or hides it.
- src/reporting.stet takes reports, and src/rows/report.stet says when an edit overtakes one.
- src/rows/post.stet gives a post its place in its topic, src/paging.stet cuts a topic into pages, and
  site/src/topic_screen.stet keeps a reader on theirs.
- src/names.stet says which names someone may take.
- share/links.stet finds a post's links, and site/src/post_text.stet draws them. Use its PostText
  for any of a post's words, and add a new dialog, or a screen whose address has an id, to test/tour.py.
- site/src/ is the page, and share/ has what both sides use, such as the boards.
- Tests sit beside the code that they test, and those that cross features are in src/scenes/. Their
  shared helpers are in src/cast.tests, and those of the scripts in test/forum.py.

The page uses Stet's look, data tables, dialogs, menus, tabs, toasts, avatars and icons. The topics
are a list and not a data table, since each is a title with an excerpt, in one fixed order. The
progress rings are drawn by hand, since there's no part for charts.

## Putting it online
Stet's pages are experimental, and `stet doc KNOWN.pages` lists their known bugs.

For a hosting service, run `stet release --verify --target x86_64-linux-gnu` and then `stet deploy docker`, which adds a Dockerfile and out/backup. Ship everything in out/, and give it these settings. `stet doc DEPLOY BACKUPS` has the rest.
- HOST=0.0.0.0 serves other machines, and PORT is 8080 by default. HOSTS lists the names that people call it by, separated by commas, such as notes.example.com or a router's nas.lan or nas.fritz.box. The server refuses any other, apart from an address or a local name such as localhost.
- STET_BEHIND_PROXY=https says that a proxy in front of it handles TLS. With no proxy, as on a local network, set it to `none`. Passwords and cookies then travel unencrypted.
- DATA is the folder that it saves in, which has to be on a disk that lasts. After the first start, set DATA_THERE=1, so that it won't start empty if that disk is missing. Back it up with `out/backup --from FOLDER --to NEW_FOLDER`, and never with cp.
- ADMIN_EMAIL and ADMIN_PASSWORD add an admin. Use an address that's yours, since its mail can reset the password. If no admin can sign in, a new address adds another. They're called Admin, or if that's taken, Admin 2 and so on.
- SMTP is the mail relay's HOST:PORT, and SMTP_LOGIN is user:password@HOST if it needs a login. MAIL_FROM is the sender's address, and SITE_URL is where a mail's links lead.
