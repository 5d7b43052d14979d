# Vouch

A forum where a newcomer skips the approval queue when a regular vouches for them and takes on the
risk. Each regular has two vouches. One comes back when its newcomer has five posts that have stood
for a week, and is frozen for a month if a moderator removes one of their posts first.

Around that are boards, search, editing, reports, profiles and an inbox. SPEC.md is the brief, and
NOTES.md has the rules and the open questions.

## Starting it

    ADMIN_EMAIL=you@example.com ADMIN_PASSWORD=choose-a-long-one stet run --watch

Open http://127.0.0.1:8081 and sign in. You're the first moderator and the first regular. Anyone
else can create an account, with a code that `stet run` prints in place of mailing it. To get a new
forum going, open a few people's profiles under Members and make them regulars. The server also
starts with no settings, but then nobody can approve or vouch until there's an admin.

`stet prove` and `stet test --scripts` check it. The tests and `--watch` need Node 22.15 or later.

## What's proved

No mutation or job can break these rules. They're also checked on every change as the server runs.

- A newcomer has one sponsor at most, and loses that sponsor on becoming a regular.
- A regular never has more than two vouches lent or frozen, so those and the free ones add up to two.
- Only a regular lends a vouch, only their own, and only to a newcomer.
- A lent vouch comes back only after five posts have stood for a week, or if its sponsor takes it
  back after 30 days of silence.
- A removal leaves the post's author with no sponsor. A vouch is frozen only by the removal of its
  own newcomer's post, and not once it's been earned back.
- A freeze is set for 30 days. It's never repeated, lengthened or ended early.
- A newcomer with no sponsor is published only by a moderator, and can't then change the words.
- Only its author writes a post. Only a moderator declines or removes one, and it stays gone.
- Becoming a regular takes five posts that have stood for a week, or a moderator.

Two more things are proved of single functions. The one that decides on a vouch accepts every fair
offer. And the only two that can open a saved post or report never give it to a reader who
shouldn't see it (NOTES.md says who may).

## What's only tested

- That vouches do come back and thaw on time, even across a restart. The proofs only say "never early".
- That the indexes find the right rows when a sponsor's vouches and a newcomer's posts are counted.
  Long random histories are compared with a plain model of the brief, in src/scenes/model.tests.
- That an edit restarts a post's week, and the one-line helpers that say who is a moderator, who is a
  regular and who skips the queue, which the rules share with the code.
- That each query asks as the person who is signed in, and that no count or search gives away a
  hidden post, a report or an email address.
- People acting at once, screens that are out of date, lost replies and crashes.
- The inbox, reports, search, names and accounts, and everything on the page.

## Finding your way

- src/state.stet lists the tables and the rules. The rows are in src/rows/, and the rules' bodies in src/rules/.
- src/access.stet says who may see and do what.
- src/vouching.stet lends a vouch, src/standing.stet returns it, and src/freezing.stet freezes it.
- site/src/ is the page, and share/ has what both sides use, such as the boards.
- Tests sit beside the code that they test, and those that cross features are in src/scenes/.

The page uses Stet's look, data tables, dialogs, menus, tabs, toasts, avatars and icons. The topics
are a list and not a data table, since each is a title with an excerpt, in one fixed order. The
progress rings are drawn by hand, since there's no part for charts.

All the rows are held in memory, and a search reads every published post. With 12,000 posts, that
took about 15 ms. Admins give out roles, and any admin can demote or disable another.

## Putting it online
Stet's pages are experimental, and `stet doc KNOWN.pages` lists their known bugs.

For a hosting service, run `stet release --verify --target x86_64-linux-gnu` and then `stet deploy docker`, which adds a Dockerfile and out/backup. Ship everything in out/, and give it these settings. `stet doc DEPLOY BACKUPS` has the rest.
- HOST=0.0.0.0 serves other machines, and PORT is 8080 by default. HOSTS lists the names that people call it by, separated by commas, such as notes.example.com or a router's nas.lan or nas.fritz.box. The server refuses any other, apart from an address or a local name such as localhost.
- STET_BEHIND_PROXY=https says that a proxy in front of it handles TLS. With no proxy, as on a local network, set it to `none`. Passwords and cookies then travel unencrypted.
- DATA is the folder that it saves in, which has to be on a disk that lasts. After the first start, set DATA_THERE=1, so that it won't start empty if that disk is missing. Back it up with `out/backup --from FOLDER --to NEW_FOLDER`, and never with cp.
- ADMIN_EMAIL and ADMIN_PASSWORD add an admin. Use an address that's yours, since its mail can reset the password. If no admin can sign in, a new address adds another.
- SMTP is the mail relay's HOST:PORT, and SMTP_LOGIN is user:password@HOST if it needs a login. MAIL_FROM is the sender's address, and SITE_URL is where a mail's links lead.
