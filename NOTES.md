# Notes

## Open questions
None.

## Rules that always hold

### Who may see and do what
- A **visitor** can join or sign in, and sees nothing else.
- A **newcomer** reads what's published, posts, and reports posts. Everyone who joins starts as one.
- A **regular** also vouches, and sees how far along each newcomer is, and the posts that are
  waiting, since a vouch would publish them.
- A **moderator** is a regular who also approves, declines and removes posts, overturns removals,
  reads reports and appeals, names regulars, and invites and disables members.
- An **admin** is a moderator who also gives out roles.
- A waiting post is hidden from other newcomers. A declined post can be read only by its author and
  the moderators, and a withdrawn one only by its author, apart from the words that an open report
  was about.
- A removed post is read only by its author, the moderators and a sponsor whose vouch it holds.
- A quote is read only by those who may read both the post that it quotes and the reply, or an open
  report of the reply. So it doesn't outlive that post's removal or withdrawal: everyone else is told
  only that the post was taken down, until a removal is overturned.
- A reply's quote is among the words that an open report was about, so the moderators still see it
  with the reports of a reply that's been withdrawn.
- An appeal's reason is read only by whoever gave it, and the moderators.
- Only moderators see email addresses. Only they can read a report, or close one.

### Vouches
- A newcomer has one sponsor at most, even if two offer at the same moment.
- A regular's free, lent and frozen vouches always add up to two.
- Only a regular can lend a vouch, only their own, and only to a newcomer.
- A lent vouch comes back when its newcomer has five posts that have stood for a week. The only
  other ways are for its sponsor to take it back after the newcomer has been silent for a month, and
  for the newcomer's invitation to be withdrawn, which frees it at once.
- If a moderator removes one of the newcomer's posts first, the vouch is frozen for a month, and the
  newcomer returns to the queue. Nothing else freezes a vouch.
- Several removals under the same vouch freeze it only once. A freeze is never lengthened.
- A frozen vouch is *held* by the removal that froze it, and by each later removal of a post that
  the same newcomer wrote before that freeze. No vouch is freed early while a standing removal
  holds it.

### Appeals
- A removed post comes back, or a freeze ends early, only when a moderator overturns a removal, and
  never one of their own post or holding their own vouch. That goes for admins too.
- Overturning frees at once each vouch that the removal held, unless another holds it.
- A removal can be appealed once, until 14 days after it, by the post's author or by a sponsor whose
  vouch it holds. A decline can't be.
- An appeal stays open until a moderator rejects it or overturns the removal. The one who removed
  the post can't reject it, unless they're an admin.

### Quotes
- A quote has only words that its author really wrote in that post. Nobody can forge or alter one.
- A reply quotes one post at most, which is in its own topic and published when the reply is sent.
- A quote is the post's first 200 characters as they were then, without its title or its own quote.
  The reply is refused if the post was edited after Quote was pressed.
- A reply with a quote waits, counts and is limited just like one without.

### Posts and people
- Nothing by a newcomer who has no sponsor is published unless a moderator approves it, or
  overturns its removal.
- A waiting post is published only when it's approved, or its author is vouched for or becomes a
  regular. No other action of a moderator's publishes one.
- A new post by a regular or a vouched newcomer is published at once.
- Nobody writes more than 100 posts on a day (in UTC), whatever becomes of them.
- Nobody opens a report while they have 30 open. They can always replace one of those.
- In a topic, nothing that's done to another post takes the one that someone is reading off their
  screen. "Earlier posts" and "Later posts" reach every post.
- A report never passes off other words as the ones that were reported, and no edit keeps a post
  from being reported.
- Nobody takes a name that another member has, and no invisible character lets them.
- On every screen that shows any of a post's words, its title too, each address in them reads as
  where it leads, whatever is around it.
- A link in an ordinary sentence isn't parted from the punctuation that touches it, while there's room
  for both on a line.
- Only its author can write or change a post's words.
- A post's week starts when it's published, and not when it's written. Only an edit restarts it,
  or an overturned removal, which publishes it afresh.
- Only a moderator can decline or remove a post. One that's declined or withdrawn stays gone.
- A newcomer becomes a regular only by five posts that have stood for a week, or on a moderator's
  word, which is naming them one or making them a moderator or an admin. Once five have stood,
  nothing sets them back. A regular stays one, and has no sponsor.
- Each removal restarts a newcomer's count, with a sponsor or without. No post that was published
  before their latest standing removal helps to make them a regular, or to earn a vouch back.

## Other rules
- A week is 7 times 24 hours, and a month is 30 times 24 hours.
- People can change their names, but nobody can take one that another member has, even a disabled
  one, whatever its case, spacing, style of letter or invisible characters. A name that's wholly
  invisible is refused. U+FFF9 to U+FFFC count as invisible. Look-alike letters, such as a Cyrillic
  А, make a different name.
- A name is refused, even if it copies nobody, if it has a direction mark (U+200E, U+200F or U+061C)
  or a character that overrides the direction of its text. So is one in a right-to-left script with
  an invisible character that could reorder it, such as U+FFFC, a Hangul filler or a thin space.
  Joiners, and ordinary and no-break spaces, are allowed.
- Someone whose name an earlier release allowed can carry on with it, and can change it.
- In an *ordinary* post, which has no right-to-left script and no character that sets the direction
  of text, an address wraps and is cut short like any other text.
- A dash or the like that touches a link stays with it, and with any word that it's part of. If those
  don't all fit on a line, they break like one long word.
- In a post that isn't ordinary, an address is drawn from left to right in a box of its own, with a
  gap on each side, so a long one starts a new line. A word in a right-to-left script runs its own
  way, within its part of the address. One that's cut short has its "…" at its end.
- Those rules go for titles, quotes, excerpts, a candidate's card, reports, the inbox and the vouch
  dialog too, where an address can't be followed. Each goes by the words that it shows.
- A browser's tab shows a topic's title with "…" in place of an address that would need a box or a gap.
- An excerpt is a post's first 200 bytes, not counting characters that set the direction of text.
- An address that an invisible character ends has a gap after it, so that it doesn't seem to run on.
- A name fits wherever it's shown, by wrapping. Only one's own, in the header, is cut short.
- Anyone with five posts that have stood for a week is a regular, with a sponsor or without. A new
  forum has nobody like that, so a moderator can also name regulars.
- A newcomer can have ten posts waiting at most. Without a sponsor, they also can't post again on a
  day (in UTC) once 30 of the posts that they wrote on it are waiting or withdrawn. A refusal says
  which limit was met.
- A topic takes replies only while its opening post is published. A reply takes its place in the
  topic, and lifts the topic in the list, when it's published.
- A topic's page has 30 places, and a post that comes down leaves its place empty. For its author and
  the moderators, a reply that waited also leaves one where it was written. So a page may be short.
- A reader's place is kept only in a topic's pages. A profile, the list of topics and the moderators'
  lists show a fixed number, so a post that's added or comes back can push the last one off.
- An empty page is skipped, and whoever was on it is shown the nearest post's. A reply that's
  published while a screen shows it waiting stays on that screen, until a link is followed.
- Whoever can still read a post that has come down finds it in its old place.
- A moderator gives a reason for declining or removing a post, or for rejecting an appeal. Like an
  appeal's own, it has up to 300 characters. A decline can't be undone.
- A removal can be overturned at any time, whether it's unappealed, appealed or its appeal was
  rejected, and even by the one who made it. The post's reports stay closed.
- A moderator may reject an appeal that they made, or one about their own post, unless they removed
  the post and aren't an admin.
- An overturned post has its old place in its topic, and shows its old date. If an earlier release
  removed it, those go by when it was written. It's not announced as a new reply, or listed as
  having skipped the queue. Like an approval, it lifts its topic and ends its author's silence.
- An overturned removal no longer restarts the count, or counts among "declined or removed". If five
  posts have then stood for a week, the newcomer is a regular at once.
- A vouch that's freed by overturning isn't lent again. Its sponsor's past vouches say why it ended,
  and no profile lists it. One that's still held keeps its thaw date.
- A post that's removed again has a new removal, with its own appeal. An appeal or a decision from a
  screen that showed the earlier one is refused.
- Whoever can read a removed post sees the deadline for appealing, and whether an appeal is open or
  was rejected, and why. A sponsor isn't told which moderator removed it.
- A post that's written in the same millisecond as a freeze counts as written before it, and a
  removal in that millisecond as later.
- After a removal, a newcomer's earlier posts stay up. Editing one doesn't make it count, and
  removing one restarts the count again and freezes a vouch that's lent. A decline restarts nothing.
  The newcomer is told why in their inbox, and beside their progress.
- Removing an opening post unlists its topic and hides its title. The replies stay published.
- A reply that's waiting when its topic comes down can still be approved, and a vouch publishes it.
  It then counts toward the five, though the topic isn't listed.
- When a newcomer is vouched for or becomes a regular, their waiting posts are published at once,
  unless their account has been disabled. Those go on waiting for a moderator even if it's enabled
  again, but don't stop a regular from posting.
- A sponsor answers for posts from before their vouch too, and can read them first. Those count
  toward the five like any others, and removing one freezes the vouch.
- A newcomer is silent while they publish and edit nothing, so one edit every 29 days holds a vouch.
  An open report doesn't stop a sponsor from taking a vouch back, and a later removal then freezes
  nothing.
- Disabling a sponsor or their newcomer leaves the vouch as it is.
- A vouch is refused if the newcomer's waiting posts aren't the ones that the sponsor was shown.
- Someone who has a sponsor can't be named a regular or a moderator, since that would return the
  vouch early.
- After a freeze, any regular may vouch for that newcomer again, even the same one with their other
  vouch. Declining a waiting post freezes nothing.
- Anyone can edit or withdraw their own waiting post. Editing a published one takes a sponsor or
  being a regular. Only a regular can withdraw a published one, and not a topic that has replies.
- Approving a post, declining it or letting it stand is refused if it was edited since the moderator
  read it. Removing isn't, so that an author can't keep a bad post up by editing it.
- Quote is offered on a topic's own pages, where the reply form is. The choice lasts from page to
  page of that topic. A reload drops it, and gives what was typed back in a notice.
- A quote's characters are counted like a post's 10,000, by code point. It's plain text, since an
  address in it may have been cut short. It's shown in the queue and the vouch dialog too.
- Any edit marks a quote "edited since", or gets its reply refused, even one to the title, past the
  200th character, or that's later undone. A reply that waits keeps the words from when it was sent.
- A quote of a post that's been taken down doesn't say whose that was, or whether it was removed or
  withdrawn. Whoever may still read the post sees the quote, marked "taken down since".
- Search ignores quotes. They don't count toward a reply's 10,000 characters, or send a notice.
- A report keeps the words that it was about. It's closed when a moderator lets the post stand or
  removes it. Reporting the post again replaces the reason, and the words too if it's still up.
- If a post is edited between pressing Report and sending, the report is taken and marked, and its
  reporter is told. Any edit does that, even one that's undone or that hadn't reached their screen.
  The words that they pressed Report on are gone, so it keeps the new ones, shown as what the post
  "had been changed to".
- That mark stays through later edits or a withdrawal, until they report the post again. A report
  that's replaced after a withdrawal keeps its words, so it gains no mark, and loses one only if
  Report was pressed on those words.
- A withdrawal looks the same to its author whether or not the post was reported, and leaves its
  reports open until a moderator closes them. Moderators see the author, that it was withdrawn, and
  each report with its words, but no other version. Those reports count toward their reporters' 30.
- When an invitation is withdrawn, its sponsor's inbox and past vouches say so, and no profile lists
  the vouch. One that an earlier release left lent is freed when the server starts.
- Every member can see a vouch that's lent or that ended well. Only its sponsor sees a frozen one,
  with the reason for each removal that holds it. Its link to the post says "or appeal" only while
  they still can. A sponsor who appeals is named to the moderators.
- A member who saw a vouch, and then sees it and a post go together, can work out the freeze.
  Other regulars see how many of a newcomer's posts were declined or removed, but not what or why.
  The profile also tells regulars that the count restarted, but not when. No newcomer sees either
  there.
- The inbox tells people of decisions on their posts, changes to their vouches, and replies in
  topics that they've posted in. It keeps the latest 100, and sends no mail.
- A rejection, with its reason, or an overturning is told once each to the author, the appellant and
  any sponsor whose vouch the removal held until then. A sponsor whose vouch has already thawed is
  told only if they appealed.
- Those who need a sponsor are listed by whose post has waited longest, and then by who joined last.
  An invited person is on that list, so a friend can vouch before they arrive.
- Each of the moderators' lists shows 50 posts at a time. Open appeals are listed oldest first, and
  count in the queue's badge.
