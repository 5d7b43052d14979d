# Notes

## Open questions
None.

## Rules that always hold

### Who may see and do what
- A **visitor** can join or sign in, and sees nothing else.
- A **newcomer** reads what's published, posts, and reports posts. Everyone who joins starts as one.
- A **regular** also vouches, and sees how far along each newcomer is, and the posts that are
  waiting, since a vouch would publish them. Other newcomers don't see those.
- A **moderator** is a regular who also approves, declines and removes posts, overturns removals,
  names regulars, and invites and disables members. Only moderators see email addresses, and read or
  close reports.
- An **admin** is a moderator who also gives out roles.
- A declined post is read only by its author and the moderators, and a removed one also by a sponsor
  whose vouch it holds. A withdrawn one is read only by its author, apart from the words and the quote
  that an open report was about.
- A quote is read only by those who may read both the post that it quotes and the reply, or an open
  report of the reply.
- An appeal's reason is read only by whoever gave it, and the moderators.

### Vouches
- A newcomer has one sponsor at most, even if two offer at the same moment.
- A regular's free, lent and frozen vouches always add up to two.
- Only a regular can lend a vouch, only their own, and only to a newcomer.
- A lent vouch comes back when its newcomer has five posts that have stood for a week. The only
  other ways are for its sponsor to take it back after the newcomer has been silent for a month, and
  for the newcomer's invitation to be withdrawn, which frees it at once.
- If a moderator removes one of the newcomer's posts first, the vouch is frozen for a month, and the
  newcomer returns to the queue. Nothing else freezes a vouch, and no freeze is repeated or lengthened.
- A frozen vouch is *held* by the removal that froze it, and by each later removal of a post that
  the same newcomer wrote before that freeze. It's freed early just when the last of those is overturned.

### Appeals
- A removal *stands* until a moderator overturns it, and only then does its post come back. Nobody
  overturns one of their own post or holding their own vouch, not even an admin.
- A removal can be appealed once, until 14 days after it, by the post's author or by a sponsor whose
  vouch it holds. A decline can't be.
- An appeal stays open until a moderator rejects it or overturns the removal. The one who removed
  the post can't reject it, unless they're an admin.

### Posts
- A new post by a regular or a vouched newcomer is published at once. Anyone else's waits, and is
  published only when a moderator approves it, or its author is vouched for or becomes a regular.
- Only its author can write or change a post's words. Only a moderator can decline or remove it, and
  one that's declined or withdrawn stays gone.
- Nobody writes more than 100 posts on a day (in UTC), whatever becomes of them.
- A reply quotes one post at most, which is published in its own topic when the reply is sent. The
  quote is that post's first 200 characters as they were then, without its title or its own quote, and
  nobody can forge or alter it. The reply is refused if the post was edited after Quote was pressed.
  Otherwise it waits, counts and is limited like any other.
- A report never passes off other words as the ones that were reported, and no edit keeps a post
  from being reported. Nobody opens a report while they have 30 open, but they can always replace one.
- In a topic, nothing that's done to another post takes the one that someone is reading off their
  screen. "Earlier posts" and "Later posts" reach every post.
- On every screen that shows any of a post's words, its title too, each address in them reads as
  where it leads, whatever is around it. In an ordinary sentence, it isn't parted from the punctuation
  that touches it, while there's room for both on a line.

### People
- A newcomer becomes a regular only by five posts that have stood for a week, with a sponsor or without,
  or on a moderator's word, which is naming them one or making them a moderator or an admin. Once five
  have stood, nothing sets them back. A regular stays one, and has no sponsor.
- A post's week starts when it's published. Only an edit or an overturned removal restarts it.
- Each removal restarts a newcomer's count. No post that was published before their latest standing
  removal counts toward their five, even if it's edited.
- Nobody takes a name that another member has, even a disabled one, whatever its case, spacing, style
  of letter or invisible characters.

## Other rules

### Names
- A name is refused if it's wholly invisible, or has a character that sets the direction of text. So is
  one in a right-to-left script with an invisible character that could reorder it, such as U+FFFC, a
  Hangul filler or a thin space. Joiners, and ordinary and no-break spaces, are allowed. U+FFF9 to
  U+FFFC count as invisible.
- People can change their names, and can keep one that an earlier release allowed.
- A name fits wherever it's shown, by wrapping. Only one's own, in the header, is cut short.

### Vouching
- A week is 7 times 24 hours, and a month is 30 times 24 hours. A newcomer is silent while they publish
  and edit nothing, so one edit every 29 days keeps a vouch lent.
- Those who need a sponsor are listed by whose post has waited longest, and then by who joined last.
  The first 30 get a card. An invited person is among them, so a friend can vouch before they arrive.
- A sponsor answers for posts from before their vouch too, which count toward the five like any others.
  The vouch is refused if the waiting posts aren't the ones that the sponsor was shown.
- Becoming a regular publishes someone's waiting posts at once, as a vouch does, unless their account is
  disabled. Those go on waiting even if it's enabled again, but don't stop a regular from posting.
- Someone who has a sponsor can't be named a regular or a moderator, since that would return the
  vouch early.
- After a freeze, any regular may vouch for that newcomer again, even the same one with their other vouch.
- Every member can see a vouch that's lent or that ended well. Only its sponsor sees any other, and
  their past vouches say why it ended. A frozen one gives the reason for each removal that holds it,
  and its link says "or appeal" only while they still can. A member who sees a vouch and a post go
  together can still work out the freeze.
- If an earlier release left a vouch lent to a withdrawn invitation, it's freed when the server starts.

### Writing and moderating
- A newcomer can have ten posts waiting at most. Without a sponsor, they also can't post again on a
  day (in UTC) once 30 of the posts that they wrote on it are waiting or withdrawn. A refusal says
  which limit was met.
- Anyone can edit or withdraw their own waiting post. Editing a published one takes a sponsor or
  being a regular. Only a regular can withdraw a published one, and not a topic that has replies.
- Approving a post, declining it or letting it stand is refused if it was edited since the moderator
  read it. Removing isn't, so that an author can't keep a bad post up by editing it.
- A moderator gives a reason for declining or removing a post, or for rejecting an appeal. Like an
  appeal's own, it has up to 300 characters.
- A removal leaves a newcomer's other posts up. They're told that their count restarted, in their inbox
  and beside their progress. Their profile tells regulars so too, and how many of their posts were
  declined or removed, but not what, why or when. No newcomer sees either there.
- A post that's written in the same millisecond as a freeze counts as written before it, and a
  removal in that millisecond as later.

### Appealing and overturning
- Whoever can read a removed post sees the deadline for appealing, and whether an appeal is open or
  was rejected, and why. A sponsor isn't told which moderator removed it, but is named to the
  moderators if they appeal. Open appeals are listed oldest first, and count in the queue's badge.
- A moderator may reject an appeal that they made, or one about their own post. A removal can be
  overturned at any time, whatever became of its appeal, and even by the one who made it.
- An overturned post has its old place and date, or those of when it was written if an earlier release
  removed it. Like an approval, it lifts its topic and ends its author's silence. It isn't announced as
  a reply or listed as having skipped the queue, and its reports stay closed.
- An overturned removal no longer restarts the count, or counts among "declined or removed", so its
  author may be a regular at once. A vouch that it frees isn't lent again, and one that's still held
  keeps its thaw date.
- A post that's removed again has a new removal, with its own appeal. An appeal or a decision from a
  screen that showed the earlier one is refused.

### Topics
- A topic takes replies and is listed only while its opening post is published. If that comes down,
  its title is hidden along with it, and the replies stay up. One that's waiting can still be approved
  or published by a vouch, and then counts toward the five.
- A reply takes its place in the topic, and lifts the topic in the list, when it's published.
- A topic's page has 30 places. A post that comes down leaves its place empty, except for those who can
  still read it. For its author and the moderators, a reply that waited also leaves one where it was
  written. So a page may be short. An empty page is skipped, and whoever was on it is shown the nearest
  post's.
- A reply that's published while a screen shows it waiting is *kept* on that screen, until a link is
  followed.
- A reader's place is kept only in a topic's pages. In any other list, a post that's added or comes
  back can push the last one off.
- An excerpt is a post's first 200 bytes, not counting characters that set the direction of text. A
  line break in an excerpt or a topic's title is shown as a space.

### Quotes
- Quote is offered on a topic's own pages, where the reply form is. The choice lasts from page to
  page of that topic. A reload drops it, and gives what was typed back in a notice.
- A quote is plain text, and is shown in the queue and the vouch dialog too. Its characters are counted
  by code point, like a post's 10,000, but not toward those. Search ignores it, and it sends no notice.
- A quote says "edited since" after any edit of its post, even one to the title, past the 200th
  character, or that's later undone. Any of those also gets a reply refused that's still being written.
- While its post is down, a quote says only that, and not whose the post was or how it came down.
  Whoever may still read the post sees the quote, with "taken down since".

### Reports
- A report keeps the words that it was about, until a moderator lets the post stand or removes it.
  Reporting the post again replaces the reason, and the words too if it's still up.
- A report is *overtaken* by any edit between pressing Report and sending, even one that's undone or
  that hadn't reached the reporter's screen. It's still taken, and the reporter and the moderators are
  told. It keeps the new words, shown as what the post "had been changed to", and stays overtaken until
  it's replaced. Once the post is withdrawn, replacing it never makes it overtaken, and ends that only
  if Report was pressed on the words that it keeps.
- A withdrawal looks the same to its author whether or not the post was reported. Its reports stay open,
  and count toward their reporters' 30. Moderators see the author, that it was withdrawn, and each
  report with its words, but no other version.

### Addresses
- These rules go for any of a post's words, by just the part that a screen shows. An address can be
  followed only in a post's whole body.
- In an *ordinary* post, which has no right-to-left script and no character that sets the direction
  of text, an address wraps and is cut short like any other text. Punctuation that touches it stays
  with it, and with any word that it's part of. If those don't all fit on a line, they break like one
  long word. An address that an invisible character ends has a gap after it.
- In any other post, an address is drawn from left to right in a box of its own, with a gap on each
  side, so a long one starts a new line. A word in a right-to-left script runs its own way, within its
  part of the address. One that's cut short has its "…" at its end.
- A browser's tab shows a topic's title with "…" in place of an address that would need a box or a gap.

### The inbox
- The inbox tells people of decisions on their posts, changes to their vouches, and replies in topics
  that they've posted in. It sends no mail.
- A rejection, with its reason, or an overturning is told once each to the author, the appellant and
  any sponsor whose vouch the removal held until then. A sponsor whose vouch has already thawed is
  told only if they appealed.
