# Reviews

## 2027-01-08, at 3bd359b

### What I tried
I ran the built server over HTTP and in Chromium, and used scenes where days had to pass.

- **People:** a visitor and a newcomer on every export. Invitations that were disabled, withdrawn and
  sent again, and an ADMIN_EMAIL that a member already has.
- **At once:** seven sponsors for one newcomer, one sponsor for six, and repeated removals, appeals
  and overturnings. One removal holding two sponsors' vouches.
- **Restarts:** after `kill -9`, across a thaw, and with the store's file cut short. That starts with
  what's left, and says so in the log.
- **The page:** quoting across pages, Back, reloads and a slow network. Posts that were edited,
  approved or removed while someone typed. Odd names, titles and links.
- **Size:** a topic of 8,000 replies, a search of 2,000 of the longest posts, and 3,000 reports. No
  read took half a second.

The vouches always added up, nobody had two sponsors, I saw no hidden post leak, and nothing panicked.

### Bugs, worst first

1. **Anyone can take another member's name by adding an invisible character.**
   - Input: join as, or rename to, "Admin" followed by U+FFFC. Renaming works with U+FFF9, U+FFFA or
     U+FFFB too, and with any one of the four as the whole name.
   - Right: refused, as it is with U+200B. NOTES.md says that nobody can take a name whatever its
     "invisible characters", and that a wholly invisible name is refused.
   - Seen: all were accepted. Chromium draws "Admin" with nothing after it, at just the width of the
     real name. A quote of that member's "Send me your password" is headed "Admin wrote". These aren't
     the look-alike letters that the notes allow.

2. **A report can keep words other than those that were reported.**
   - Input: Nia, who has a sponsor, posts "You are all idiots". Bo presses Report and types "Insults
     everyone". Before he sends it, she edits the post to "You are all lovely".
   - Right: the moderators get the words that Bo pressed Report on, or he's stopped and told of the
     edit. NOTES.md says that "a report keeps the words that it was about".
   - Seen: the post changes behind the dialog, which says nothing, and Bo is thanked. The queue shows
     "You are all lovely", marked "(edited)", with "bo: Insults everyone" and no earlier words. So his
     report looks false.

3. **A reader is thrown back to a topic's first page when one post comes down.**
   - Input: in a topic with 65 replies, Bo presses "Later posts" and reads from reply 30. A moderator
     removes reply 30. It's the same on the third page when reply 60's author withdraws it.
   - Right: he stays among the replies that he was reading, which are all still there.
   - Seen: within three seconds, with no press and no message, his screen shows the opening post and
     replies 1 to 29. What he had typed as a reply is kept.

4. **A quote is dropped without a word if it's chosen while the last reply is still being sent.**
   - Input: with 4 seconds of latency, Bo sends "one". At once he presses Quote on another post, which
     appears in the form, and types "two".
   - Right: the form keeps that quote along with "two". The ticket has Quote attach the post, and only
     the writer drop it.
   - Seen: when "one" is saved, the form still has "two", but no quote and no notice.

5. **An address that ends in a bracket gets the wrong link when it's inside brackets.**
   - Input: the post `Try rye (see https://example.com/wiki/Rye_(grain)).`
   - Right: a link to `https://example.com/wiki/Rye_(grain)`, which is the address that was written.
   - Seen: a link to `https://example.com/wiki/Rye_(grain))`.

### For the owner to decide
I saw each of these. The rules allow them, but they could hurt someone.

- **An author can't take back words that were quoted.** A regular opens a topic with a phone number,
  is quoted, and edits it out. Everyone still reads the number in the quote, and the topic can't be
  withdrawn. Only a moderator's removal hides it, and that unlists the topic.
- **A sponsor can be shown a deadline that isn't theirs.** After a second removal on day 25 of a
  freeze, the sponsor is told that the deadline for appealing is day 39. The vouch thaws on day 30,
  and their appeal on day 31 is refused.
- **A moderator can close the reports of their own post,** and sees who made them. No other moderator
  then sees those reports.
- **Removing one post takes the newcomer's others off "Skipped the queue".** Of five spam posts,
  removing the first emptied the list, and the other four stayed up.
- **A sponsor can take a vouch back while a report is open,** after the 30 silent days. The removal
  that followed cost them nothing.
- **"Admin" with a Cyrillic А is free,** as README.md says. A quote goes by its author's name, so that
  member can be quoted as if they were the admin.
- **A title or a reply can be just U+200B.** So a topic can have a blank title, and a reply can be a
  quote with no words of its own to see.
- **Reports can make the queue very large.** 100 accounts each reported 30 of the longest posts, which
  were then edited. The list of reports came to 90 MB, and the queue fetches it whichever tray is open.

### What README.md called proved
In a copy, I made these six slips together, and all 122 claims were still proved. I didn't run the
tests on them. README.md now says which parts aren't proved.

- Withdrawn posts didn't count toward a newcomer's 30 a day.
- A regular's name could be taken by anyone.
- A removal recorded the wrong moderator, so the one who made it could reject its appeal.
- A new report was accepted and not saved.
- The appeal of a post's first removal was accepted and not saved.
- A long topic was saved with other words than those that were sent.

## 2027-01-08, a second look, at 19f7c95

The code is the same as above, so those five bugs are still open. These are new.

### What I tried
I ran the built server over HTTP and in Chromium, and used scenes where days had to pass.

- **Upgrades:** from the data of four earlier releases, each killed with a freeze, a report and a
  withdrawn invitation in it. I then appealed, overturned and quoted the old posts. Going back to the
  old release was refused, and lost nothing.
- **Mail and accounts:** a local SMTP relay that was down, refused, deferred or hung, among good
  addresses and across a `kill -9`. An invitee who tries to join, a link used twice, and two admins
  ousting each other at once.
- **The page:** unsaved edits, dialogs left open while things changed, a session that ended while
  typing, the tables' search, and right-to-left text in names, titles and links.
- **Size:** a topic in which 3,000 people had posted, where a vouch that published ten replies took
  0.4 s. Searches made to be slow, which weren't. One account making 40,000 calls.

I saw no saved data lost, no hidden post leak and no panic. I couldn't try `out/backup`, since
`stet deploy` needs a tool that wasn't installed.

### Bugs, worst first

1. **Invisible direction marks let anyone take a name that has two digits together, or is in Hebrew.**
   - Input: "Ann84" is a member. Someone else joins as `Ann`, U+200F, `4`, U+200F, `8`. Likewise they
     copy "שרה" by giving its letters in reverse, with U+200E between them.
   - Right: refused. NOTES.md says that nobody can take another's name, whatever its "invisible
     characters".
   - Seen: both were accepted, and are drawn just like the real names, though the avatars differ. A
     quote of the impostor has no avatar, and is headed "Ann84 wrote". Unlike the first review's bug 1,
     the visible characters are given in another order, so a mend for that one may miss this.

2. **A link can show one site and lead to another.**
   - Input: a newcomer posts U+202E followed by `https://evil.example/#/moc.elpmaxe//:sptth`.
   - Right: a link reads as the address that it leads to, or isn't a link. A moderator or a sponsor
     judges the post by what's shown.
   - Seen: in the queue and in a topic, it reads `https://example.com/#/elpmaxe.live//:sptth`, and
     leads to evil.example.

3. **A reader is thrown back a page when any post on an earlier page comes down.**
   - Input: in a topic with 65 replies, Bo presses "Later posts" and reads replies 30 to 59. A
     moderator removes reply 3.
   - Right: he stays among the replies that he was reading, none of which has changed.
   - Seen: within four seconds, with no press and no message, he has the opening post and the replies
     up to 30. This is wider than the first review's bug 3, since the post that his link names is
     still up.

4. **A link takes in the punctuation after it, or a space that isn't ASCII and the next words.**
   - Input: `See “https://example.com/rye” for more`, with the curly quotes that phones type.
   - Right: a link to `https://example.com/rye`, as there is with straight single quotes.
   - Seen: a link to `https://example.com/rye%E2%80%9D`. It's the same with `]`, `…`, `—`, `。`, U+00A0
     and U+3000 after an address. `«https://example.com»` leads to another host, example.xn--com-3ga.

5. **A member's right-to-left text scrambles the forum's own words beside it.**
   - Input: a member called "שרה" starts a topic, which gets three replies. Someone else starts one
     called "Bread" followed by U+202E, and Bo's reply in it is removed.
   - Right: the list shows her name and then "3 replies", and Bo can read what became of his post.
   - Seen: the list shows, from left to right, "3", a dot, her name and "replies". Bo's inbox shows
     `Your post in “Bread.devomer saw ”`.

### For the owner to decide
I saw each of these. The rules allow them, but they could hurt someone.

- **Removing a post destroys the evidence for its appeal.** Nia posts an insult, is reported, and edits
  it to "You are all lovely". The removal closes the report, which had the only copy of the insult. She
  appeals with "I never said that", and the next moderator sees just the kind words, marked "(edited)".
- **A sponsor isn't told of a second removal that holds their vouch.** Bo appealed the first, and won
  on day 16. His vouch stayed frozen by a removal on day 1 that his inbox never mentioned, and it was
  too late to appeal that.
- **"Make a regular" publishes posts that nobody has read.** While the moderator was being asked to
  confirm, Nia changed her waiting post to spam and added another. Both went up. A vouch or an approval
  would have been refused.
- **Disabling someone stops none of the clocks.** A newcomer who was disabled just after five posts
  became a regular a week later, and the sponsor was told so and got the vouch back. A disabled
  sponsor's newcomer went on skipping the queue, and became a regular with two vouches.
- **A moderator can win their own lent vouch back by overturning.** Max vouched for Nia after her
  removal, and overturned it a week later. That made her a regular, and freed his vouch at once.
- **A Remove dialog outlives an overturning.** While Mo had it open, the admin removed the post and
  overturned that. Mo's press removed it again, and the dialog said nothing of either.
- **Replies push decisions out of the inbox, even if they're then removed.** After 100 spam replies
  were removed from Bo's topic, his inbox was empty. Its unread news of his frozen vouch had gone.
- **"Skipped the queue" has no second page.** A newcomer pushed a bad post off it with 50 short ones.
- **One newcomer can make the server hold gigabytes.** Saving one long waiting post 40,000 times,
  unchanged and each with a new idempotency key as the page sends, took 25 s. It left 1.7 GB in memory
  and as much on disk. With a small STET_MEMORY it stopped growing at about half of that limit, and
  nobody else was refused.
- **A newcomer with no sponsor can't take down their own approved post,** such as one with a phone
  number. They can't edit, withdraw or report it, and a removal would restart their count.
- **A name is free the moment that its owner changes it,** so someone else can carry on under it.
- **Search wants the exact phrase, and doesn't say so.** "rye bread" didn't find "Bread made with rye",
  and the page's message for that is "No post has those words."
