# Reviews

## 2027-01-08, at 3bd359b

### What I tried
I ran the built server over HTTP and in Chromium, and used scenes where days had to pass.

- **People:** a visitor and a newcomer on every export. Invitations that were disabled, withdrawn and
  sent again, and an ADMIN_EMAIL that a member already has.
- **At once:** seven sponsors for one newcomer, one sponsor for six, and repeated removals, appeals
  and overturnings. One removal holding two sponsors' vouches.
- **Restarts:** after `kill -9`, across a thaw, and with the store's file cut short. That starts with
  what's left, and says so in the log.
- **The page:** quoting across pages, Back, reloads and a slow network. Posts that were edited,
  approved or removed while someone typed. Odd names, titles and links.
- **Size:** a topic of 8,000 replies, a search of 2,000 of the longest posts, and 3,000 reports. No
  read took half a second.

The vouches always added up, nobody had two sponsors, I saw no hidden post leak, and nothing panicked.

### Bugs, worst first

1. **Anyone can take another member's name by adding an invisible character.**
   - Input: join as, or rename to, "Admin" followed by U+FFFC. Renaming works with U+FFF9, U+FFFA or
     U+FFFB too, and with any one of the four as the whole name.
   - Right: refused, as it is with U+200B. NOTES.md says that nobody can take a name whatever its
     "invisible characters", and that a wholly invisible name is refused.
   - Seen: all were accepted. Chromium draws "Admin" with nothing after it, at just the width of the
     real name. A quote of that member's "Send me your password" is headed "Admin wrote". These aren't
     the look-alike letters that the notes allow.

2. **A report can keep words other than those that were reported.**
   - Input: Nia, who has a sponsor, posts "You are all idiots". Bo presses Report and types "Insults
     everyone". Before he sends it, she edits the post to "You are all lovely".
   - Right: the moderators get the words that Bo pressed Report on, or he's stopped and told of the
     edit. NOTES.md says that "a report keeps the words that it was about".
   - Seen: the post changes behind the dialog, which says nothing, and Bo is thanked. The queue shows
     "You are all lovely", marked "(edited)", with "bo: Insults everyone" and no earlier words. So his
     report looks false.

3. **A reader is thrown back to a topic's first page when one post comes down.**
   - Input: in a topic with 65 replies, Bo presses "Later posts" and reads from reply 30. A moderator
     removes reply 30. It's the same on the third page when reply 60's author withdraws it.
   - Right: he stays among the replies that he was reading, which are all still there.
   - Seen: within three seconds, with no press and no message, his screen shows the opening post and
     replies 1 to 29. What he had typed as a reply is kept.

4. **A quote is dropped without a word if it's chosen while the last reply is still being sent.**
   - Input: with 4 seconds of latency, Bo sends "one". At once he presses Quote on another post, which
     appears in the form, and types "two".
   - Right: the form keeps that quote along with "two". The ticket has Quote attach the post, and only
     the writer drop it.
   - Seen: when "one" is saved, the form still has "two", but no quote and no notice.

5. **An address that ends in a bracket gets the wrong link when it's inside brackets.**
   - Input: the post `Try rye (see https://example.com/wiki/Rye_(grain)).`
   - Right: a link to `https://example.com/wiki/Rye_(grain)`, which is the address that was written.
   - Seen: a link to `https://example.com/wiki/Rye_(grain))`.

### For the owner to decide
I saw each of these. The rules allow them, but they could hurt someone.

- **An author can't take back words that were quoted.** A regular opens a topic with a phone number,
  is quoted, and edits it out. Everyone still reads the number in the quote, and the topic can't be
  withdrawn. Only a moderator's removal hides it, and that unlists the topic.
- **A sponsor can be shown a deadline that isn't theirs.** After a second removal on day 25 of a
  freeze, the sponsor is told that the deadline for appealing is day 39. The vouch thaws on day 30,
  and their appeal on day 31 is refused.
- **A moderator can close the reports of their own post,** and sees who made them. No other moderator
  then sees those reports.
- **Removing one post takes the newcomer's others off "Skipped the queue".** Of five spam posts,
  removing the first emptied the list, and the other four stayed up.
- **A sponsor can take a vouch back while a report is open,** after the 30 silent days. The removal
  that followed cost them nothing.
- **"Admin" with a Cyrillic А is free,** as README.md says. A quote goes by its author's name, so that
  member can be quoted as if they were the admin.
- **A title or a reply can be just U+200B.** So a topic can have a blank title, and a reply can be a
  quote with no words of its own to see.
- **Reports can make the queue very large.** 100 accounts each reported 30 of the longest posts, which
  were then edited. The list of reports came to 90 MB, and the queue fetches it whichever tray is open.

### What README.md called proved
In a copy, I made these six slips together, and all 122 claims were still proved. I didn't run the
tests on them. README.md now says which parts aren't proved.

- Withdrawn posts didn't count toward a newcomer's 30 a day.
- A regular's name could be taken by anyone.
- A removal recorded the wrong moderator, so the one who made it could reject its appeal.
- A new report was accepted and not saved.
- The appeal of a post's first removal was accepted and not saved.
- A long topic was saved with other words than those that were sent.
