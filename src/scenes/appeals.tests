// Appealing and overturning, through the page. A scene starts on March 1, 2027.
import test_tabs { css }
import server/scenarios { wait }
import ../account { joined, signed_in }
import ../cast {
  appeal, new_moderator, overturn, regular, reject, remove, start_topic, titles, vouch_for,
}
import ../main { play }

with scenarios, test_tabs

test "a moderator undoes their own removal, and the sponsor sees why their vouch is free" {
  play(() => {
    (mo, bo, nia) = (new_moderator("mo"), regular("bo"), joined("nia"))
    vouch_for(bo, nia)
    address = "/topics/{start_topic(nia, "Hello")}"
    earlier = mo.open_tab(address)
    earlier.click("Remove")
    expect not earlier.has_text(css("dialog"), "undone")
    earlier.type("Reason", "Spam")
    earlier.click("Remove post")
    earlier.close()
    wait(48h)
    (tab, sponsor) = (mo.open_tab(address), bo.open_tab(address))
    expect not sponsor.is_visible("Overturn")
    tab.click("Overturn")
    tab.click("Overturn removal")
    expect titles(bo) == ["Hello"] and tab.count(css(".post.published")) == 1
    expect tab.texts(css(".post time")) == ["2 days ago"]
    sponsor.visit("/vouches")
    expect sponsor.is_visible("2 free · 0 lent · 0 frozen")
    expect sponsor.texts(css(".past .status")) == ["Removal overturned on Mar 3, 2027"]
  })
}

test "Overturn leaves alone a removal that came while the moderator was being asked" {
  is_following = each(false, true)
  play(() => {
    (mo, max, ann) = (new_moderator("mo"), new_moderator("max"), regular("ann"))
    bread = start_topic(ann, "Bread")
    remove(mo, bread)
    tab = max.open_tab("/topics/{bread}")
    tab.click("Overturn")
    if not is_following { tab.set_network(:late_request(20s)) }
    overturn(mo, bread)
    remove(mo, bread, reason: "It was spam after all")
    if not is_following { tab.click("Overturn removal") }
    wait(1m)
    expect titles(ann) == [] and tab.is_visible("mo: It was spam after all")
    refusal = if is_following {
      "changed before you could answer"
    } else {
      "already been overturned"
    }

    expect tab.has_text(css("body"), refusal) and not tab.is_visible("Overturn removal")
  })
}

test "a sponsor appeals from their frozen vouch, and the author sees only that an appeal is open" {
  play(() => {
    (mo, bo, nia) = (new_moderator("mo"), regular("bo"), joined("nia"))
    vouch_for(bo, nia)
    hello = start_topic(nia, "Hello")
    remove(mo, hello)
    (sponsor, author) = (bo.open_tab("/vouches"), nia.open_tab("/topics/{hello}"))
    sponsor.click("Read the post, or appeal")
    deadline = "The deadline for appealing is Mar 15, 2027, 9:00 AM."
    expect sponsor.texts(css(".appeal p")) == [deadline]
      and author.texts(css(".appeal p")) == [deadline]
    expect author.is_visible("Appeal") and not mo.open_tab("/topics/{hello}").is_visible("Appeal")
    sponsor.click("Appeal")
    sponsor.type("Reason", "x".repeat(301))
    sponsor.click("Send appeal")
    expect sponsor.is_visible("Give a reason, in up to 300 characters.")
    sponsor.type("Reason", "It's her own bakery")
    sponsor.click("Send appeal")
    wait(5s)
    expect sponsor.texts(css(".appeal p"))
      == ["An appeal is open.", "bo appealed: It's her own bakery", deadline]
    expect author.texts(css(".appeal p")) == ["An appeal is open.", deadline]
    expect not author.is_visible("Appeal") and not sponsor.is_visible("Appeal")
  })
}

test "Appeal isn't offered once the deadline has passed" {
  play(() => {
    ann = regular("ann")
    bread = start_topic(ann, "Bread")
    remove(new_moderator("mo"), bread)
    wait(336h + 1m)
    tab = ann.open_tab("/topics/{bread}")
    expect tab.texts(css(".appeal p")) == ["The deadline for appealing was Mar 15, 2027, 9:00 AM."]
    expect not tab.is_visible("Appeal")
  })
}

test "a frozen vouch's link says “or appeal” only while its sponsor still can" {
  play(() => {
    (mo, bo, nia) = (signed_in("admin"), regular("bo"), joined("nia"))
    vouch_for(bo, nia)
    (first, second) = (start_topic(nia, "First"), start_topic(nia, "Second"))
    for id in [copy first, copy second] { remove(mo, id) }
    (open, closed) = ("Read the post, or appeal", "Read the post")
    expect hold_links("bo") == [open, open]
    appeal(each(copy nia, copy bo), second)
    expect hold_links("bo") == [open, closed]
    reject(mo, second)
    expect hold_links("bo") == [open, closed]

    // A new removal has an appeal and a deadline of its own.
    wait(1h)
    overturn(mo, second)
    remove(mo, second)
    wait(335h - 1m)
    expect hold_links("bo") == [open, open]
    wait(2m)
    expect hold_links("bo") == [closed, open]
  })
}

fn hold_links(sponsor: Str) -> List<Text> {
  tab = signed_in(sponsor).open_tab("/vouches")
  links = tab.texts(css(".hold a"))
  tab.close()
  links
}

test "moderators work through the appeals, oldest first, and each is offered what they may do" {
  play(() => {
    (mo, max, ann, nia) = (new_moderator("mo"), new_moderator("max"), regular("ann"), joined("nia"))
    vouch_for(max, nia)
    (hello, bread) = (start_topic(nia, "Hello"), start_topic(ann, "Bread"))
    remove(mo, hello, reason: "Spam")
    remove(mo, bread, reason: "An advert")
    appeal(ann, bread, reason: "I sell nothing")
    wait(1m)
    appeal(max, hello, reason: "She meant well")
    _ = start_topic(nia, "Waiting")
    (remover, other) = (mo.open_tab("/queue?tray=appealed"), max.open_tab("/queue?tray=appealed"))
    expect other.texts(css("a[href='/queue'] .count")) == ["3"]
    expect other.texts(css("[aria-selected=true] .count")) == ["2"]
    expect other.texts(css(".post .body, .post .alert, .post .quoted")) == [
      "About Bread", "mo: An advert", "ann appealed: I sell nothing",
      "About Hello", "mo: Spam", "max appealed: She meant well",
    ]
    expect remover.texts(css(".post button")) == ["Overturn", "Overturn"]
    expect other.texts(css(".post button")) == ["Overturn", "Reject", "Reject"]

    other.click(css("#post-{bread} button", text: "Reject"))
    other.type("Reason", "It links to your shop")
    other.click("Reject appeal")
    wait(5s)
    remover.click("Overturn")
    remover.click("Overturn removal")
    expect remover.is_visible("No appeal is open.") and titles(ann) == ["Hello"]
    expect remover.texts(css("a[href='/queue'] .count")) == ["1"]
    author = ann.open_tab("/inbox")
    author.click(
      "The appeal against the removal of your post in “Bread” was rejected: “It links to your shop”"
    )
    expect author.texts(css(".appeal p"))[0] == "The appeal was rejected: It links to your shop"
    expect not author.is_visible("Appeal")
  })
}
