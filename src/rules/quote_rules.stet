// The rules about quotes. `State.rules` holds every change to them.
import server/private_rows
import ../rows/quote { Quote }
import ../state { State }

pub fn come_with_a_reply(before: State, after: State) -> Bool {
  after.quotes.all_changes(before.quotes, (id, old_quote, new_quote) => {
    (none, some(quote)) = (old_quote, new_quote) else return false
    reply = after.posts.get(id) else return false
    quoted = before.posts.get(quote.post_id) else return false
    not before.posts.has(id)
      and quoted.topic_id == reply.topic_id
      and quoted.status is :published(_)
  })
}

pub fn are_faithful(before: State, after: State) -> Bool {
  after.quotes.all_changes(before.quotes, (_, _, new_quote) => {
    quote = new_quote else return true
    is_faithful(before, quote)
  })
}

// This doesn't use the code that cuts a quote, so that a slip there can't pass.
pub fn is_faithful(db: State, quote: Quote) -> Bool {
  quoted = db.posts.get(quote.post_id) else return false
  stored = db.words.get(quote.post_id) else return false
  words = stored.read(private_rows.read_as(stored.owner)) else return false
  passage = quote.passage.read(private_rows.read_as(quoted.author_id)) else return false
  quote.edits == quoted.edits
    and words.body.starts_with(passage.start)
    and passage.start.char_count() == min(words.body.char_count(), 200)
    and passage.has_more == (words.body.char_count() > 200)
}

// A quote is marked "edited since", or its reply refused, by this count.
pub fn edits_are_counted(before: State, after: State) -> Bool {
  after.words.all_changes(before.words, (id, _, _) => {
    earlier = before.posts.get(id) else return true
    after.posts.get(id) is some(post) and post.edits > earlier.edits
  })
    and after.posts.all_changes(before.posts, (id, old_post, new_post) => {
      (some(earlier), some(post)) = (old_post, new_post) else return true
      post.edits == earlier.edits or after.words.get(id) != before.words.get(id)
    })
}
