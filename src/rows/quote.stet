// What a reply quotes. It's kept apart from the reply's own words, so search and editing pass it
// by.
import server/private_rows { Private }
import ../../share/quotes { Passage }

// `edits` is how many the quoted post had had when the reply was sent. The passage's owner is that
// post's author. Only `access.quoted_passage` gives it out.
pub data Quote { post_id: Text, edits: Int, passage: Private<Passage> }
