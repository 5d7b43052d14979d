// What a quote takes from a post. The page shows this before a reply is sent, and the server saves
// it.
import ./terms { quoted_characters }

pub data Passage { start: Text, has_more: Bool }

pub fn passage(body: Str) -> Passage {
  Passage {
    start: body.first_chars(quoted_characters),
    has_more: body.char_count() > quoted_characters,
  }
}

pub fn Passage.as_text(self) -> Text {
  if @has_more { "{@start}…" } else { @start }
}
