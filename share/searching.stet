// What a member can search the board for.

// Every word is looked for in every item, so this bounds the board's work.
pub const max_search_chars = 100

pub type Search = Text
  where it.char_count() <= max_search_chars, "Keep the search to 100 characters."
