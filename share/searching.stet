// Searching for what someone typed.
import text_search
import unicode

// A search is made once for a whole list, since what was typed may be long.
pub type Query { text: Text }

pub fn Query.new(typed: Str) -> Query { Query { text: single_spaced(typed) } }

// This ignores case, accents and spaces at either end, and counts a run of spaces as one.
pub fn Query.matches(self, text: Str) -> Bool { text_search.contains(single_spaced(text), @text) }

fn single_spaced(text: Str) -> Text { unicode.words(text).join(" ") }
