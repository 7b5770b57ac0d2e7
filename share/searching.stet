// Searching for what someone typed.
import text_search
import unicode

// This ignores case, accents and spaces at either end, and counts a run of spaces as one.
pub fn is_match(text: Str, typed: Str) -> Bool {
  text_search.contains(unicode.words(text).join(" "), unicode.words(typed).join(" "))
}
