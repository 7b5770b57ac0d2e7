// What a newly entered name of any kind has to be. This isn't part of a name's type, since names
// that were saved before this rule still have to open.
import unicode

pub fn is_readable(name: Str) -> Bool { not disturbs_text(name) and can_be_seen(name) }

// These characters break a line, change the direction of the text round them, or mark what follows.
// The formatting characters that are left, such as the joiners in Persian and emoji, do none of
// that.
fn disturbs_text(name: Str) -> Bool {
  name.chars.any(
    c => c.is_unsafe_to_print()
      or (unicode.category(c) is :format and not unicode.is_default_ignorable(c))
  )
}

// An accent needs a letter to sit on. The three symbols at the end are drawn as blanks.
fn can_be_seen(name: Str) -> Bool {
  name.chars.any(
    c => not (c.is_space()
      or unicode.is_default_ignorable(c)
      or unicode.mark_category(c) is not none
      or c is '\u{2800}' | '\u{FFFC}' | '\u{1D159}')
  )
}
