// What a newly entered name of any kind has to be. This isn't part of a name's type, since names
// that were saved before this rule still have to open.
import calls
import unicode

pub fn is_readable(name: Str) -> Bool { not disturbs_text(name) and can_be_seen(name) }

// An edit passes the name that's `saved`, which may stay as it is.
pub fn check(name: Str, saved: Str? = none) {
  claim succeeds == (saved == name or is_readable(name))

  if saved == name { return }
  if disturbs_text(name) {
    fail calls.invalid(
      "That name has a hidden character that could garble the text around it. Try typing it afresh.",
      field: "name",
    )
  }

  if not can_be_seen(name) {
    fail calls.invalid("Enter a name with something in it that can be seen.", field: "name")
  }
}

// These characters break a line, change the direction of the text round them, or mark what follows.
// The formatting characters that are left, such as the joiners in Persian and emoji, do none of
// that.
fn disturbs_text(name: Str) -> Bool {
  name.chars.any(
    c => c.is_unsafe_to_print()
      or (unicode.category(c) is :format and not unicode.is_default_ignorable(c))
  )
}

// An accent needs a letter to sit on. The three symbols at the end are drawn as blanks.
fn can_be_seen(name: Str) -> Bool {
  name.chars.any(
    c => not (c.is_space()
      or unicode.is_default_ignorable(c)
      or unicode.mark_category(c) is not none
      or c is '\u{2800}' | '\u{FFFC}' | '\u{1D159}')
  )
}
