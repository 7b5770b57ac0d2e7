// All the rules for names. A name's type limits its length and refuses a blank one, wherever it's
// read: from a form, a call or the saved data. A newly entered name has to pass `check` as well.
import calls
import unicode

// ## The types
// A form shows the message that follows each `where`.
//
// They differ over the zero-width characters U+200B to U+200D and U+2060, which are blank to
// `is_blank` but not to `trim`. That's only because UserName came with Stet's starter, but it has
// to stay: saved data may have a Name that's nothing but those, and wouldn't open if Name were
// stricter. A new name like that is refused either way, by UserName or else by `check`, so only the
// message differs.

// For a unit, a game system, a session or the convention.
pub type Name = Text
  where not unicode.trim(it).is_empty() and it.char_count() <= 60,
    "Enter a name of up to 60 characters."

// For a person.
pub type UserName = Text
  where not it.is_blank() and it.char_count() <= 100, "Enter a name of up to 100 characters."

// ## What a new name of either type has to be
// This isn't part of the types, since names that were saved before this rule still have to open.
// Each mutation calls `check`, and `rules.new_names_are_readable` makes sure that none forgets.

pub fn is_readable(name: Str) -> Bool { not disturbs_text(name) and can_be_seen(name) }

// An edit passes the name that's `saved`, which may stay as it is.
pub fn check(name: Str, saved: Str? = none) {
  claim succeeds == (saved == name or is_readable(name))

  if saved == name { return }
  if disturbs_text(name) {
    fail calls.invalid(
      "That name has a hidden character that could garble the text around it. Try typing it afresh.",
      field: "name",
    )
  }

  if not can_be_seen(name) {
    fail calls.invalid("Enter a name with something in it that can be seen.", field: "name")
  }
}

// These characters break a line, change the direction of the text round them, or mark what follows.
// The formatting characters that are left, such as the joiners in Persian and emoji, do none of
// that.
fn disturbs_text(name: Str) -> Bool {
  name.chars.any(
    c => c.is_unsafe_to_print()
      or (unicode.category(c) is :format and not unicode.is_default_ignorable(c))
  )
}

// An accent needs a letter to sit on. The three symbols at the end are drawn as blanks.
fn can_be_seen(name: Str) -> Bool {
  name.chars.any(
    c => not (c.is_space()
      or unicode.is_default_ignorable(c)
      or unicode.mark_category(c) is not none
      or c is '\u{2800}' | '\u{FFFC}' | '\u{1D159}')
  )
}
