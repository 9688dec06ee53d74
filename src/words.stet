// The texts that people type.
import error
import unicode

// A new name. One that's already saved may have invisible characters, so read it as a Text.
pub type Name = Text
  where is_name(it), "must be 1 to 200 characters on one line, with no invisible characters"

pub type Note = Text where it.char_count() <= 2_000, "must be at most 2,000 characters"

fn is_name(text: Str) -> Bool {
  text.char_count() <= 200
    and not unicode.trim(text).is_empty()
    and not text.chars.any(c => c.is_unsafe_to_print() or unicode.is_default_ignorable(c))
}

// A saved name stands, even if it's sent again. Any other gets the 400 of a bad new name.
pub fn check_renaming(saved: Str?, name: Str) {
  if saved != name {
    _ = error.check_field(
      "name",
      Name.of(name),
      "must be 1 to 200 characters on one line, with no invisible characters",
    )
  }
}

expect is_name("Wren") and is_name("Ꭰ Ꭱ Ꭲ") and is_name("é".repeat(200))
expect not is_name(each("", " \u{3000}", "two\nlines", "a\u{0}b"))
expect not is_name("a".repeat(201))
