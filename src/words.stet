// The texts that people type.
import unicode

pub type Name = Text where is_name(it), "must be 1 to 200 characters on one line"

pub type Note = Text where it.char_count() <= 2_000, "must be at most 2,000 characters"

fn is_name(text: Str) -> Bool {
  text.char_count() <= 200
    and not unicode.trim(text).is_empty()
    and not text.chars.any(c => c.is_unsafe_to_print())
}

expect is_name("Wren") and is_name("Ꭰ Ꭱ Ꭲ") and is_name("é".repeat(200))
expect not is_name(each("", " \u{3000}", "two\nlines", "a\u{0}b"))
expect not is_name("a".repeat(201))
