// The texts that people type.
import error
import json { Json }
import unicode

// Every name that's new or changed has to be one of these.
pub type Name = Text
  where is_name(it), "must be 1 to 200 characters on one line, with no invisible characters"

pub type Note = Text where it.char_count() <= 2_000, "must be at most 2,000 characters"

fn is_name(text: Str) -> Bool {
  text.char_count() <= 200
    and not unicode.trim(text).is_empty()
    and not text.chars.any(c => c.is_unsafe_to_print() or unicode.is_default_ignorable(c))
}

// A saved name may be older than the rule on invisible characters, and stands even if it's sent
// again. So a body that may repeat one holds a Text, for `check_renaming` to judge.
pub data Renaming is Json { name: Text }

// Any name but the saved one has to be a Name, or it gets the 400 of a bad new name. `saved` is
// none for a person or craft that doesn't exist. A bad name is still refused then, so that its 400
// comes before their 404, as it does for any other fault in the body.
pub fn check_renaming(saved: Str?, name: Str) {
  if saved == name { return }

  // It's read just as a new one is, since `Name.of` wouldn't give the message.
  _ = json.decode<Name>(json.quote(name)) catch e {
    fail error.with_field(error.new_with_cause(400, e.reason_as_sentence(), :invalid), "name")
  }
}

expect is_name("Wren") and is_name("Ꭰ Ꭱ Ꭲ") and is_name("é".repeat(200))
expect not is_name(each("", " \u{3000}", "two\nlines", "a\u{0}b"))
expect not is_name("a".repeat(201))
