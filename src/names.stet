// What a name or an account number may be.
import unicode

// Customers decide whom to trust by these names, so one can't be blank or hide control characters.
pub type Name = Text where is_name(it), "must be 1 to 200 printable characters"

// Nothing can hide in one, or staff could open an account again and take it for the first.
pub type NewNumber = Text
  where is_new_number(it), "must be 1 to 200 characters that show, with plain spaces only inside"

// Just one character has to show. The others may be joiners, as they are in Persian.
fn is_name(text: Str) -> Bool {
  text.char_count() <= 200
    and text.chars.any(shows_by_itself)
    and not text.chars.any(c => c.is_unsafe_to_print())
}

fn is_new_number(text: Str) -> Bool {
  is_name(text)
    and text == text.trim()
    and not text.chars.any(c => is_hidden(c) or other_blanks.has(c))
}

// A space and an accent aren't hidden, but they only show beside something else.
fn shows_by_itself(c: Char) -> Bool {
  not is_hidden(c) and c != ' ' and unicode.category(c) is not :nonspacing_mark | :enclosing_mark
}

fn is_hidden(c: Char) -> Bool {
  not unicode.is_printable(c) or unicode.is_default_ignorable(c) or c == blank_braille
}

// Unicode calls all of these symbols, letters or marks, but they're drawn as nothing. Only a number
// is checked for the `other_blanks`, which README.md gives as a limit.
const blank_braille = '\u{2800}'
const other_blanks: [Char] = ['\u{fffc}', '\u{13441}', '\u{13442}', '\u{16fe4}', '\u{1d159}']
