// The names that the input and the options may have, and the characters that a reader can't see.
import unicode

type VisibleName = Text
  where is_visible(it),
    "can't be blank, or have invisible or control characters, such as a byte-order mark"

// These three go into the lines of a program's input, where a space or a line break would change
// what's meant. A member's name is also the file name of its program.
pub type SeriesName = VisibleName

pub type MemberName = Text
  where is_word(it) and is_file_name(it), "must be one visible word, and a file name"

pub type AccountName = Text
  where is_word(it), "must be one word, with no byte-order mark or other invisible character"

// Who signs off a draw.
pub type PersonName = VisibleName

// Rows are matched by their names, so a character that can't be seen would keep a short from its
// assignment, or hide a repeated row.
fn is_visible(name: Str) -> Bool {
  not name.is_blank() and name.chars.all(c => c == ' ' or not is_invisible(c))
}

fn is_word(name: Str) -> Bool { is_visible(name) and not name.has(' ') }
fn is_file_name(name: Str) -> Bool { not name.has('/') and name != "." and name != ".." }

// A space, a control character, or one that Unicode says to show as nothing. No name has any of
// these but the ordinary space.
fn is_invisible(c: Char) -> Bool {
  c.is_space() or c.is_unsafe_to_print() or unicode.is_default_ignorable(c)
}

const braille_blank: Char = '\u{2800}'

// An invisible character, or one that a name may have but that many fonts also show as nothing.
// This wider test is for a heading, where missing one would turn a check off.
pub fn may_look_blank(c: Char) -> Bool {
  is_invisible(c) or unicode.category(c) is :format or c == braille_blank
}
