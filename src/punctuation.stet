// What counts as punctuation at either end of a phrase.

fn is_ascii_mark(byte: u8?) -> Bool { byte is some('!'..='/' | ':'..='@' | '['..='`' | '{'..='~') }

// The opening quotes are left out, so that they never join the word before.
const other_marks: List<Text> = ["”", "’", "–", "—", "…"]

pub fn starts_with_punctuation(phrase: Str) -> Bool {
  is_ascii_mark(phrase.bytes.first()) or other_marks.any(mark => phrase.starts_with(mark))
}

pub fn ends_with_punctuation(phrase: Str) -> Bool {
  is_ascii_mark(phrase.bytes.last()) or other_marks.any(mark => phrase.ends_with(mark))
}
