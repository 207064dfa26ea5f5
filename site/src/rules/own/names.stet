// Says when two names on a sheet, of applicants or of reviewers, are the same person's.
import unicode

// Evens out what a keyboard or a program may change in a name without anyone seeing it. U+200B and
// U+FEFF are the zero-width spaces.
pub fn plain_spelling(name: Str) -> Text {
  visible = name.replace("\u{200b}", "").replace("\u{feff}", "")
  unicode.words(visible).join(" ").replace("’", "'")
}

// Two names are one person's just when they have the same key, which ignores capitals too.
pub fn name_key(name: Str) -> Text { unicode.name_key(plain_spelling(name)) }
