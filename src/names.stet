// The names of teenagers and employers, as people type them.
import unicode

// Two names match if they have the same key. That ignores their case, the spaces around them, how
// many are between their words, and whether an apostrophe is straight or curly.
pub fn key(name: Str) -> Text {
  // Nearly every name is like this, and each row's is matched several times.
  if name.bytes.all(byte => byte is ' '..='~') and not name.contains("  ") {
    return unicode.name_key(name)
  }

  straight = name.replace("‘", "'").replace("’", "'")
  unicode.name_key(unicode.words(straight).join(" "))
}

// A blank or a ditto mark has neither, and so doesn't say who is meant.
pub fn has_letter_or_digit(name: Str) -> Bool {
  name.chars.any(c => unicode.is_letter(c) or unicode.is_digit(c))
}
