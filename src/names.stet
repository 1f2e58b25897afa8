// How a name reads to a picker, who can't see how it was typed.
import unicode

// Unicode counts this as a symbol, but it prints as a space.
const braille_blank: Char = '\u{2800}'

// Two names read the same if this is the same for both. It's empty for a blank name.
pub fn reading(name: Str) -> Text {
  var seen = "", is_after_space = false
  for char in name.chars {
    if char.is_space() or char == braille_blank {
      is_after_space = true
    } else if not unicode.is_default_ignorable(char) {
      if is_after_space and not seen.is_empty() { seen.push(' ') }
      seen.push_char(char)
      is_after_space = false
    }
  }

  // This comes last, since an invisible character may have stood between a letter and its accent.
  unicode.nfc(seen)
}
