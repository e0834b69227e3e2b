// Decides which texts count as the same, though they're typed differently. Names and labels are
// compared by `key_of`, and payers by `letters_and_digits`.
import unicode

// Names have the same key if they differ only in case, in the kind or width of their gaps, or in
// characters that can't be seen.
pub fn key_of(name: Str) -> Text {
  unicode.name_key(unicode.words(without_unseen(name)).list().join(" "))
}

// Pasted text often brings such characters with it. Gaps are kept.
pub fn without_unseen(text: Str) -> Text {
  if text.bytes.all(byte => byte is ' '..='~') { return text }

  var seen = ""
  for char in text.chars {
    is_unseen = unicode.is_default_ignorable(char) or char.is_unsafe_to_print()
    if char.is_space() or not is_unseen { seen.push_char(char) }
  }

  seen
}

// Returns just the letters and digits, in any alphabet, and all in one case. An accent or a vowel
// sign is part of the letter that it follows.
pub fn letters_and_digits(text: Str) -> Text {
  var kept = "", is_after_letter = false
  for char in text.chars {
    if is_letter_or_digit(char) {
      kept.push_char(char)
      is_after_letter = unicode.is_letter(char)
    } else if not unicode.is_default_ignorable(char) {
      is_after_letter =
        is_after_letter and unicode.category(char) is :nonspacing_mark | :spacing_mark
      if is_after_letter { kept.push_char(char) }
    }
  }

  if kept.is_ascii() { return kept.lower_ascii() }

  // In Turkish, the capital of i is İ, and I is that of ı.
  unicode.name_key(kept).replace("i\u{307}", "i").replace("ı", "i")
}

pub fn has_letter_or_digit(text: Str) -> Bool { text.chars.any(char => is_letter_or_digit(char)) }

// Unicode also calls a few apostrophes and unseen characters letters.
fn is_letter_or_digit(char: Char) -> Bool {
  if char is '\u{2b9}'..='\u{2bf}' or unicode.is_default_ignorable(char) { return false }
  unicode.is_letter(char)
    or unicode.category(char) is :decimal_number | :letter_number | :other_number
}
