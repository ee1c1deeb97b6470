// Judging a name by how it looks on a page, where runs of spaces collapse and some characters
// don't show. Those are kept in the name itself, since Persian and emoji, for example, need them.
import unicode

// Two names have the same key if they differ only in case, extra spacing, the curl of their quote
// marks or characters that don't show.
pub fn key_of(name: Str) -> Text {
  var shown = ""
  for char in name.chars {
    if not is_unseen(char) { shown.push_char(plain(char)) }
  }

  unicode.name_key(unicode.words(shown).join(" "))
}

pub fn looks_blank(name: Str) -> Bool {
  for char in name.chars {
    if not plain(char).is_space() and not is_unseen(char) { return false }
  }

  true
}

// Whether an earlier release may have given this name another key. A saved cleaning can only have
// told two lookalikes apart if that's true of one of them, so keep it up to date with `key_of`.
pub fn had_another_key(name: Str) -> Bool {
  for char in name.chars {
    if plain(char) != char or is_placeholder(char) { return true }
  }

  false
}

table plain(char: Char) -> Char {
  '‘' or '’' => '\''
  '“' or '”' => '"'
  '\u{2800}' => ' '  // the blank Braille cell
  else       => char
}

fn is_unseen(char: Char) -> Bool {
  is_control = char is '\u{0}'..='\u{1f}' | '\u{7f}'..='\u{9f}'
  (is_control and not char.is_space()) or is_placeholder(char) or unicode.is_default_ignorable(char)
}

// These mark an annotation, or stand for an object.
fn is_placeholder(char: Char) -> Bool { char is '\u{fff9}'..='\u{fffc}' }

expect key_of("Pay\ttax") == key_of("pay tax") and key_of("Pay tax") != key_of("Paytax")
expect key_of("Résumé") != key_of("Resume")
expect looks_blank("") and not looks_blank("\u{200b}税") and not looks_blank("\u{fffd}")
