// Judging a name by how it looks on a page, where runs of spaces collapse and some characters
// don't show. Those are kept in the name itself, since Persian and emoji, for example, need them.
import unicode

// Two names have the same key if they differ only in case, extra spacing, the curl of their quote
// marks or characters that don't show.
pub fn key_of(name: Str) -> Text {
  var shown = ""
  for char in name.chars {
    if equated(char) is some(plain) and not is_unseen(plain) { shown.push_char(plain) }
  }

  unicode.name_key(unicode.words(shown).join(" "))
}

pub fn looks_blank(name: Str) -> Bool {
  for char in name.chars {
    if equated(char) is some(plain) and not plain.is_space() and not is_unseen(plain) {
      return false
    }
  }

  true
}

// Whether an earlier release may have given this name another key. It's much quicker than `key_of`.
pub fn had_another_key(name: Str) -> Bool {
  for char in name.chars {
    if equated(char) != char { return true }
  }

  false
}

// All that has changed in the keys since the first release, which a test checks. A character counts
// as another, or as none if it doesn't show. To make more names the same, add a row.
table equated(char: Char) -> Char? {
  '‘' or '’'              => '\''
  '“' or '”'              => '"'
  '\u{2800}'              => ' '   // the blank Braille cell
  '\u{fff9}'..='\u{fffc}' => none  // These mark an annotation, or stand for an object.
  else                    => char
}

fn is_unseen(char: Char) -> Bool {
  is_control = char is '\u{0}'..='\u{1f}' | '\u{7f}'..='\u{9f}'
  (is_control and not char.is_space()) or unicode.is_default_ignorable(char)
}

expect key_of("Pay\ttax") == key_of("pay tax") and key_of("Pay tax") != key_of("Paytax")
expect key_of("Résumé") != key_of("Resume")
expect looks_blank("") and not looks_blank("\u{200b}税") and not looks_blank("\u{fffd}")
