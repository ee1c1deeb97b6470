// The first release's rule, which saved cleanings may have gone by. Never bring it up to date.
fn first_key_of(name: Str) -> Text {
  var shown = ""
  for char in name.chars {
    is_control = char is '\u{0}'..='\u{1f}' | '\u{7f}'..='\u{9f}'
    is_hidden = (is_control and not char.is_space()) or unicode.is_default_ignorable(char)
    if not is_hidden { shown.push_char(char) }
  }

  unicode.name_key(unicode.words(shown).join(" "))
}

// Otherwise a saved merge or strike could miss a spelling that has since become the same name.
test "no character's key has changed, unless had_another_key says so" {
  set_time_limit(2m)
  for code in 0..=0x10ffff {
    char = Char.of(code) else continue
    name = "{char}a{char}{char}b"
    expect had_another_key(name) or key_of(name) == first_key_of(name)
  }
}

test "no name's key has changed, unless had_another_key says so" (name: Text) {
  expect had_another_key(name) or key_of(name) == first_key_of(name)
}
