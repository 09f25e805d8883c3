// When two names would be taken for the same one on a screen.
import unicode

// Names come out the same if they differ only in case, in spacing or in characters that don't show.
pub fn normalized(name: Str) -> Text {
  var visible = ""
  for char in name.chars {
    if not unicode.is_default_ignorable(char) { visible.push_char(char) }
  }

  unicode.name_key(unicode.words(visible).join(" "))
}
