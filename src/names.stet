// When two names are the same. Names are often pasted, so only what a reader can see counts.
import unicode

pub type Name = Text where it.chars.any(is_visible), "can't be blank"

fn is_visible(char: Char) -> Bool {
  not char.is_space() and not unicode.is_default_ignorable(char)
}

// Two names have one key if they differ only in case, in how an accent or an apostrophe was typed,
// in invisible marks, or in the kind or amount of space around their words.
pub fn name_key(name: Str) -> Text {
  var unmarked = ""
  for char in name.chars {
    if not unicode.is_default_ignorable(char) { unmarked.push_char(char) }
  }

  // Apostrophes come last, since folding the case of U+0149 gives one.
  var key = unicode.name_key(unicode.words(unmarked).join(" "))
  for apostrophe in ["\u{2018}", "\u{2019}", "\u{2bc}"] {
    if key.contains(apostrophe) { key = key.replace(apostrophe, "'") }
  }

  key
}

// Returns a name with its invisible marks and odd spaces written out, as in "Ann<U+00A0>Lee", so
// that the organizer can find them.
pub fn spelled_out(name: Str) -> Text {
  name.chars
    .map(char => {
      if char == ' ' or is_visible(char) {
        "{char}"
      } else {
        "<U+{Int(char).hex(4).upper_ascii()}>"
      }
    })
    .join("")
}
