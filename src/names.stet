// When two names are the same. Names are often pasted, so only what a reader can see counts.
import unicode

pub type Name = Text where it.chars.any(is_visible), "can't be blank"

fn is_visible(char: Char) -> Bool { not char.is_space() and not is_invisible_mark(char) }

fn is_invisible_mark(char: Char) -> Bool {
  unicode.is_default_ignorable(char) or (unicode.category(char) is :control and not char.is_space())
}

// Two names have one key if they differ only in case, in how an accent, an apostrophe or an i was
// typed, in invisible marks, or in the kind or amount of space around their words.
pub fn name_key(name: Str) -> Text {
  var unmarked = ""
  for char in name.chars {
    if not is_invisible_mark(char) { unmarked.push_char(char) }
  }

  key = unicode.name_key(unicode.words(unmarked).join(" "))

  // This only saves time. The curly apostrophes, ı and every accent are outside ASCII, so the steps
  // below would leave such a key as it is.
  if key.is_ascii() { return key }

  // Apostrophes come after the case is folded, since folding U+0149 gives one.
  with_plain_i(with_plain_apostrophes(key))
}

fn with_plain_apostrophes(take key: Text) -> Text {
  for apostrophe in ["\u{2018}", "\u{2019}", "\u{2bc}"] {
    if key.contains(apostrophe) { key = key.replace(apostrophe, "'") }
  }

  key
}

// Turkish pairs I with ı and İ with i, so in a key all four are i. A dot above one is dropped, even
// if another accent comes between them.
fn with_plain_i(key: Str) -> Text {
  var plain = "", is_on_i = false
  for char in unicode.nfd(key.replace("ı", "i")).chars {
    if unicode.category(char) is not :nonspacing_mark { is_on_i = char == 'i' }
    if not (is_on_i and char == '\u{307}') { plain.push_char(char) }
  }

  plain
}

// Returns a name with its invisible marks and odd spaces written out, as in "Ann<U+00A0>Lee", so
// that the organizer can find them.
pub fn spelled_out(name: Str) -> Text {
  name.chars
    .map(char => {
      if char == ' ' or is_visible(char) {
        "{char}"
      } else {
        "<U+{Int(char).hex(4).upper_ascii()}>"
      }
    })
    .join("")
}
