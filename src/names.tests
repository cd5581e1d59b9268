// However a name is typed or pasted, it's never taken for a second player or a second event.
import ./circuit { Circuit, UnknownEvent }
import ./history { Event, Problem }
import ./samples { away, played, sample_history, upcoming }

// A reader can tell any two of these apart.
table Reading | words: Str {
  plain       | "Zoe van Lin"
  accented    | "Zo\u{e9} van Lin"
  dotted      | "\u{17b}oe van Lin"
  dot_below   | "Zoe van Li\u{323}n"
  joined      | "Zoe vanLin"
  quoted      | "Zoe 'van' Lin"
  backticked  | "Zoe `van` Lin"
}

table LetterI     | typed: Str {
  small           | "i"
  capital         | "I"
  dotless         | "\u{131}"
  dotted_capital  | "\u{130}"
  small_and_dot   | "i\u{307}"
  capital_and_dot | "I\u{307}"
  dotless_and_dot | "\u{131}\u{307}"
}

table Apostrophe | char: Char {
  straight       | '\''
  opening        | '\u{2018}'
  closing        | '\u{2019}'
  modifier       | '\u{2bc}'
}

table Blank   | char: Char {
  space       | ' '
  no_break    | '\u{a0}'
  tab         | '\t'
  line_break  | '\n'
  narrow      | '\u{202f}'
  ideographic | '\u{3000}'
}

// What comes along unseen from web pages, spreadsheets and phones' contacts.
table Mark         | char: Char {
  zero_width_space | '\u{200b}'
  byte_order       | '\u{feff}'
  soft_hyphen      | '\u{ad}'
  left_to_right    | '\u{200e}'
  embedding        | '\u{202a}'
  isolate_end      | '\u{2069}'
  joiner           | '\u{200d}'
  variation        | '\u{fe0f}'
  null             | '\u{0}'
  backspace        | '\u{8}'
  unit_separator   | '\u{1f}'
  delete           | '\u{7f}'
  wrong_encoding   | '\u{9d}'
}

// `gap` is what stands between the words, if it isn't one space.
data Typed {
  reading: Reading,
  letter_i: LetterI,
  is_upper: Bool,
  has_separate_accents: Bool,
  apostrophes: (Apostrophe, Apostrophe),
  before: List<Blank>,
  gap: List<Blank>,
  after: List<Blank>,
  marks: List<(u8, Mark)>,
}

fn text_of(blanks: [Blank]) -> Text { blanks.map(blank => "{blank.char}").join("") }

fn with_marks(text: Str, marks: [(u8, Mark)]) -> Text {
  var chars = text.char_list()
  for (at, mark) in marks { chars.insert(Int(at) % (chars.size + 1), mark.char) }
  chars.map(char => "{char}").join("")
}

fn Typed.name(self) -> Name {
  var text = @reading.words.replace("i", @letter_i.typed)
  text = text.replace("'van'", "{@apostrophes.0.char}van{@apostrophes.1.char}")
  if @is_upper { text = unicode.upper(text) }
  if @has_separate_accents { text = unicode.nfd(text) }
  if not @gap.is_empty() { text = text.replace(" ", text_of(@gap)) }
  with_marks(text_of(@before) + text + text_of(@after), @marks)
}

fn won_by(player: Name, event_name: Name) -> Event {
  Event { ..played(event_name, 5, "Bo"), finish: [[player]] }
}

test "a player's name has one spelling, wherever it's used" (a: Typed, b: Typed) {
  cup = won_by(a.name(), "Cup")
  history = each(
    sample_history([cup, won_by(b.name(), "Bowl")]),
    sample_history([cup, Event { ..upcoming("Bowl", 9, "Bo"), entrants: [b.name()] }]),
    sample_history([cup], [away(b.name(), 7, 8)]),
  )
  if a.reading == b.reading and a.name() != b.name() {
    expect Circuit.replay(history) fails Problem.two_spellings(_, _)
  } else if a.reading != b.reading and not history.absences.is_empty() {
    expect Circuit.replay(history) fails Problem.absent_but_in_no_event(b.name())
  } else {
    expect Circuit.replay(history) succeeds
  }
}

test "two events are refused just if their names read alike" (a: Typed, b: Typed) {
  history = sample_history([won_by("Bo", a.name()), won_by("Bo", b.name())])
  if a.reading == b.reading {
    expect Circuit.replay(history) fails Problem.repeated_event(_)
  } else {
    expect Circuit.replay(history) succeeds
  }
}

test "an event is found by just the names that read like its own" (own: Typed, asked: Typed) {
  circuit = Circuit.replay(sample_history([won_by("Bo", own.name())]))
  if own.reading == asked.reading {
    expect circuit.event(asked.name()).name == own.name()
  } else {
    expect circuit.event(asked.name()) fails UnknownEvent { .. }
  }
}

test "an apostrophe counts even where it's one character with its letter" (apostrophe: Apostrophe) {
  expect name_key("Flip \u{149} Tilt") == name_key("Flip {apostrophe.char}n Tilt")
}

fn chars_where(is_wanted: fn(Char) -> Bool) -> List<Char> {
  var found = List<Char>()
  for code in 0..=0x10ffff {
    if Char.of(u32(code)) is some(char) and is_wanted(char) { found.push(char) }
  }

  found
}

test "every letter in Unicode is the same in each of its cases" {
  for char in chars_where(each => unicode.is_upper(each) or unicode.is_lower(each)) {
    letter = "{char}"
    for recased in [unicode.upper(letter), unicode.lower(letter), "{unicode.title_char(char)}"] {
      expect name_key(recased) == name_key(letter)
    }
  }
}

test "a name with nothing to see is blank" (blanks: List<Blank>, marks: List<(u8, Mark)>) {
  expect Name.of(with_marks(text_of(blanks), marks)) is none
}

test "every control character is a space, or else an invisible mark" {
  for char in chars_where(each => each is '\u{0}'..='\u{1f}' | '\u{7f}'..='\u{9f}') {
    reading = if char is '\t'..='\r' | '\u{85}' { "Ann Lee" } else { "AnnLee" }
    expect name_key("{char}Ann{char}Lee{char}") == name_key(reading)
    expect spelled_out("Ann{char}") == "Ann<U+00{Int(char).hex(2).upper_ascii()}>"
    expect Name.of("{char}") is none
  }
}
