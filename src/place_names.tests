test "each comparison ignores just the differences that it should" {
  (other, is_duplicate, is_renamed, sorts_alike) = each(
    ("POST OFFICE", true, false, true),
    (" Post Office ", true, false, true),
    ("Post  Office", true, true, false),
    ("Póst Office", false, true, true),
  )

  expect (duplicate_key(other) == duplicate_key("Post Office")) == is_duplicate
  expect is_rename("Post Office", other) == is_renamed
  expect (sort_key(other) == sort_key("Post Office")) == sorts_alike
}

// No two of these are the same letter, though the last is Cyrillic and looks like the first.
table Letter | small: Str | capital: Str | other_form: Str {
  o          | "o"        | "O"          | "o"
  e          | "e"        | "E"          | "e"
  e_acute    | "é"        | "É"          | "e\u{301}"
  cyrillic_o | "\u{43e}"  | "\u{41e}"    | "\u{43e}"
}

const spaces: [Char] = [' ', '\t', '\n', '\u{a0}', '\u{2003}', '\u{2009}', '\u{202f}', '\u{3000}']
const zero_widths: [Char] = ['\u{200b}', '\u{2060}', '\u{feff}']

type Keystroke = small(Letter) | capital(Letter) | other_form(Letter) | space(u8) | zero_width(u8)

test "a name's key is its words, however they're typed and spaced" (keystrokes: List<Keystroke>) {
  var typed = "", read_as = ""
  for keystroke in keystrokes {
    (entered, meant): (Text, Text) = match keystroke {
      :small(letter) => (letter.small, letter.small)
      :capital(letter) => (letter.capital, letter.small)
      :other_form(letter) => (letter.other_form, letter.small)
      :space(n) => ("{spaces[n % spaces.size]}", if read_as.ends_with(" ") { "" } else { " " })
      :zero_width(n) => ("{zero_widths[n % zero_widths.size]}", "")
    }

    typed += entered
    read_as += meant
  }

  expect duplicate_key(typed) == read_as.trim()
}
