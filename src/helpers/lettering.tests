// The ways that a name can be written, for the tests of matching and of objections.
import unicode
import ../employers { Employer }

// Returns none if the name is refused.
pub fn accepted(typed: Str) -> Employer? {
  employers.named(typed) catch _ { return none }
}

pub table Gap      | text: Str {
  space            | " "
  period           | "."
  comma            | ","
  period_and_comma | ".,"
  period_and_space | ". "
  hyphen           | "-"
  underscore       | "_"
  slash            | "/"
  ampersand        | " & "
  spelled_and      | " and "
  bracket          | " ("
  tab              | "\t"
  unbroken_space   | "\u{a0}"
  wide_period      | "．"
  dash             | "—"
}

pub type Style = lower | upper | accented | decomposed | wide | padded

pub fn styled(word: Str, style: Style) -> Text {
  match style {
    :lower => word
    :upper => word.upper_ascii()
    :accented => word.replace("a", "Á").replace("o", "ø").replace("e", "è")
    :decomposed => word.replace("a", "a\u{301}").replace("c", "c\u{327}")
    :wide => word.replace("c", "ｃ").replace("t", "Ｔ")
    :padded => word.replace("a", "a\u{200b}").replace("i", "\u{ad}i")
  }
}

pub fn characters_with(property: Str) -> List<Char> {
  ranges = unicode.property_ranges(property) else panic("there's no such property")
  var found = List<Char>()
  for ends in ranges.chunks(2) {
    for code in ends[0]..=ends[1] {
      found.push(Char.of(u32(code)) else panic("it's a surrogate"))
    }
  }

  found
}

// These are the characters after which Unicode requires a new line.
pub const line_breaks = "\n\u{b}\u{c}\r\u{85}\u{2028}\u{2029}"
