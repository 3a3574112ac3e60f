test "other spellings of a name are the same employer" {
  spelling = each(
    "ACME LABS",
    "  acme   labs ",
    "Acme-Labs",
    "AcmeLabs",
    "Acme_Labs",
    "Ácme Labs",
    "The Acme Labs",
    "Acme Labs, Inc.",
    "Acme Labs S.A.",
    "Acme Labs Pty Ltd",
    "Ac\u{200b}me Labs I\u{200d}nc",
    "Ａcme Labs",
  )
  expect named(spelling)?.key == "acmelabs"
}

test "different names are different employers" {
  names: List<Text> = [
    "Acme", "Acme Labs", "Acme 2", "Cisco", "Cis", "The", "Inc", "AND Digital", "Digital",
    "東京大学", "京都大学", "МГУ", "МГТУ", "ΕΜΠ", "ΕΚΠΑ", "काल", "कुल",
  ]
  expect Set.of(names.filter_map(name => named(name)?.key)).size == names.size
}

expect named(each("", "---", "\u{200b}")) is none
expect named(" Acme, Inc. ")?.name == "Acme, Inc."

test "a period separates an ending or a leading The, as other punctuation does" {
  spelling = each(
    "Acme Co.,Ltd.",
    "Acme Co.Ltd.",
    "Acme.Inc",
    "The.Acme",
    "Acme…Inc",
    "Acme.S.A.",
    "Acme S. A.",
    "Acme S/A",
    "Acme Co.L.L.C.",
    "Acme LL.C.",
    "Acme™",
  )
  expect named(spelling)?.key == "acme"
}

test "initials aren't mistaken for an ending, or run into one" {
  (spelling, key) = each(
    ("Acme U.S.A.", "acmeusa"),
    ("N. A. S. A.", "nasa"),
    ("S.A.P. S.A.", "sap"),
    ("AT&T S.A.", "att"),
    ("Channel 4 S. A.", "channel4"),
    ("Booking.com B.V.", "bookingcom"),
    ("S.A.S.", "sas"),
    ("AT&T S. A.", "attsa"),
    ("AT&T S.à r.l.", "att"),
    ("A. B. S. A.", "absa"),
    ("S.à r.l.", "sarl"),
    ("Studio A S.A.", "studio"),
    ("Studio A SA", "studioa"),
    ("Studio A, S.A.", "studioa"),
    ("Studio A and S.A.", "studioa"),
    ("Acme Co R.P.", "acmecorp"),
  )
  expect named(spelling)?.key == key
}

test "an employer's legal name is the same employer as its everyday one" {
  (legal, everyday) = each(
    ("SAP SE", "SAP"),
    ("Koninklijke Philips N.V.", "Koninklijke Philips"),
    ("Trumpf GmbH & Co. KG", "Trumpf"),
    ("Bloomberg L.P.", "Bloomberg"),
    ("Novo Nordisk A/S", "Novo Nordisk"),
    ("Zoho Pvt. Ltd.", "Zoho"),
    ("Eli Lilly and Company", "Eli Lilly"),
    ("Johnson & Johnson", "Johnson and Johnson"),
    ("Texas A&M", "Texas A and M"),
    ("Acme℠", "Acme"),
  )
  expect named(legal)?.key == named(everyday)?.key
}

// ## Generated spellings

// Several of these have "the", "and" or an ending inside them, which has to be kept.
type Word = acme | labs | cisco | theory | visa | zinc | lab | sandia | atlas

// This isn't made from `company_endings`, so that a test notices if one of those is lost.
type Ending =
  | ab
  | ag
  | aps
  | as
  | asa
  | bv
  | co
  | company
  | corp
  | corporation
  | ev
  | ggmbh
  | gmbh
  | inc
  | incorporated
  | kg
  | kgaa
  | kk
  | limited
  | llc
  | llp
  | lp
  | ltd
  | ltda
  | nv
  | oy
  | oyj
  | pbc
  | plc
  | private
  | pte
  | pty
  | pvt
  | sa
  | sarl
  | sas
  | se
  | sl
  | spa
  | srl

table Gap          | text: Str {
  space            | " "
  period           | "."
  comma            | ","
  period_and_comma | ".,"
  period_and_space | ". "
  hyphen           | "-"
  underscore       | "_"
  slash            | "/"
  ampersand        | " & "
  spelled_and      | " and "
  bracket          | " ("
  tab              | "\t"
  unbroken_space   | "\u{a0}"
  wide_period      | "．"
  dash             | "—"
}

type Style = lower | upper | accented | decomposed | wide | padded

fn styled(word: Str, style: Style) -> Text {
  match style {
    :lower => word
    :upper => word.upper_ascii()
    :accented => word.replace("a", "Á").replace("o", "ø").replace("e", "è")
    :decomposed => word.replace("a", "a\u{301}").replace("c", "c\u{327}")
    :wide => word.replace("c", "ｃ").replace("t", "Ｔ")
    :padded => word.replace("a", "a\u{200b}").replace("i", "\u{ad}i")
  }
}

test "a name's key is its own words, however it's written" (
  article: (Style, Gap)?,
  first: (Word, Style),
  others: List<(Gap?, Word, Style)>,
  endings: List<(Gap, Ending, Style)>,
  last_gap: Gap?,
) {
  var spelling = "", key = Text(first.0.name)
  if article is some((style, gap)) { spelling += "{styled("the", style)}{gap.text}" }
  spelling += styled(first.0.name, first.1)
  for (gap, word, style) in others {
    spelling += "{gap?.text else ""}{styled(word.name, style)}"
    key += word.name
  }

  for (gap, ending, style) in endings { spelling += "{gap.text}{styled(ending.name, style)}" }
  expect named("{spelling}{last_gap?.text else ""}")?.key == key
}

test "every ending is dropped after every gap, whether or not it's written as initials" {
  for ending in Ending.all {
    var initials = ""
    for letter in ending.name.chars { initials += "{letter}." }
    for gap in Gap.all {
      expect named("Acme{gap.text}{ending.name}")?.key == "acme"
      expect named("Acme Co{gap.text}{initials}")?.key == "acme"
    }
  }
}

// Returns each way to part its letters with periods and spaces.
fn spelled_out(ending: Ending) -> List<Text> {
  var spellings: List<Text> = [ending.name[..1]]
  for letter in ending.name[1..].chars {
    spellings = spellings.flat_map(start => [Text("{start}.{letter}"), "{start} {letter}"])
  }

  spellings
}

test "every ending is dropped, wherever periods and spaces fall between its letters" {
  (before, after) = each(("Acme ", ""), ("Acme.", "."), ("Acme S.A., ", ". & Co. K.G."))
  for ending in Ending.all {
    for spelling in spelled_out(ending) { expect named("{before}{spelling}{after}")?.key == "acme" }
  }
}

test "an ending that's spelled out is dropped, with any mix of periods and spaces in any style" (
  word: Word,
  gap: Gap,
  ending: Ending,
  letters: [(Style, u8); 12],
) {
  partings: [Str] = [".", " ", ". ", " .", " . ", "..", "  ", "．", ".\u{a0}", "\t"]
  var spelling = "{word.name}{gap.text}"
  for i in 0..ending.name.size {
    (style, pick) = letters[i]
    spelling += "{styled(ending.name[i..i + 1], style)}{partings[Int(pick) % partings.size]}"
  }

  expect named(spelling)?.key == word.name
}

test "whatever a member types, a colleague who picks the name that's shown joins them" (
  typed: Text,
) {
  employer = named(typed)
  expect named(employer?.name else "") == employer
}

// This isn't made from `non_employers`, for the same reason as Ending.
const answers_without_an_employer: List<Text> = [
  "freelance", "freelancer", "i have no employer", "independent", "independent consultant",
  "independent contractor", "independent researcher", "individual", "myself", "n a",
  "no affiliation", "no employer", "nobody", "none", "not applicable", "not employed", "retired",
  "self", "self employed", "student", "unaffiliated", "unemployed", "volunteer",
]

test "saying that one has no employer never makes one, however it's written" (
  style: Style,
  gap: Gap?,
  last_gap: Gap?,
) {
  for answer in answers_without_an_employer {
    spelling = styled(answer, style).replace(" ", gap?.text else "")
    expect named("{spelling}{last_gap?.text else ""}") is none
  }
}

// These are real employers, whose people mustn't be told that they have none.
expect named(each("The Independent", "Freelancer Ltd", "Self Financial")) is not none

// ## Names that look the same

fn characters_with(property: Str) -> List<Char> {
  ranges = unicode.property_ranges(property) else panic("there's no such property")
  var found = List<Char>()
  for ends in ranges.chunks(2) {
    for code in ends[0]..=ends[1] {
      found.push(Char.of(u32(code)) else panic("it's a surrogate"))
    }
  }

  found
}

test "no mark, space, punctuation or hidden character parts colleagues, or is a name by itself" {
  reordering = characters_with("Bidi_Control")
  for extra in characters_with(each("M", "Z", "P", "Cc", "Cf", "Default_Ignorable_Code_Point")) {
    expect named("{extra}") is none
    key = named("{extra}Ac{extra}me{extra}")?.key
    is_refused = reordering.has(extra) or line_breaks.contains("{extra}")
    expect if is_refused { key is none } else { key == "acme" }
    expect key_of("{extra}Ac{extra}me{extra}") == "acme"
  }
}

// These are the characters after which Unicode requires a new line.
const line_breaks = "\n\u{b}\u{c}\r\u{85}\u{2028}\u{2029}"

test "any space beside a slash, or any line break, makes more than one name" {
  slash = each("/", "\u{ff0f}", "\u{2044}", "\u{2215}")
  for space in characters_with("White_Space") {
    expect named("Acme{space}{slash}Cedar") is none and named("Acme{slash}{space}Cedar") is none
    expect (named("Acme{space}Cedar") is none) == line_breaks.contains("{space}")
    expect named("{space}{slash}Acme{slash}Cedar{slash}{space}")?.key == "acmecedar"
  }
}

test "no mark or hidden character keeps a space from being beside a slash" {
  for extra in characters_with(each("M", "Cc", "Cf", "Default_Ignorable_Code_Point")) {
    expect named("Acme {extra}/Cedar") is none and named("Acme/{extra} Cedar") is none
  }
}

test "case doesn't matter in any alphabet" {
  for capital in characters_with("Lu") {
    small = unicode.lower_char(capital)
    expect key_of("{capital}x") == key_of("{small}x")
    expect named("{capital}x")?.key == named("{small}x")?.key
  }
}

// Each has a Latin letter, and then the Cyrillic and Greek ones that are drawn like it.
const twins: List<Text> = [
  "AАΑ", "BВΒ", "CС", "EЕΕ", "HНΗ", "IІӀΙ", "JЈͿ", "KКΚ", "MМΜ", "NΝ", "OОΟ", "PРΡ", "QԚ", "SЅ",
  "TТΤ", "VѴ", "WԜ", "XХΧ", "YУҮΥ", "ZΖ", "aаα", "cс", "dԁ", "eе", "hһ", "iіι", "jјϳ", "oоο", "pрρ",
  "qԛ", "sѕ", "vѵ", "wԝ", "xх", "yу",
]

test "a name has one key, whichever alphabet each of its letters is from" (picks: List<(u8, u8)?>) {
  var latin = "", mixed = ""
  for pick in picks {
    (letter, alphabet) = pick else {
      latin += " "
      mixed += " "
      continue
    }

    var choices = List<Char>()
    for choice in twins[Int(letter) % twins.size].chars { choices.push(choice) }
    latin.push_char(choices[0])
    mixed.push_char(choices[Int(alphabet) % choices.size])
  }

  // A name that was saved before mixed words were refused still needs its key.
  expect key_of(mixed) == key_of(latin)
  expect objection(mixed) == :mixed_word or named(mixed)?.key == named(latin)?.key
}

// Each alphabet is given with a word in it. Its letters come from Unicode, and not from a list of
// those that look alike, which could miss one.
const alphabets: [(Str, Str)] = [("Latin", "Acme"), ("Greek", "Εθνική"), ("Cyrillic", "Яндекс")]

test "any letter is refused in a word of another alphabet, and accepted as a word by itself" {
  ((script, _), (other, word)) = (alphabets[each(0..3)], alphabets[each(0..3)])
  for letter in characters_with(script).filter(unicode.is_letter) {
    for name in [Text("{letter}{word}"), "{word}{letter}", "Lab {word}2{letter}{word}"] {
      expect (named(name) is none) == (script != other)
    }

    expect named("{word} {letter}") is not none and named("{letter}-{word}") is not none
  }
}

test "no mark or hidden character ends a word that mixes alphabets" {
  for extra in characters_with(each("M", "Cc", "Cf", "Default_Ignorable_Code_Point")) {
    expect extra.is_space() or named("A{extra}\u{3f2}{extra}me") is none
  }
}

// These have a bold Greek nu, and then bold Latin letters. Unicode gives those no alphabet.
expect named(each("N\u{1d6ce}idia", "\u{1d400}\u{3f2}\u{1d426}\u{1d41e}")) is none

// NFKC would make Latin letters of the first two's signs.
expect named(each("Яндекс™", "Школа№5", "Яндекс.Cloud", "東京Acme")) is not none
