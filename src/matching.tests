import ./objections
import ./helpers/lettering { Gap, Style, accepted, characters_with, line_breaks, styled }

test "other spellings of a name are the same employer" {
  spelling = each(
    "ACME LABS",
    "  acme   labs ",
    "Acme-Labs",
    "AcmeLabs",
    "Acme_Labs",
    "Ácme Labs",
    "The Acme Labs",
    "Acme Labs, Inc.",
    "Acme Labs S.A.",
    "Acme Labs Pty Ltd",
    "Ac\u{200b}me Labs I\u{200d}nc",
    "Ａcme Labs",
  )
  expect accepted(spelling)?.key == "acmelabs"
}

test "different names are different employers" {
  names: List<Text> = [
    "Acme", "Acme Labs", "Acme 2", "Cisco", "Cis", "The", "Inc", "AND Digital", "Digital",
    "東京大学", "京都大学", "МГУ", "МГТУ", "ΕΜΠ", "ΕΚΠΑ", "काल", "कुल",
  ]
  expect Set.of(names.filter_map(name => accepted(name)?.key)).size == names.size
}

test "a period separates an ending or a leading The, as other punctuation does" {
  spelling = each(
    "Acme Co.,Ltd.",
    "Acme Co.Ltd.",
    "Acme.Inc",
    "The.Acme",
    "Acme…Inc",
    "Acme.S.A.",
    "Acme S. A.",
    "Acme S/A",
    "Acme Co.L.L.C.",
    "Acme LL.C.",
    "Acme™",
  )
  expect accepted(spelling)?.key == "acme"
}

test "initials aren't mistaken for an ending, or run into one" {
  (spelling, key) = each(
    ("Acme U.S.A.", "acmeusa"),
    ("N. A. S. A.", "nasa"),
    ("S.A.P. S.A.", "sap"),
    ("AT&T S.A.", "att"),
    ("Channel 4 S. A.", "channel4"),
    ("Booking.com B.V.", "bookingcom"),
    ("S.A.S.", "sas"),
    ("AT&T S. A.", "attsa"),
    ("AT&T S.à r.l.", "att"),
    ("A. B. S. A.", "absa"),
    ("S.à r.l.", "sarl"),
    ("Studio A S.A.", "studio"),
    ("Studio A SA", "studioa"),
    ("Studio A, S.A.", "studioa"),
    ("Studio A and S.A.", "studioa"),
    ("Acme Co R.P.", "acmecorp"),
    ("Acme S.à, r.l.", "acmesarl"),
    ("T.H.E. Acme", "acme"),
    ("T.H.E.O. Acme", "theoacme"),
  )
  expect accepted(spelling)?.key == key
}

test "an employer's legal name is the same employer as its everyday one" {
  (legal, everyday) = each(
    ("SAP SE", "SAP"),
    ("Koninklijke Philips N.V.", "Koninklijke Philips"),
    ("Trumpf GmbH & Co. KG", "Trumpf"),
    ("Bloomberg L.P.", "Bloomberg"),
    ("Novo Nordisk A/S", "Novo Nordisk"),
    ("Zoho Pvt. Ltd.", "Zoho"),
    ("Eli Lilly and Company", "Eli Lilly"),
    ("Johnson & Johnson", "Johnson and Johnson"),
    ("Texas A&M", "Texas A and M"),
    ("Acme℠", "Acme"),
  )
  expect accepted(legal)?.key == accepted(everyday)?.key
}

// ## Generated spellings

// Several of these have "the", "and" or an ending inside them, which has to be kept.
type Word = acme | labs | cisco | theory | visa | zinc | lab | sandia | atlas

// This isn't made from `company_endings`, so that a test notices if one of those is lost.
type Ending =
  | ab
  | ag
  | aps
  | as
  | asa
  | bv
  | co
  | company
  | corp
  | corporation
  | ev
  | ggmbh
  | gmbh
  | inc
  | incorporated
  | kg
  | kgaa
  | kk
  | limited
  | llc
  | llp
  | lp
  | ltd
  | ltda
  | nv
  | oy
  | oyj
  | pbc
  | plc
  | private
  | pte
  | pty
  | pvt
  | sa
  | sarl
  | sas
  | se
  | sl
  | spa
  | srl

test "a name's key is its own words, however it's written" (
  article: (Style, Gap)?,
  first: (Word, Style),
  others: List<(Gap?, Word, Style)>,
  endings: List<(Gap, Ending, Style)>,
  last_gap: Gap?,
) {
  var spelling = "", key = Text(first.0.name)
  if article is some((style, gap)) { spelling += "{styled("the", style)}{gap.text}" }
  spelling += styled(first.0.name, first.1)
  for (gap, word, style) in others {
    spelling += "{gap?.text else ""}{styled(word.name, style)}"
    key += word.name
  }

  for (gap, ending, style) in endings { spelling += "{gap.text}{styled(ending.name, style)}" }
  expect accepted("{spelling}{last_gap?.text else ""}")?.key == key
}

test "every ending is dropped after every gap, whether or not it's written as initials" {
  for ending in Ending.all {
    var initials = ""
    for letter in ending.name.chars { initials += "{letter}." }
    for gap in Gap.all {
      expect accepted("Acme{gap.text}{ending.name}")?.key == "acme"
      expect accepted("Acme Co{gap.text}{initials}")?.key == "acme"
    }
  }
}

// Returns each way to part its letters with periods and spaces.
fn spelled_out(ending: Ending) -> List<Text> {
  var spellings: List<Text> = [ending.name[..1]]
  for letter in ending.name[1..].chars {
    spellings = spellings.flat_map(start => [Text("{start}.{letter}"), "{start} {letter}"])
  }

  spellings
}

test "every ending is dropped, wherever periods and spaces fall between its letters" {
  (before, after) = each(("Acme ", ""), ("Acme.", "."), ("Acme S.A., ", ". & Co. K.G."))
  for ending in Ending.all {
    for spelling in spelled_out(ending) {
      expect accepted("{before}{spelling}{after}")?.key == "acme"
    }
  }
}

test "an ending that's spelled out is dropped, with any mix of periods and spaces in any style" (
  word: Word,
  gap: Gap,
  ending: Ending,
  letters: [(Style, u8); 12],
) {
  partings: [Str] = [".", " ", ". ", " .", " . ", "..", "  ", "．", ".\u{a0}", "\t"]
  var spelling = "{word.name}{gap.text}"
  for i in 0..ending.name.size {
    (style, pick) = letters[i]
    spelling += "{styled(ending.name[i..i + 1], style)}{partings[Int(pick) % partings.size]}"
  }

  expect accepted(spelling)?.key == word.name
}

// ## Names that look the same

test "no mark, space, punctuation or hidden character parts colleagues, or is a name by itself" {
  reordering = characters_with("Bidi_Control")
  for extra in characters_with(each("M", "Z", "P", "Cc", "Cf", "Default_Ignorable_Code_Point")) {
    expect accepted("{extra}") is none
    key = accepted("{extra}Ac{extra}me{extra}")?.key
    is_refused = reordering.has(extra) or line_breaks.contains("{extra}")
    expect if is_refused { key is none } else { key == "acme" }
    expect key_of("{extra}Ac{extra}me{extra}") == "acme"
  }
}

test "case doesn't matter in any alphabet" {
  for capital in characters_with("Lu") {
    small = unicode.lower_char(capital)
    expect key_of("{capital}x") == key_of("{small}x")
    expect accepted("{capital}x")?.key == accepted("{small}x")?.key
  }
}

// Each has a Latin letter, and then the Cyrillic and Greek ones that are drawn like it.
const twins: List<Text> = [
  "AАΑ", "BВΒ", "CС", "EЕΕ", "HНΗ", "IІӀΙ", "JЈͿ", "KКΚ", "MМΜ", "NΝ", "OОΟ", "PРΡ", "QԚ", "SЅ",
  "TТΤ", "VѴ", "WԜ", "XХΧ", "YУҮΥ", "ZΖ", "aаα", "cс", "dԁ", "eе", "hһ", "iіι", "jјϳ", "oоο", "pрρ",
  "qԛ", "sѕ", "vѵ", "wԝ", "xх", "yу",
]

test "a name has one key, whichever alphabet each of its letters is from" (picks: List<(u8, u8)?>) {
  var latin = "", mixed = ""
  for pick in picks {
    (letter, alphabet) = pick else {
      latin += " "
      mixed += " "
      continue
    }

    var choices = List<Char>()
    for choice in twins[Int(letter) % twins.size].chars { choices.push(choice) }
    latin.push_char(choices[0])
    mixed.push_char(choices[Int(alphabet) % choices.size])
  }

  // A name that was saved before mixed words were refused still needs its key.
  expect key_of(mixed) == key_of(latin)
  expect objections.against(mixed) == :mixed_word or accepted(mixed)?.key == accepted(latin)?.key
}
