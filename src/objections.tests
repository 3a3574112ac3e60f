import ./helpers/lettering { Gap, Style, accepted, characters_with, line_breaks, styled }

expect accepted(each("", "---", "\u{200b}")) is none

// ## Saying that one has no employer

// This isn't made from `non_employers`, so that a test notices if one of those is lost.
const answers_without_an_employer: List<Text> = [
  "freelance", "freelancer", "i have no employer", "independent", "independent consultant",
  "independent contractor", "independent researcher", "individual", "myself", "n a",
  "no affiliation", "no employer", "nobody", "none", "not applicable", "not employed", "retired",
  "self", "self employed", "student", "unaffiliated", "unemployed", "volunteer",
]

test "saying that one has no employer never makes one, however it's written" (
  style: Style,
  gap: Gap?,
  last_gap: Gap?,
) {
  for answer in answers_without_an_employer {
    spelling = styled(answer, style).replace(" ", gap?.text else "")
    expect accepted("{spelling}{last_gap?.text else ""}") is none
  }
}

// These are real employers, whose people mustn't be told that they have none.
expect accepted(each("The Independent", "Freelancer Ltd", "Self Financial")) is not none

// ## Several names

test "any space beside a slash, or any line break, makes more than one name" {
  slash = each("/", "\u{ff0f}", "\u{2044}", "\u{2215}")
  for space in characters_with("White_Space") {
    expect accepted("Acme{space}{slash}Cedar") is none
      and accepted("Acme{slash}{space}Cedar") is none
    expect (accepted("Acme{space}Cedar") is none) == line_breaks.contains("{space}")
    expect accepted("{space}{slash}Acme{slash}Cedar{slash}{space}")?.key == "acmecedar"
  }
}

test "no mark or hidden character keeps a space from being beside a slash" {
  for extra in characters_with(each("M", "Cc", "Cf", "Default_Ignorable_Code_Point")) {
    expect accepted("Acme {extra}/Cedar") is none and accepted("Acme/{extra} Cedar") is none
  }
}

// ## Mixed alphabets

// Each alphabet is given with a word in it. Its letters come from Unicode, and not from a list of
// those that look alike, which could miss one.
const alphabets: [(Str, Str)] = [("Latin", "Acme"), ("Greek", "Εθνική"), ("Cyrillic", "Яндекс")]

test "any letter is refused in a word of another alphabet, and accepted as a word by itself" {
  ((script, _), (other, word)) = (alphabets[each(0..3)], alphabets[each(0..3)])
  for letter in characters_with(script).filter(unicode.is_letter) {
    for name in [Text("{letter}{word}"), "{word}{letter}", "Lab {word}2{letter}{word}"] {
      expect (accepted(name) is none) == (script != other)
    }

    expect accepted("{word} {letter}") is not none and accepted("{letter}-{word}") is not none
  }
}

test "no mark or hidden character ends a word that mixes alphabets" {
  for extra in characters_with(each("M", "Cc", "Cf", "Default_Ignorable_Code_Point")) {
    expect extra.is_space() or accepted("A{extra}\u{3f2}{extra}me") is none
  }
}

// These have a bold Greek nu, and then bold Latin letters. Unicode gives those no alphabet.
expect accepted(each("N\u{1d6ce}idia", "\u{1d400}\u{3f2}\u{1d426}\u{1d41e}")) is none

// NFKC would make Latin letters of the first two's signs.
expect accepted(each("Яндекс™", "Школа№5", "Яндекс.Cloud", "東京Acme")) is not none
