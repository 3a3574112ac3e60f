test "other spellings of a name are the same employer" {
  spelling = each(
    "ACME LABS",
    "  acme   labs ",
    "Acme-Labs",
    "AcmeLabs",
    "Acme_Labs",
    "Ácme Labs",
    "The Acme Labs",
    "Acme Labs, Inc.",
    "Acme Labs S.A.",
    "Acme Labs Pty Ltd",
    "Ac\u{200b}me Labs I\u{200d}nc",
    "Ａcme Labs",
  )
  expect named(spelling)?.key == "acmelabs"
}

test "different names are different employers" {
  names: List<Text> = [
    "Acme", "Acme Labs", "Acme 2", "Cisco", "Cis", "The", "Inc", "東京大学", "京都大学",
  ]
  expect Set.of(names.filter_map(name => named(name)?.key)).size == names.size
}

expect named(each("", "---", "\u{200b}")) is none
expect named(" Acme, Inc. ")?.name == "Acme, Inc."
