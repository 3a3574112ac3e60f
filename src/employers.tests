expect named(" Acme, Inc. ")?.name == "Acme, Inc."

test "whatever a member types, a colleague who picks the name that's shown joins them" (
  typed: Text,
) {
  employer = named(typed)
  expect named(employer?.name else "") == employer
}
