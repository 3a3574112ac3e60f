import ./helpers/lettering { accepted }

expect accepted(" Acme, Inc. ")?.name == "Acme, Inc."

test "whatever a member types, a colleague who picks the name that's shown joins them" (
  typed: Text,
) {
  employer = accepted(typed)
  expect accepted(employer?.name else "") == employer
}
