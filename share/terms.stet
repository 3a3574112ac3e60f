// What a proposal asks for. A form shows the message that follows each `where`.
import json { Json }
import time

pub type Usd = Decimal(2)
pub type Amount = Usd where 0 < it <= 1_000_000_000, "Enter an amount from $0.01 to $1,000,000,000."

pub type Title = Text
  where not it.is_blank() and it.char_count() <= 120, "Enter a title of up to 120 characters."

pub type Details = Text where it.char_count() <= 10_000, "Keep this to 10,000 characters."

pub type OrganizationName = Text
  where not it.is_blank() and it.char_count() <= 100, "Enter a name of up to 100 characters."

// Who gets the whole amount. A member goes by their account id.
pub data Payee = unnamed | organization(name: OrganizationName) | member(id: Text)
pub Payee is Json

// The proposer chooses every field, so the page and the store share this type.
pub data Terms {
  title: Title,
  amount: Amount,
  details: Details = "",
  vote_by: time.Date? = none,
  payee: Payee = :unnamed,
}

pub Terms is Json

// The council is spread around the world, so a date lasts until it's over everywhere, at UTC-12.
pub fn Terms.is_overdue(self, now: Moment) -> Bool {
  @vote_by is some(last_day) and last_day < time.date(now - 12h)
}

test "a date has passed once it's over everywhere on Earth" {
  terms = Terms { title: "Sprint", amount: 1, vote_by: time.Date.parse("2027-03-01") }
  noon_after = time.parse("2027-03-02T12:00:00Z") else panic("that's a time")
  expect terms.is_overdue(noon_after) and not terms.is_overdue(noon_after - 1s)
  expect not Terms { ..terms, vote_by: none }.is_overdue(noon_after)
}
