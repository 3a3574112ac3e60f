// How amounts, dates and votes are written.
import locale
import time
import ../../share/terms { Usd }
import ../../src/conflicts { Recusal }
import ../../src/proposal { NamedPayee }
import ../../src/proposals { Summary }

// Whole amounts leave out their cents.
pub fn dollars(amount: Usd) -> Text {
  locale.money(amount, "USD", decimals: if amount.units % 100 == 0 { 0 } else { 2 })
}

pub fn vote_by(last_day: time.Date) -> Text { "Vote by {locale.date(last_day)}" }

// A group's heading. Commas wouldn't keep linked names apart, since many have their own.
// No new name may have a space next to a slash, so this can't be declared as one.
pub fn employer(names: [Text]) -> Text {
  if names.is_empty() { "No employer" } else { names.join(" / ") }
}

pub fn payee(named: NamedPayee?) -> Text {
  NamedPayee { name, is_member } = named else return "No payee was named."
  "Payee: {name} ({if is_member { "a council member" } else { "an organization" }})"
}

pub fn why_recused(member: Str, reason: Recusal) -> Text {
  match reason {
    :payee => "{member} is the payee."
    :employer(name) => "The payee, {name}, is {member}'s employer."
    :former_employer(name) => "The payee, {name}, was {member}'s employer in the previous 365 days."
    :linked_employer(name) => "The payee is linked with {name}, which is {member}'s employer."
    :linked_former_employer(name) =>
      "The payee is linked with {name}, which was {member}'s employer in the previous 365 days."
  }
}

pub fn byline(summary: Summary) -> Text {
  "Proposal {summary.number} · Opened by {summary.proposer} on {locale.moment_date(summary.opened_at)}"
}

pub fn turnout(summary: Summary) -> Text {
  var words = "{summary.ballots} of {summary.eligible} voted"
  abstained = summary.ballots - summary.blocs.sum(bloc => bloc.voters())
  if abstained > 0 { words += ", including {abstained} who abstained" }
  if summary.status is :open and summary.vote_by is some(day) {
    words += if summary.is_overdue {
      " · Ballots were due {locale.date(day)}"
    } else {
      " · {vote_by(day)}"
    }
  }

  words
}
