// The money that the nonprofit holds for the project. Anyone may see it. Spending isn't entered
// here, but follows from the proposals that have passed.
import calls
import fields
import server/backend { Staff, Tx }
import ../share/terms { Amount, Usd }
import ./proposal { Outcome, Proposal }
import ./state { Income, State }

pub type Source = state.Source

// `requested` is what the open proposals ask for, which hasn't been taken from what's `left`.
pub data Balance { received: Usd, approved: Usd, requested: Usd, left: Usd }

pub type Kind = income | struck_out | spending

// `amount` is negative for spending, which has its proposal's `number`, and any `payee`.
pub data Entry {
  key id: Text,
  kind: Kind,
  at: Moment,
  title: Text,
  amount: Usd,
  number: Int? = none,
  payee: Text? = none,
}

pub Entry is fields.Fields

// What each row is worth, in cents. Only income that stands and proposals that passed move money.
spec fn brings_in(row: Income) -> Int {
  if row.is_struck { 0 } else { row.amount.units }
}

spec fn has_passed(saved: Proposal) -> Bool {
  saved.ending is some(ending) and ending.outcome is :passed
}

spec fn spends(saved: Proposal) -> Int {
  if has_passed(saved) { saved.opening.terms.amount.units } else { 0 }
}

spec fn asks_for(saved: Proposal) -> Int {
  if saved.ending is none { saved.opening.terms.amount.units } else { 0 }
}

pub spec fn cents_left(db: State) -> Int {
  db.income.entries().sum(row => brings_in(row.1))
    - db.proposals.entries().sum(row => spends(row.1))
}

export query balance(db: State) -> Balance by anyone {
  claim succeeds and result.received.units == db.income.entries().sum(row => brings_in(row.1))
  claim succeeds and result.approved.units == db.proposals.entries().sum(row => spends(row.1))
  claim succeeds and result.requested.units == db.proposals.entries().sum(row => asks_for(row.1))
  claim succeeds and result.left.units == cents_left(db)

  received = db.income.all().values().filter(row => not row.is_struck).sum(row => Usd(row.amount))
  approved = total_with_outcome(db, :passed)
  Balance { received, approved, requested: total_with_outcome(db, none), left: received - approved }
}

// This reads each proposal in place, since a copy would include all of its ballots.
fn total_with_outcome(db: State, outcome: Outcome?) -> Usd {
  claim result.units == db.proposals.entries().sum(row => amount_if(row.1, outcome).units)

  db.proposals.all().keys().sum(number => {
    db.proposals.read(number, saved => amount_if(saved, outcome)) else panic("it was just listed")
  })
}

fn amount_if(saved: Proposal, outcome: Outcome?) -> Usd {
  if saved.ending?.outcome == outcome { saved.opening.terms.amount } else { 0 }
}

spec fn moves(entry: Entry) -> Int {
  if entry.kind is :struck_out { 0 } else { entry.amount.units }
}

spec fn is_income_from(entry: Entry, id: Text, row: Income) -> Bool {
  entry.id == id
    and entry.title == row.source
    and entry.amount.units == row.amount.units
    and if row.is_struck { entry.kind is :struck_out } else { entry.kind is :income }
}

spec fn is_spending_on(entry: Entry, number: Int, saved: Proposal) -> Bool {
  entry.kind is :spending
    and entry.number == number
    and entry.title == saved.opening.terms.title
    and entry.payee == saved.opening.payee()?.name
    and entry.amount.units == -spends(saved)
}

// Gives the newest first.
export query ledger(db: State) -> List<Entry> by anyone {
  claim succeeds and result.sum(moves) == cents_left(db)

  // It has all the income, even what's struck out, and each proposal that passed, and nothing else.
  claim succeeds and every (id, row) in db.income.entries() {
    any entry in result { is_income_from(entry, id, row) }
  }

  claim succeeds and every (number, saved) in db.proposals.entries() {
    if has_passed(saved) {
      any entry in result { is_spending_on(entry, number, saved) }
    }
  }

  claim succeeds
    and result.size
      == db.income.entries().size + db.proposals.entries().count(row => has_passed(row.1))

  var entries = List<Entry>()
  for (id, row) in db.income.all().to_list() {
    kind = if row.is_struck { Kind.struck_out } else { Kind.income }
    entries.push(Entry { id, kind, at: row.at, title: row.source, amount: row.amount })
  }

  spending = db.proposals.all().keys().map(number => {
    db.proposals.read(number, saved => spending_on(number, saved)) else panic("it was just listed")
  })

  spec proposals = db.proposals.entries()
  prove spending == proposals.map(row => spending_on(row.0, row.1))
  spec income = entries
  for done, spent in spending {
    invariant entries.sum(moves) == income.sum(moves) - proposals[..done].sum(row => spends(row.1))
    invariant entries.size == income.size + proposals[..done].count(row => has_passed(row.1))
    invariant every row in proposals[..done] {
      if has_passed(row.1) {
        any entry in entries { is_spending_on(entry, row.0, row.1) }
      }
    }

    if spent is some(entry) { entries.push(entry) }
  }

  entries.sorted_by(entry => entry.at).reversed()
}

fn spending_on(number: Int, saved: Proposal) -> Entry? {
  ending = try saved.ending
  if ending.outcome is not :passed { return none }
  (title, amount) = (saved.opening.terms.title, -Usd(saved.opening.terms.amount))
  payee = saved.opening.payee()?.name
  Entry { id: "proposal-{number}", kind: :spending, at: ending.at, title, amount, number, payee }
}

export mutation record(_: Staff, edit db: State, edit tx: Tx, source: Source, amount: Amount) {
  claim succeeds and any id: Text {
    (old db).income.row(id) is none
      and db.income.row(id) == Income { source, amount, at: tx.now, is_struck: false }
      and db.income.differs_only_at(old db.income, id)
  }

  claim cents_left(db) == cents_left(old db) + amount.units

  db.income.insert(tx.new_id(), Income { source, amount, at: tx.now })
}

// An entry can't be edited, so its id is enough to say what the administrator saw.
export mutation strike_out(_: Staff, edit db: State, id: Text) {
  claim succeeds == ((old db).income.row(id) is not none)
  claim if (old db).income.row(id) is some(was) {
    db.income.row(id)?.is_struck == true and cents_left(db) == cents_left(old db) - brings_in(was)
  }

  if not db.income.update(id, row => { row.is_struck = true }) {
    fail calls.not_found("There's no such entry.")
  }
}
