// The money that the nonprofit holds for the project. Anyone may see it. Spending isn't entered
// here, but follows from the proposals that have passed.
import calls
import fields
import server/backend { Staff, Tx }
import ../share/terms { Amount, Usd }
import ./proposal { Outcome }
import ./state { Income, State }

pub type Source = state.Source

// `requested` is what the open proposals ask for, which hasn't been taken from what's `left`.
pub data Balance { received: Usd, approved: Usd, requested: Usd, left: Usd }

pub type Kind = income | struck_out | spending

// `amount` is negative for spending, which has its proposal's `number`.
pub data Entry {
  key id: Text,
  kind: Kind,
  at: Moment,
  title: Text,
  amount: Usd,
  number: Int? = none,
}

pub Entry is fields.Fields

export query balance(db: State) -> Balance by anyone {
  received = db.income.all().values().filter(row => not row.is_struck).sum(row => Usd(row.amount))
  approved = total_with_outcome(db, :passed)
  Balance { received, approved, requested: total_with_outcome(db, none), left: received - approved }
}

fn total_with_outcome(db: State, outcome: Outcome?) -> Usd {
  var total: Usd = 0
  for row in db.proposals.all() {
    total += row.read(saved => if saved.ending?.outcome == outcome {
      Usd(saved.opening.terms.amount)
    } else {
      0
    })
  }

  total
}

// Gives the newest first.
export query ledger(db: State) -> List<Entry> by anyone {
  var entries = List<Entry>()
  for (id, row) in db.income.all().to_list() {
    kind = if row.is_struck { Kind.struck_out } else { Kind.income }
    entries.push(Entry { id, kind, at: row.at, title: row.source, amount: row.amount })
  }

  for (number, saved) in db.proposals.all().to_list() {
    if saved.ending is some(ending) and ending.outcome is :passed {
      (title, amount) = (saved.opening.terms.title, -Usd(saved.opening.terms.amount))
      entries.push(Entry {
        id: "proposal-{number}",
        kind: :spending,
        at: ending.at,
        title,
        amount,
        number,
      })
    }
  }

  entries.sorted_by(entry => entry.at).reversed()
}

export mutation record(_: Staff, edit db: State, edit tx: Tx, source: Source, amount: Amount) {
  db.income.insert(tx.new_id(), Income { source, amount, at: tx.now })
}

// An entry can't be edited, so its id is enough to say what the administrator saw.
export mutation strike_out(_: Staff, edit db: State, id: Text) {
  if not db.income.update(id, row => { row.is_struck = true }) {
    fail calls.not_found("There's no such entry.")
  }
}
