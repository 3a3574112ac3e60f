// The record of the seats that administrators have taken away or given. Anyone may see it.
import ./state { SeatChange, State }

// A change of seat as the page gets it. `member` and `by` are names.
pub data Entry { member: Text, is_given: Bool, by: Text, at: Moment }

fn shown(saved: SeatChange) -> Entry {
  claim result.member == saved.member_name and result.is_given == saved.is_given
  claim result.by == saved.by_name and result.at == saved.at

  Entry { member: saved.member_name, is_given: saved.is_given, by: saved.by_name, at: saved.at }
}

// Gives every change, newest first.
export query history(db: State) -> List<Entry> by anyone {
  claim succeeds and result == db.seat_changes.entries().reversed().map(row => shown(row.1))

  db.seat_changes.all().keys().reversed().map(key => {
    db.seat_changes.read(key, shown) else panic("it was just listed")
  })
}

// Gives the changes that were made to a proposal's voters while it was open, newest first.
export query during(db: State, number: Int) -> List<Entry> by anyone {
  spec newest_first = db.seat_changes.entries().reversed()
  claim succeeds
    and result == newest_first.filter(row => row.1.open_votes.has(number)).map(row => shown(row.1))

  var entries = List<Entry>()
  for done, key in db.seat_changes.all().keys().reversed() {
    invariant entries
      == newest_first[..done].filter(row => row.1.open_votes.has(number)).map(row => shown(row.1))

    saved = db.seat_changes.get(key) else panic("it was just listed")
    if saved.open_votes.has(number) { entries.push(shown(saved)) }
  }

  entries
}
