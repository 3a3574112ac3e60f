// The names that administrators have linked as one employer. Anyone may see them, and their record.
import calls
import unicode
import server/backend { Staff, Tx }
import ./account
import ./chains { Link }
import ./employers { EmployerName }
import ./matching { key_of }
import ./objections
import ./state { LinkChange, State }

pub data Standing { key id: Int, link: Link }

// Gives the newest first.
export query standing(db: State) -> List<Standing> by anyone {
  claim succeeds
    and result == db.links.entries().reversed().map(row => Standing { id: row.0, link: row.1 })

  db.links.all().keys().reversed().map(id => {
    Standing { id, link: db.links.get(id) else panic("it was just listed") }
  })
}

// A link's making or removal as the page gets it. `by` is a name.
pub data Entry { link: Link, is_made: Bool, by: Text, at: Moment }

fn shown(saved: LinkChange) -> Entry {
  claim result.link == saved.link and result.is_made == saved.is_made
  claim result.by == saved.by_name and result.at == saved.at

  Entry { link: saved.link, is_made: saved.is_made, by: saved.by_name, at: saved.at }
}

// Gives every change, newest first.
export query history(db: State) -> List<Entry> by anyone {
  claim succeeds and result == db.link_changes.entries().reversed().map(row => shown(row.1))

  db.link_changes.all().keys().reversed().map(key => {
    db.link_changes.read(key, shown) else panic("it was just listed")
  })
}

export mutation make(
  _: Staff,
  edit db: State,
  edit tx: Tx,
  first: EmployerName,
  second: EmployerName,
) {
  spec sent = Link { first: unicode.trim(first), second: unicode.trim(second) }
  claim succeeds
    == (objections.against(first) is none
      and objections.against(second) is none
      and not (old db).current_chains().are_one(sent.first, sent.second))
  claim if succeeds {
    any id: Int {
      (old db).links.row(id) is none
        and db.links.row(id) == sent
        and only_link_differs(old db, db, id)
    }
  }

  if objections.against(first) is some(objection) {
    fail calls.invalid(objection.to_linker, field: "first")
  }

  if objections.against(second) is some(objection) {
    fail calls.invalid(objection.to_linker, field: "second")
  }

  link = Link { first: unicode.trim(first), second: unicode.trim(second) }
  if db.current_chains().are_one(link.first, link.second) {
    reason = if key_of(link.first) == key_of(link.second) {
      "their spellings match"
    } else {
      "the links that stand join them"
    }

    fail calls.invalid("Those names already count as one employer, since {reason}.")
  }

  id = db.link_changes.size() + 1
  db.links.insert(id, link)
  record(edit db, tx, id, link, true)
}

// A link can't be edited, and one that's made again has a new id. So the id is enough to say what
// the administrator saw.
export mutation remove(_: Staff, edit db: State, edit tx: Tx, id: Int) {
  claim succeeds == ((old db).links.row(id) is not none)
  claim db.links.row(id) is none and only_link_differs(old db, db, id)

  link = db.links.get(id) else fail calls.not_found("That link has already been removed.")
  db.links.remove(id)
  record(edit db, tx, id, link, false)
}

fn record(edit db: State, tx: Tx, link_id: Int, link: Link, is_made: Bool) {
  by_name = account.name_of(db, tx.user_id)
  entry = LinkChange { link_id, link, is_made, by_id: tx.user_id, by_name, at: tx.now }
  db.link_changes.insert(db.link_changes.size() + 1, entry)
}

// The other links are as they were, and so is every declaration and proposal.
spec fn only_link_differs(was: State, now: State, id: Int) -> Bool {
  now.links.differs_only_at(was.links, id)
    and identical(now, State { ..was, links: now.links, link_changes: now.link_changes })
}
