// Proposals that haven't opened yet. Only its author can see or change one.
import calls { Edit, Seen }
import server/backend { Now, Tx, User }
import server/private_rows { Private }
import ../share/quorum { Quorum }
import ../share/terms { Terms }
import ./access
import ./allowances { most_drafts }
import ./conflicts { Recusal }
import ./payees
import ./proposal { NamedPayee, Proposal }
import ./state { State }

pub data OwnDraft { key id: Text, terms: Terms }

// Gives the newest first. An administrator may have some from when they were a member.
export query mine(user: User, db: State) -> List<OwnDraft> {
  keys = db.drafts.all().under(user.id).reversed().keys()
  keys.map(((_, id)) => OwnDraft { id, terms: access.own_draft(db, user, id) })
}

// Gives how many drafts they have, but only if they're someone who may start another.
export query count_before_adding(user: User, db: State) -> Int {
  access.check_member(db, user.id, user.role)
  db.drafts.count_under(user.id)
}

export query one(user: User, db: State, id: Text) -> OwnDraft {
  claim every terms: Terms {
    access.has_draft(db, user.id, id, terms) == (succeeds and result == OwnDraft { id, terms })
  }

  OwnDraft { id, terms: access.own_draft(db, user, id) }
}

pub data Recused { name: Text, reason: Recusal }

// `payee_refusal` says why the draft can't open with the payee that it has.
pub data Outlook {
  payee: NamedPayee?,
  payee_refusal: Text?,
  recused: List<Recused>,
  quorum: Quorum,
}

// Gives what would be fixed if the draft opened now.
export query outlook(user: User, db: State, now: Now, id: Text) -> Outlook {
  opening = db.opening_of(access.own_draft(db, user, id), user.id, now)
  Outlook {
    payee: opening.payee(),
    payee_refusal: payees.refusal(db, opening.terms.payee),
    recused: opening.recusals.map((member_id, reason) => Recused {
      name: opening.roll.get(member_id)?.name else panic("only the roll is recused"),
      reason,
    }),
    quorum: Proposal { opening }.quorum() else panic("a new proposal needs one"),
  }
}

// allow(mass-assignment): the author chooses all of the terms.
export mutation add(edit db: State, edit tx: Tx, terms: Terms) -> Text {
  claim succeeds
    == (access.acts_as_member(old db, old tx)
      and (old db).drafts.count_in(:under(old tx.user_id)) < 100
      and payees.may_be_named(old db, terms.payee))
  claim if succeeds {
    access.has_draft(db, tx.user_id, result, terms)
      and (old db).drafts.row((tx.user_id, result)) is none
      and only_draft_differs(old db, db, (tx.user_id, result))
  }

  access.check_member(db, tx.user_id, tx.role)
  if db.drafts.count_under(tx.user_id) >= most_drafts {
    fail calls.invalid("You can keep {most_drafts} drafts. Open or delete one first.")
  }

  payees.check(db, terms.payee)
  id = tx.new_id()
  db.drafts.insert((tx.user_id, id), Private(tx.user_id, terms))
  id
}

// allow(mass-assignment): the author chooses all of the terms.
export mutation change(
  user: User,
  edit db: State,
  edit tx: Tx,
  id: Text,
  terms: Edit<Terms>,
) -> Terms {
  spec sent = terms.stand_in()
  claim succeeds
    == (access.has_draft(old db, user.id, id, sent.was)
      and payees.may_be_named(old db, sent.now.payee))
  claim if succeeds {
    access.has_draft(db, tx.user_id, id, sent.now) and result == sent.now
  }

  claim only_draft_differs(old db, db, (tx.user_id, id))

  edited = terms.over(access.own_draft(db, user, id))
  payees.check(db, edited.payee)
  db.drafts.put((tx.user_id, id), Private(tx.user_id, edited))
  edited
}

// allow(mass-assignment): the terms are only compared.
export mutation delete(user: User, edit db: State, edit tx: Tx, seen: Seen<OwnDraft>) {
  claim succeeds == access.has_draft(old db, user.id, seen.value.id, seen.value.terms)
  claim if succeeds { db.drafts.row((tx.user_id, seen.value.id)) is none }
  claim only_draft_differs(old db, db, (tx.user_id, seen.value.id))

  id = seen.value.id
  seen.check_unchanged(OwnDraft { id, terms: access.own_draft(db, user, id) })
  db.drafts.remove((tx.user_id, id))
}

spec fn only_draft_differs(was: State, now: State, key: (Text, Text)) -> Bool {
  now.drafts.differs_only_at(was.drafts, key)
    and identical(now, State { ..was, drafts: now.drafts })
}
