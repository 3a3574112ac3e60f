// The rules that every change to the data has to pass, with a function for each subject that
// NOTES.md has under "Rules that must always hold". If one is broken, nothing is saved, and each
// `proved require` has the prover show that no mutation can break it.
import server/saved_state { Tx }
import ./allowances { daily_declarations, daily_openings, most_drafts }
import ./changes { all_new_openings }
import ./roles { Role }
import ./state { State }

fn is_admin(tx: Tx) -> Bool { tx.role >= Role.admin.rank() }

pub fn on_roles(before: State, after: State, edit tx: Tx) {
  takes_no_part = after.declarations.all_changes(before.declarations, (_, _, _) => false)
    and after.drafts.all_changes(before.drafts, (_, was, _) => was is not none)
    and after.proposals.all_changes(before.proposals, (_, was, now) => now?.ballots == was?.ballots)
  admin_apart = not is_admin(tx) or takes_no_part
  kept_admin_apart = tx.keeps_rule("an administrator doesn't declare, propose or vote", admin_apart)
  proved require kept_admin_apart

  own_drafts = after.drafts.all_changes(before.drafts, (key, _, _) => key.0 == tx.user_id)
  kept_own_drafts = tx.keeps_rule("only its author changes a draft", own_drafts)
  proved require kept_own_drafts
}

pub fn on_people_and_seats(before: State, after: State, edit tx: Tx) {
  seats_by_admin = is_admin(tx) or after.people.all_changes(before.people, (_, _, _) => false)
  kept_seats_by_admin = tx.keeps_rule("only an administrator gives out seats", seats_by_admin)
  proved require kept_seats_by_admin

  free_names = after.people.all_changes(
    before.people,
    (id, was, now) => changes.takes_free_name(after, id, was, now),
  )
  kept_free_names = tx.keeps_rule("no account is given a name that another has", free_names)
  proved require kept_free_names

  // Accounts are Stet's, and a proof can't follow their edits, so this one is only checked.
  tx.guard_rule(
    "each seat follows its account",
    changes.seats_follow_accounts(after, tx.members.list().items),
  )

  seats_on_record = after.people.all_changes(before.people, (id, _, _) => {
    changes.records_seat(before, after, id) or changes.is_invitation(before, tx.members.get(id), id)
  })

  kept_seats_on_record =
    tx.keeps_rule("a seat that's lost or given goes on the record", seats_on_record)
  proved require kept_seats_on_record

  true_seat_entries = after.seat_changes.all_changes(before.seat_changes, (_, was, now) => {
    was is none
      and now is some(entry)
      and changes.is_true_seat_entry(before, after, tx.user_id, tx.now, entry)
  })

  kept_true_seat_entries =
    tx.keeps_rule("an entry about a seat is true, and never changes", true_seat_entries)
  proved require kept_true_seat_entries
}

pub fn on_declarations(before: State, after: State, edit tx: Tx) {
  own_declarations = after.declarations.all_changes(before.declarations, (id, _, _) => {
    id == tx.user_id and before.is_seated(id)
  })

  kept_own_declarations =
    tx.keeps_rule("only a member declares their own employer", own_declarations)
  proved require kept_own_declarations

  declarations_on_record = after.declarations.all_changes(
    before.declarations,
    (_, was, now) => changes.only_appends(was, now),
  )
  kept_declarations_on_record =
    tx.keeps_rule("every declaration stays on the record", declarations_on_record)
  proved require kept_declarations_on_record
}

pub fn on_links(before: State, after: State, edit tx: Tx) {
  links_by_admin = is_admin(tx) or after.links.all_changes(before.links, (_, _, _) => false)
  kept_links_by_admin =
    tx.keeps_rule("only an administrator makes or removes a link", links_by_admin)
  proved require kept_links_by_admin

  links_on_record =
    after.links.all_changes(before.links, (id, _, _) => changes.records_link(before, after, id))
  kept_links_on_record =
    tx.keeps_rule("a link that's made or removed goes on the record", links_on_record)
  proved require kept_links_on_record

  true_link_entries = after.link_changes.all_changes(before.link_changes, (_, was, now) => {
    was is none
      and now is some(entry)
      and changes.is_true_link_entry(before, after, tx.user_id, tx.now, entry)
  })

  kept_true_link_entries =
    tx.keeps_rule("an entry about a link is true, and never changes", true_link_entries)
  proved require kept_true_link_entries
}

pub fn on_opening(before: State, after: State, edit tx: Tx) {
  current_roll =
    all_new_openings(before, after, opening => changes.opens_fairly(before, tx.user_id, opening))
  kept_current_roll =
    tx.keeps_rule("a member opens a proposal, with the current declarations", current_roll)
  proved require kept_current_roll

  fair_recusals =
    all_new_openings(before, after, opening => changes.recuses_fairly(before, tx.now, opening))
  kept_fair_recusals =
    tx.keeps_rule("a proposal recuses just those who stand to gain", fair_recusals)
  proved require kept_fair_recusals

  need_for_quorum = all_new_openings(before, after, opening => opening.needs_quorum)
  kept_need_for_quorum = tx.keeps_rule("a proposal that opens needs a quorum", need_for_quorum)
  proved require kept_need_for_quorum

  groups_by_name = all_new_openings(before, after, changes.keys_fit_names)
  kept_groups_by_name =
    tx.keeps_rule("a proposal groups its voters by the names that are shown", groups_by_name)
  proved require kept_groups_by_name

  groups_by_link =
    all_new_openings(before, after, opening => changes.follows_links(before, opening))
  kept_groups_by_link = tx.keeps_rule("a proposal opens with the links that stand", groups_by_link)
  proved require kept_groups_by_link

  fixed_openings =
    after.proposals.all_changes(before.proposals, (_, was, now) => changes.keeps_opening(was, now))
  kept_fixed_openings =
    tx.keeps_rule("a proposal keeps its terms, voters, employers and recusals", fixed_openings)
  proved require kept_fixed_openings
}

pub fn on_ballots_and_count(before: State, after: State, edit tx: Tx) {
  own_ballots = after.proposals.all_changes(
    before.proposals,
    (_, was, now) => changes.votes_fairly(before, tx.user_id, was, now),
  )
  kept_own_ballots =
    tx.keeps_rule("only a voter on the roll casts or changes their ballot", own_ballots)
  proved require kept_own_ballots

  true_counts =
    after.proposals.all_changes(before.proposals, (_, was, now) => changes.still_adds_up(was, now))
  kept_true_counts = tx.keeps_rule("a proposal's ballots and result go on adding up", true_counts)
  proved require kept_true_counts
}

pub fn on_ending(before: State, after: State, edit tx: Tx) {
  fair_endings = after.proposals.all_changes(
    before.proposals,
    (_, was, now) => changes.ends_fairly(tx.user_id, is_admin(tx), was, now),
  )
  kept_fair_endings = tx.keeps_rule(
    "an administrator closes a vote by its quorum and capped count, or its proposer withdraws it",
    fair_endings,
  )
  proved require kept_fair_endings

  outside_closers = after.proposals.all_changes(
    before.proposals,
    (_, _, now) => changes.is_closed_by_outsider(tx.user_id, now),
  )
  kept_outside_closers =
    tx.keeps_rule("nobody closes a vote whose roll they're on", outside_closers)
  proved require kept_outside_closers

  timely_withdrawals =
    after.proposals.all_changes(before.proposals, (_, _, now) => changes.is_withdrawn_in_time(now))
  kept_timely_withdrawals =
    tx.keeps_rule("once another member has voted, only a closing ends a vote", timely_withdrawals)
  proved require kept_timely_withdrawals

  final_endings = after.proposals.all_old_rows(before.proposals, earlier => earlier.ending is none)
  kept_final_endings = tx.keeps_rule("a vote that has ended never changes", final_endings)
  proved require kept_final_endings
}

pub fn on_allowances(before: State, after: State, edit tx: Tx) {
  few_drafts = after.drafts.all_changes(before.drafts, (key, was, _) => {
    was is not none or after.drafts.count_under(key.0) <= most_drafts
  })

  few_declarations = after.declarations.all_changes(before.declarations, (id, _, _) => {
    after.declarations_in_day(id, tx.now) <= daily_declarations
  })

  few_openings = all_new_openings(before, after, _ => {
    after.openings_in_day(tx.user_id, tx.now) <= daily_openings
  })

  kept_allowances = tx.keeps_rule(
    "nobody adds more than their allowance",
    few_drafts and few_declarations and few_openings,
  )
  proved require kept_allowances
}

pub fn on_funds(before: State, after: State, edit tx: Tx) {
  income_on_record = after.income.all_changes(
    before.income,
    (_, was, now) => is_admin(tx) and changes.adds_or_strikes(was, now),
  )
  kept_income_on_record =
    tx.keeps_rule("only an administrator records income, and none is erased", income_on_record)
  proved require kept_income_on_record
}
