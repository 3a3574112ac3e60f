// What the server saves, and the rules that it follows. Rows are held in memory, and each change is
// synced to a log on disk before the reply is sent.
import unicode
import server/members
import server/private_rows { Private }
import server/saved_state
import server/store
import ../share/terms { Amount, Payee, Terms }
import ./allowances { is_within_day }
import ./chains { Chains, Link }
import ./changes
import ./conflicts { Recusal }
import ./employers { Declaration }
import ./proposal { Opening, Proposal, Voter }
import ./roles { Role }

// A form shows the message that follows each `where`.
pub type UserName = Text
  where not it.is_blank() and it.char_count() <= 100, "Enter a name of up to 100 characters."

// Two people's names are the same if they differ only in case and extra spaces.
pub fn is_same_name(one: Str, other: Str) -> Bool {
  unicode.name_key(unicode.words(one).join(" ")) == unicode.name_key(unicode.words(other).join(" "))
}

// Someone has a seat on the council unless they're an administrator, or their account is disabled.
pub data Person { name: UserName, is_seated: Bool }

// A seat that an administrator took away or gave. It has its own copy of the names, since an
// invitation can be sent again under another, or withdrawn.
pub data SeatChange {
  member_id: Text,
  member_name: Text,
  is_given: Bool,
  by_id: Text,
  by_name: Text,
  at: Moment,

  // The proposals that were open with the member on their roll. Times couldn't settle that, since
  // two can be equal, and a clock can be set back.
  open_votes: List<Int>,
}

// A link that an administrator made or removed.
pub data LinkChange {
  link_id: Int,
  link: Link,
  is_made: Bool,
  by_id: Text,
  by_name: Text,
  at: Moment,
}

pub type Source = Text
  where not it.is_blank() and it.char_count() <= 120, "Name the source in up to 120 characters."

pub data Income { source: Source, amount: Amount, at: Moment, is_struck: Bool = false }

pub type State {
  pub people: store.Table<Text, Person> = store.Table(),  // by account id

  // Each member's declarations, oldest first.
  pub declarations: store.Table<Text, List<Declaration>> = store.Table(),

  // The key is the author and the draft's id.
  pub drafts: store.Table<(Text, Text), Private<Terms>> = store.Table(),
  pub proposals: store.Table<Int, Proposal> = store.Table(),       // by number, from 1
  pub income: store.Table<Text, Income> = store.Table(),           // by id
  pub seat_changes: store.Table<Int, SeatChange> = store.Table(),  // oldest first, from 1

  // The links that stand. Each one's id is the number of the change that made it.
  pub links: store.Table<Int, Link> = store.Table(),
  pub link_changes: store.Table<Int, LinkChange> = store.Table(),  // oldest first, from 1
}

pub State is store.Tables

pub fn State.is_seated(self, id: Str) -> Bool {
  // The rules and the mutations both call this, so only this claim would notice a mistake in it.
  claim result == (@people.row(id) is some(person) and person.is_seated)

  @people.get(id)?.is_seated == true
}

pub fn State.declaration_of(self, id: Str) -> Declaration? {
  latest = try (try @declarations.get(id)).last()
  Declaration { ..latest, employer: latest.employer?.with_fresh_key() }
}

pub fn State.current_chains(self) -> Chains {
  // The rules and the mutations both call this, so only this claim would notice a mistake in it.
  claim identical(result, chains.from_links(@links.entries().map(row => row.1)))

  chains.from_links(@links.all().values())
}

// Returns the roll for a proposal that opens now: each member who has declared, with the employer
// that they declared last.
pub fn State.current_roll(self) -> Map<Text, Voter> {
  claim every id: Text {
    if @people.row(id) is some(person)
        and person.is_seated
        and @declarations.row(id)?.last() is some(latest) {
      result.get(id) is some(voter)
        and voter.name == person.name
        and voter.employer?.name == latest.employer?.name
    } else {
      not result.has(id)
    }
  }

  claim every _, voter in result {
    if voter.employer is some(employer) { employer.key == employers.key_of(employer.name) }
  }

  var roll = Map<Text, Voter>()
  for id in @people.all().keys() {
    if @voter(id) is some(voter) { roll[id] = voter }
  }

  roll
}

fn State.voter(self, id: Str) -> Voter? {
  person = try @people.get(id)
  if not person.is_seated { return none }
  Voter { name: person.name, employer: (try @declaration_of(id)).employer }
}

// Returns those on the roll who would be recused from a proposal that opens now.
pub fn State.recusals(
  self,
  roll: Map<Text, Voter>,
  payee: Payee,
  now: Moment,
) -> Map<Text, Recusal> {
  // The rules and the mutations both call this, so only this claim would notice a mistake in it.
  claim every id: Text {
    result.has(id)
      == (roll.has(id)
        and conflicts.stands_to_gain(
          id,
          @declarations.row(id) else [],
          payee,
          now,
          @current_chains(),
        ))
  }

  linked = @current_chains()
  var recused = Map<Text, Recusal>()
  for id, _ in roll {
    if conflicts.recusal(id, @declarations.get(id) else [], payee, now, linked) is some(reason) {
      recused[id] = reason
    }
  }

  recused
}

// Returns all that would be fixed if a proposal opened now.
pub fn State.opening_of(self, terms: Terms, proposer_id: Str, now: Moment) -> Opening {
  roll = @current_roll()
  recusals = @recusals(roll, terms.payee, now)
  linked = @current_chains().only(roll.values().filter_map(voter => voter.employer?.key))
  Opening { terms, proposer_id, at: now, roll, recusals, needs_quorum: true, chains: linked }
}

// Returns the numbers of the open proposals that have them on the roll.
pub fn State.open_votes_of(self, id: Str) -> List<Int> {
  // The rules and the mutations both call this, so only this claim would notice a mistake in it.
  claim every number: Int {
    result.has(number)
      == (@proposals.row(number) is some(saved)
        and saved.ending is none
        and saved.opening.roll.has(id))
  }

  @proposals.all().keys().filter(number => {
    @proposals.read(number, saved => saved.ending is none and saved.opening.roll.has(id))
      else panic("it was just listed")
  })
}

pub fn State.declarations_in_day(self, id: Str, now: Moment) -> Int {
  declared = @declarations.get(id) else return 0
  declared.count(declaration => is_within_day(declaration.at, now))
}

pub fn State.openings_in_day(self, id: Str, now: Moment) -> Int {
  claim result == @proposals.entries().count(row => is_opened_in_day(row.1, id, now))

  @proposals.all().keys().count(number => {
    @proposals.read(number, saved => is_opened_in_day(saved, id, now))
      else panic("it was just listed")
  })
}

fn is_opened_in_day(saved: Proposal, id: Str, now: Moment) -> Bool {
  saved.opening.proposer_id == id and is_within_day(saved.opening.at, now)
}

pub const database = saved_state.Database<State>.new()

// Users sign in with an email address that they've shown is theirs. Their session is in a cookie.
pub const store_options: saved_state.Options = saved_state.Options {
  members: members.Options {
    token_transport: :cookie,
    names: :confirmed_emails,
    // So that an admin who leaves can be removed by another. Any admin can then demote or disable
    // the rest, so say that in your README.
    top_role: Role.admin.rank(),
  },
}

pub State is saved_state.Stored {
  keeps_members = true
  keeps_jobs = true
  staff_role = Role.admin.rank()

  // This runs after every change, whichever mutation made it. If a rule is broken, nothing is
  // saved, and each `proved require` has the prover show that no mutation can break it.
  fn rules(before: State, after: State, edit tx: saved_state.Tx) {
    State { people, declarations, drafts, proposals, income, seat_changes, links, link_changes } =
      after
    is_admin = tx.role >= Role.admin.rank()

    same_people = people.all_changes(before.people, (_, _, _) => false)
    kept_seats = tx.keeps_rule("only an administrator gives out seats", is_admin or same_people)
    proved require kept_seats

    own_names = people.all_changes(
      before.people,
      (id, was, now) => changes.takes_free_name(after, id, was, now),
    )
    kept_names = tx.keeps_rule("no account is given a name that another has", own_names)
    proved require kept_names

    // Accounts are Stet's, and a proof can't follow their edits, so this one is only checked.
    tx.guard_rule(
      "each seat follows its account",
      changes.seats_follow(after, tx.members.list().items),
    )

    on_record = people.all_changes(before.people, (id, _, _) => {
      changes.records_seat(before, after, id)
        or changes.is_invitation(before, tx.members.get(id), id)
    })

    kept_record = tx.keeps_rule("a seat that's lost or given goes on the record", on_record)
    proved require kept_record

    true_entries = seat_changes.all_changes(before.seat_changes, (_, was, now) => {
      was is none
        and now is some(entry)
        and changes.tells_truly(before, after, tx.user_id, tx.now, entry)
    })

    kept_entries = tx.keeps_rule("an entry about a seat is true, and never changes", true_entries)
    proved require kept_entries

    same_links = links.all_changes(before.links, (_, _, _) => false)
    kept_links =
      tx.keeps_rule("only an administrator makes or removes a link", is_admin or same_links)
    proved require kept_links

    links_on_record =
      links.all_changes(before.links, (id, _, _) => changes.records_link(before, after, id))
    kept_link_record =
      tx.keeps_rule("a link that's made or removed goes on the record", links_on_record)
    proved require kept_link_record

    true_link_entries = link_changes.all_changes(before.link_changes, (_, was, now) => {
      was is none
        and now is some(entry)
        and changes.tells_of_link(before, after, tx.user_id, tx.now, entry)
    })

    kept_link_entries =
      tx.keeps_rule("an entry about a link is true, and never changes", true_link_entries)
    proved require kept_link_entries

    took_no_part = declarations.all_changes(before.declarations, (_, _, _) => false)
      and drafts.all_changes(before.drafts, (_, was, _) => was is not none)
      and proposals.all_changes(before.proposals, (_, was, now) => now?.ballots == was?.ballots)
    kept_apart = tx.keeps_rule(
      "an administrator doesn't declare, propose or vote",
      not is_admin or took_no_part,
    )
    proved require kept_apart

    own_declarations = declarations.all_changes(before.declarations, (id, _, _) => {
      id == tx.user_id and before.is_seated(id)
    })

    kept_declarers = tx.keeps_rule("only a member declares their own employer", own_declarations)
    proved require kept_declarers

    only_added =
      declarations.all_changes(before.declarations, (_, was, now) => changes.only_appends(was, now))
    kept_declarations = tx.keeps_rule("every declaration stays on the record", only_added)
    proved require kept_declarations

    own_drafts = drafts.all_changes(before.drafts, (key, _, _) => key.0 == tx.user_id)
    kept_drafts = tx.keeps_rule("only its author changes a draft", own_drafts)
    proved require kept_drafts

    opened_fairly = proposals.all_changes(
      before.proposals,
      (_, was, now) => changes.opens_fairly(before, tx.user_id, was, now),
    )
    kept_rolls =
      tx.keeps_rule("a member opens a proposal, with the current declarations", opened_fairly)
    proved require kept_rolls

    recused_fairly = proposals.all_changes(
      before.proposals,
      (_, was, now) => changes.recuses_fairly(before, tx.now, was, now),
    )
    kept_recusals = tx.keeps_rule("a proposal recuses just those who stand to gain", recused_fairly)
    proved require kept_recusals

    need_quorums =
      proposals.all_changes(before.proposals, (_, was, now) => changes.asks_for_quorum(was, now))
    kept_quorums = tx.keeps_rule("a proposal that opens needs a quorum", need_quorums)
    proved require kept_quorums

    keyed_by_name =
      proposals.all_changes(before.proposals, (_, was, now) => changes.keys_fit_names(was, now))
    kept_keys =
      tx.keeps_rule("a proposal groups its voters by the names that are shown", keyed_by_name)
    proved require kept_keys

    linked_fairly = proposals.all_changes(
      before.proposals,
      (_, was, now) => changes.follows_links(before, was, now),
    )
    kept_chains = tx.keeps_rule("a proposal opens with the links that stand", linked_fairly)
    proved require kept_chains

    still_as_opened =
      proposals.all_changes(before.proposals, (_, was, now) => changes.keeps_opening(was, now))
    kept_openings =
      tx.keeps_rule("a proposal keeps its terms, voters, employers and recusals", still_as_opened)
    proved require kept_openings

    own_ballots = proposals.all_changes(
      before.proposals,
      (_, was, now) => changes.votes_fairly(before, tx.user_id, was, now),
    )
    kept_ballots =
      tx.keeps_rule("only a voter on the roll casts or changes their ballot", own_ballots)
    proved require kept_ballots

    ended_fairly = proposals.all_changes(
      before.proposals,
      (_, was, now) => changes.ends_fairly(tx.user_id, is_admin, was, now),
    )
    kept_endings = tx.keeps_rule(
      "an administrator closes a vote by its quorum and capped count, or its proposer withdraws it",
      ended_fairly,
    )
    proved require kept_endings

    closed_by_outsider = proposals.all_changes(
      before.proposals,
      (_, _, now) => changes.is_closed_by_outsider(tx.user_id, now),
    )
    kept_closers = tx.keeps_rule("nobody closes a vote whose roll they're on", closed_by_outsider)
    proved require kept_closers

    withdrawn_in_time =
      proposals.all_changes(before.proposals, (_, _, now) => changes.is_withdrawn_in_time(now))
    kept_withdrawals =
      tx.keeps_rule("once another member has voted, only a closing ends a vote", withdrawn_in_time)
    proved require kept_withdrawals

    add_up =
      proposals.all_changes(before.proposals, (_, was, now) => changes.still_adds_up(was, now))
    kept_counts = tx.keeps_rule("a proposal's ballots and result go on adding up", add_up)
    proved require kept_counts

    were_open = proposals.all_old_rows(before.proposals, earlier => earlier.ending is none)
    kept_final = tx.keeps_rule("a vote that has ended never changes", were_open)
    proved require kept_final

    few_drafts = drafts.all_changes(before.drafts, (key, was, _) => {
      was is not none or drafts.count_under(key.0) <= allowances.most_drafts
    })

    few_declarations = declarations.all_changes(before.declarations, (id, _, _) => {
      after.declarations_in_day(id, tx.now) <= allowances.daily_declarations
    })

    few_openings = proposals.all_changes(before.proposals, (_, was, _) => {
      was is not none or after.openings_in_day(tx.user_id, tx.now) <= allowances.daily_openings
    })

    kept_allowances = tx.keeps_rule(
      "nobody adds more than their allowance",
      few_drafts and few_declarations and few_openings,
    )
    proved require kept_allowances

    added_or_struck = income.all_changes(
      before.income,
      (_, was, now) => is_admin and changes.adds_or_strikes(was, now),
    )
    kept_income =
      tx.keeps_rule("only an administrator records income, and none is erased", added_or_struck)
    proved require kept_income
  }

  // A new build also runs this on all the rows before it starts. So a change to the way of counting
  // can't leave an old result beside figures that contradict it.
  fn invariants(before: State, after: State, edit checks: saved_state.Checks) {
    checks.guard_rule(
      "each proposal's ballots and result add up",
      changes.all_add_up(before, after),
    )
  }
}
