// What the server saves, and the rules that it follows. Rows are held in memory, and each change is
// synced to a log on disk before the reply is sent.
import unicode
import server/members
import server/private_rows { Private }
import server/saved_state
import server/store
import ../share/terms { Amount, Payee, Terms }
import ./allowances { is_within_day }
import ./chains { Chains, Link }
import ./changes
import ./conflicts { Recusal }
import ./employers { Declaration }
import ./proposal { Opening, Proposal, Voter }
import ./roles { Role }
import ./rules
import ./matching

// A form shows the message that follows each `where`.
pub type UserName = Text
  where not it.is_blank() and it.char_count() <= 100, "Enter a name of up to 100 characters."

// Two people's names are the same if they differ only in case and extra spaces.
pub fn is_same_name(one: Str, other: Str) -> Bool {
  unicode.name_key(unicode.words(one).join(" ")) == unicode.name_key(unicode.words(other).join(" "))
}

// Someone has a seat on the council unless they're an administrator, or their account is disabled.
pub data Person { name: UserName, is_seated: Bool }

// A seat that an administrator took away or gave. It has its own copy of the names, since an
// invitation can be sent again under another, or withdrawn.
pub data SeatChange {
  member_id: Text,
  member_name: Text,
  is_given: Bool,
  by_id: Text,
  by_name: Text,
  at: Moment,

  // The proposals that were open with the member on their roll. Times couldn't settle that, since
  // two can be equal, and a clock can be set back.
  open_votes: List<Int>,
}

// A link that an administrator made or removed.
pub data LinkChange {
  link_id: Int,
  link: Link,
  is_made: Bool,
  by_id: Text,
  by_name: Text,
  at: Moment,
}

pub type Source = Text
  where not it.is_blank() and it.char_count() <= 120, "Name the source in up to 120 characters."

pub data Income { source: Source, amount: Amount, at: Moment, is_struck: Bool = false }

pub type State {
  pub people: store.Table<Text, Person> = store.Table(),  // by account id

  // Each member's declarations, oldest first.
  pub declarations: store.Table<Text, List<Declaration>> = store.Table(),

  // The key is the author and the draft's id.
  pub drafts: store.Table<(Text, Text), Private<Terms>> = store.Table(),
  pub proposals: store.Table<Int, Proposal> = store.Table(),       // by number, from 1
  pub income: store.Table<Text, Income> = store.Table(),           // by id
  pub seat_changes: store.Table<Int, SeatChange> = store.Table(),  // oldest first, from 1

  // The links that stand. Each one's id is the number of the change that made it.
  pub links: store.Table<Int, Link> = store.Table(),
  pub link_changes: store.Table<Int, LinkChange> = store.Table(),  // oldest first, from 1
}

pub State is store.Tables

pub fn State.is_seated(self, id: Str) -> Bool {
  // The rules and the mutations both call this, so only this claim would notice a mistake in it.
  claim result == (@people.row(id) is some(person) and person.is_seated)

  @people.get(id)?.is_seated == true
}

pub fn State.declaration_of(self, id: Str) -> Declaration? {
  latest = try (try @declarations.get(id)).last()
  Declaration { ..latest, employer: latest.employer?.with_fresh_key() }
}

pub fn State.current_chains(self) -> Chains {
  // The rules and the mutations both call this, so only this claim would notice a mistake in it.
  claim identical(result, chains.from_links(@links.entries().map(row => row.1)))

  chains.from_links(@links.all().values())
}

// Returns the roll for a proposal that opens now: each member who has declared, with the employer
// that they declared last.
pub fn State.current_roll(self) -> Map<Text, Voter> {
  claim every id: Text {
    if @people.row(id) is some(person)
        and person.is_seated
        and @declarations.row(id)?.last() is some(latest) {
      result.get(id) is some(voter)
        and voter.name == person.name
        and voter.employer?.name == latest.employer?.name
    } else {
      not result.has(id)
    }
  }

  claim every _, voter in result {
    if voter.employer is some(employer) { employer.key == matching.key_of(employer.name) }
  }

  var roll = Map<Text, Voter>()
  for id in @people.all().keys() {
    if @voter(id) is some(voter) { roll[id] = voter }
  }

  roll
}

fn State.voter(self, id: Str) -> Voter? {
  person = try @people.get(id)
  if not person.is_seated { return none }
  Voter { name: person.name, employer: (try @declaration_of(id)).employer }
}

// Returns those on the roll who would be recused from a proposal that opens now.
pub fn State.recusals(
  self,
  roll: Map<Text, Voter>,
  payee: Payee,
  now: Moment,
) -> Map<Text, Recusal> {
  // The rules and the mutations both call this, so only this claim would notice a mistake in it.
  claim every id: Text {
    result.has(id)
      == (roll.has(id)
        and conflicts.stands_to_gain(
          id,
          @declarations.row(id) else [],
          payee,
          now,
          @current_chains(),
        ))
  }

  linked = @current_chains()
  var recused = Map<Text, Recusal>()
  for id, _ in roll {
    if conflicts.recusal(id, @declarations.get(id) else [], payee, now, linked) is some(reason) {
      recused[id] = reason
    }
  }

  recused
}

// Returns all that would be fixed if a proposal opened now.
pub fn State.opening_of(self, terms: Terms, proposer_id: Str, now: Moment) -> Opening {
  roll = @current_roll()
  recusals = @recusals(roll, terms.payee, now)
  linked = @current_chains().only(roll.values().filter_map(voter => voter.employer?.key))
  Opening { terms, proposer_id, at: now, roll, recusals, needs_quorum: true, chains: linked }
}

// Returns the numbers of the open proposals that have them on the roll.
pub fn State.open_votes_of(self, id: Str) -> List<Int> {
  // The rules and the mutations both call this, so only this claim would notice a mistake in it.
  claim every number: Int {
    result.has(number)
      == (@proposals.row(number) is some(saved)
        and saved.ending is none
        and saved.opening.roll.has(id))
  }

  @proposals.all().keys().filter(number => {
    @proposals.read(number, saved => saved.ending is none and saved.opening.roll.has(id))
      else panic("it was just listed")
  })
}

pub fn State.declarations_in_day(self, id: Str, now: Moment) -> Int {
  declared = @declarations.get(id) else return 0
  declared.count(declaration => is_within_day(declaration.at, now))
}

pub fn State.openings_in_day(self, id: Str, now: Moment) -> Int {
  claim result == @proposals.entries().count(row => is_opened_in_day(row.1, id, now))

  @proposals.all().keys().count(number => {
    @proposals.read(number, saved => is_opened_in_day(saved, id, now))
      else panic("it was just listed")
  })
}

fn is_opened_in_day(saved: Proposal, id: Str, now: Moment) -> Bool {
  saved.opening.proposer_id == id and is_within_day(saved.opening.at, now)
}

pub const database = saved_state.Database<State>.new()

// Users sign in with an email address that they've shown is theirs. Their session is in a cookie.
pub const store_options: saved_state.Options = saved_state.Options {
  members: members.Options {
    token_transport: :cookie,
    names: :confirmed_emails,
    // So that an admin who leaves can be removed by another. Any admin can then demote or disable
    // the rest, so say that in your README.
    top_role: Role.admin.rank(),
  },
}

pub State is saved_state.Stored {
  keeps_members = true
  keeps_jobs = true
  staff_role = Role.admin.rank()

  // This runs after every change, whichever mutation made it.
  fn rules(before: State, after: State, edit tx: saved_state.Tx) {
    // A new table won't compile until it's listed here, so that its rules aren't forgotten.
    State {
      people: _,
      declarations: _,
      drafts: _,
      proposals: _,
      income: _,
      seat_changes: _,
      links: _,
      link_changes: _,
    } = after

    // A function only hands the `proved require` lines of those that it calls on to its own callers
    // if it has one itself. So this is what has each mutation prove the rules below.
    proved require true

    rules.on_roles(before, after, edit tx)
    rules.on_people_and_seats(before, after, edit tx)
    rules.on_declarations(before, after, edit tx)
    rules.on_links(before, after, edit tx)
    rules.on_opening(before, after, edit tx)
    rules.on_ballots_and_count(before, after, edit tx)
    rules.on_ending(before, after, edit tx)
    rules.on_allowances(before, after, edit tx)
    rules.on_funds(before, after, edit tx)
  }

  // A new build also runs this on all the rows before it starts. So a change to the way of counting
  // can't leave an old result beside figures that contradict it.
  fn invariants(before: State, after: State, edit checks: saved_state.Checks) {
    checks.guard_rule(
      "each proposal's ballots and result add up",
      changes.all_add_up(before, after),
    )
  }
}
