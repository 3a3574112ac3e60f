// Generated histories, run on the real server and on a plain model of NOTES.md. This covers what
// lies between the proofs: who a call is made as, what's kept through a crash, and what's drawn.
import test_tabs { css, open_tab }
import server/scenarios { TestClient, anonymous, kill, start }
import ../share/ballot { Choice }
import ../share/terms { Payee }
import ./funds
import ./links
import ./main { play }
import ./people
import ./proposals { Status }
import ./voting
import ./helpers/accounts { invited, signed_in }
import ./helpers/actions { closed, declare_for, linked, opened_paying, voted }
import ./helpers/screens { seat_entries, totals }

type Member = ann | bo | cy | di | ed

// Nobody declares Cedar, but a chain of links can pass through it.
type Firm = acme | birch | cedar
type Pair = (Firm, Firm)
type Pairs = List<Pair> where it.size <= 3

// Those whose jobs have the same `firm`, or linked ones, are colleagues.
table Job   | typed: Str?    | firm: Firm? {
  acme      | "Acme"         | :acme
  acme_ltd  | "ACME Co.Ltd." | :acme
  birch     | "Birch"        | :birch
  freelance | none           | none
}

type Paid = nobody | acme | birch | member(Member)

// Proposals and links are counted back from the newest, so that steps often meet on one.
type Age = Int where 0 <= it <= 1

type Step =
  | declare(Member, Job)
  | open(Member, Paid)
  | vote(Age, Member, Choice)
  | all_vote(Age, [Choice; 5])
  | close(Age)
  | close_as(Age, Member)
  | withdraw(Age, Member)
  | switch_role(Member)
  | switch_disabled(Member)
  | link(Pair)
  | unlink(Age)
  | crash

type Steps = List<Step> where it.size <= 12

// The lists of links and of changes have the newest first, here and in the Model.
data Vote {
  proposer: Member,
  roll: Map<Member, Job>,
  recused: List<Member>,
  links: List<Pair>,
  ballots: Map<Member, Choice> = Map(),
  status: Status = :open,
  seat_changes: List<Text> = [],
}

data Model {
  jobs: Map<Member, Job> = Map(),
  declared: List<(Member, Job)> = [],  // A history is far shorter than 365 days.
  admins: Set<Member> = Set(),
  disabled: Set<Member> = Set(),
  votes: List<Vote> = [],
  links: List<Pair> = [],
  link_changes: List<Text> = [],
  seat_changes: List<Text> = [],
}

const whole_vote = 60  // Every number up to five divides this.

// There are only three firms, so a chain has at most one between its ends.
fn are_one(links: [Pair], one: Firm?, other: Firm?) -> Bool {
  (some(first), some(last)) = (one, other) else return false
  Firm.all.any(middle => [first, last].all(end => {
    end == middle or links.has((end, middle)) or links.has((middle, end))
  }))
}

fn quoted(pair: Pair) -> Text { "“{pair.0.name}” and “{pair.1.name}”" }

fn Vote.are_colleagues(self, one: Member, other: Member) -> Bool {
  are_one(@links, @roll.get(one)?.firm, @roll.get(other)?.firm)
}

fn Vote.takes_side(self, member: Member) -> Bool { @ballots.get(member) is some(:yes | :no) }

fn Vote.weight(self, member: Member) -> Int {
  if @roll.get(member)?.firm is none { return whole_vote }
  sharing = @roll.count((other, _) => @are_colleagues(member, other) and @takes_side(other))
  min(whole_vote, 2 * whole_vote / sharing)
}

fn Vote.total(self, side: Choice) -> Int {
  Member.all.filter(member => @ballots.get(member) == side).sum(member => @weight(member))
}

// Counts each of them, unless two of their colleagues have been counted already.
fn Vote.capped_size(self, members: [Member]) -> Int {
  var size = 0
  for i, member in members {
    if members[..i].count(other => @are_colleagues(member, other)) < 2 { size += 1 }
  }

  size
}

fn Vote.eligible(self) -> List<Member> { @roll.keys().filter(member => not @recused.has(member)) }

fn Vote.has_quorum(self) -> Bool {
  voters = @ballots.keys()
  are_two_apart =
    voters.any(one => voters.any(other => one != other and not @are_colleagues(one, other)))
  are_two_apart and 2 * @capped_size(voters) > @capped_size(@eligible())
}

fn Model.number(self, age: Age) -> Int { max(1, @votes.size - age) }

fn Model.has_seat(self, member: Member) -> Bool {
  not @admins.has(member) and not @disabled.has(member)
}

fn Model.has_worked_for(self, member: Member, firm: Firm) -> Bool {
  @declared.any(((who, job)) => who == member and are_one(@links, job.firm, firm))
}

fn Model.gains(self, member: Member, paid: Paid) -> Bool {
  match paid {
    :nobody => false
    :acme => @has_worked_for(member, :acme)
    :birch => @has_worked_for(member, :birch)
    :member(payee) => payee == member
  }
}

// A member tries to pay someone who has no seat, or a link would add nothing.
fn Model.is_invalid(self, step: Step) -> Bool {
  if step is :link((one, other)) { return are_one(@links, one, other) }
  step is :open(proposer, :member(payee)) and @has_seat(proposer) and not @has_seat(payee)
}

fn Model.record_seat(edit self, member: Member) {
  words: Text = if @has_seat(member) {
    "Administrator gave {member.name} a seat"
  } else {
    "Administrator took away {member.name}'s seat"
  }

  @seat_changes.insert(0, words)
  for edit vote in @votes {
    if vote.status is :open and vote.roll.has(member) { vote.seat_changes.insert(0, words) }
  }
}

fn Model.is_ready(self, vote: Vote) -> Bool {
  vote.status is :open
    and vote.eligible().filter(member => @has_seat(member)).all(member => vote.ballots.has(member))
}

fn Model.is_signed_out(self, step: Step) -> Bool {
  match step {
    :declare(member, _)
      | :open(member, _)
      | :vote(_, member, _)
      | :close_as(_, member)
      | :withdraw(_, member) => @disabled.has(member)
    else => false
  }
}

// Returns false if the step has to be refused.
fn Model.apply(edit self, step: Step) -> Bool {
  match step {
    :close_as(age, member)
      if not @admins.has(member) or @votes[@number(age) - 1].roll.has(member) => return false
    :declare(member, _) | :open(member, _) | :vote(_, member, _) if @admins.has(member) =>
      return false
    :vote(age, _, _) | :close(age) | :close_as(age, _) | :withdraw(age, _)
      if @votes[@number(age) - 1].status is not :open => return false
    :declare(member, job) => {
      @jobs[member] = job
      @declared.push((member, job))
    }
    :open(proposer, paid) => {
      var roll = copy @jobs
      roll.retain((member, _) => @has_seat(member))
      recused = roll.keys().filter(member => @gains(member, paid))
      @votes.push(Vote { proposer, roll, recused, links: @links })
    }
    :vote(age, member, choice) => {
      edit vote = @votes[@number(age) - 1]
      if not vote.eligible().has(member) { return false }
      vote.ballots[member] = choice
    }
    :close(age) | :close_as(age, _) => {
      edit vote = @votes[@number(age) - 1]
      vote.status = if not vote.has_quorum() {
        :no_quorum
      } else if vote.total(:yes) > vote.total(:no) {
        :passed
      } else {
        :failed
      }
    }
    :withdraw(age, member) => {
      edit vote = @votes[@number(age) - 1]
      if vote.proposer != member or vote.ballots.keys().any(voter => voter != member) {
        return false
      }

      vote.status = :withdrawn
    }
    :switch_role(member) => {
      if not @admins.swap_remove(member) { _ = @admins.add(member) }
      if not @disabled.has(member) { @record_seat(member) }
    }
    :switch_disabled(member) => {
      if not @disabled.swap_remove(member) { _ = @disabled.add(member) }
      if not @admins.has(member) { @record_seat(member) }
    }
    :link(pair) => {
      @links.insert(0, pair)
      @link_changes.insert(0, "Administrator linked {quoted(pair)}")
    }
    :unlink(age) => if age < @links.size {
      @link_changes.insert(0, "Administrator removed the link between {quoted(@links.remove(age))}")
    }
    :all_vote(_, _) | :crash => {}
  }

  true
}

// `members` has each one's client and account id.
fn send_step(admin: TestClient, edit members: [(TestClient, Text)], model: Model, step: Step) {
  match step {
    :declare(member, job) => declare_for(members[Int(member)].0, job.typed.map(name => Text(name)))
    :open(member, paid) => {
      payee: Payee = match paid {
        :nobody => :unnamed
        :acme => :organization("The Acme Company")
        :birch => :organization("birch")
        :member(other) => :member(members[Int(other)].1)
      }

      _ = opened_paying(members[Int(member)].0, payee)
    }
    :vote(age, member, choice) => voted(members[Int(member)].0, model.number(age), choice)
    :close(age) => closed(admin, model.number(age))
    :close_as(age, member) => closed(members[Int(member)].0, model.number(age))
    :withdraw(age, member) =>
      members[Int(member)].0.send(Server.voting.withdraw(model.number(age), ""))
    :switch_role(member) => admin.send(
      Server.people.set_role(
        members[Int(member)].1,
        if model.admins.has(member) { :admin } else { :member },
      )
    )
    :switch_disabled(member) => {
      admin.send(Server.people.set_disabled(members[Int(member)].1, model.disabled.has(member)))
      if not model.disabled.has(member) { members[Int(member)].0 = signed_in(member.name) }
    }
    :link((one, other)) => linked(admin, one.name, other.name)
    :unlink(age) => if admin.send(Server.links.standing()).get(age) is some(standing) {
      admin.send(Server.links.remove(standing.id))
    }
    :all_vote(_, _) => {}
    :crash => {
      kill()
      start([])
    }
  }
}

fn take_step(admin: TestClient, edit members: [(TestClient, Text)], edit model: Model, step: Step) {
  if step is :all_vote(age, choices) {
    for member in Member.all {
      take_step(admin, edit members, edit model, :vote(age, member, choices[Int(member)]))
    }
  } else if model.is_signed_out(step) {
    expect send_step(admin, edit members, model, step) fails e and e.kind is :signed_out
  } else if model.is_invalid(step) {
    expect send_step(admin, edit members, model, step) fails e and e.kind is :invalid
  } else if model.apply(step) {
    send_step(admin, edit members, model, step)
  } else {
    expect send_step(admin, edit members, model, step) fails e and e.kind is :forbidden
  }
}

fn written(sixtieths: Int) -> Text {
  (whole, rest) = (sixtieths / whole_vote, sixtieths % whole_vote)
  if rest == 0 { return "{whole}" }
  var below = 2
  while rest * below % whole_vote != 0 { below += 1 }
  fraction = "{rest * below / whole_vote}/{below}"
  if whole == 0 { fraction } else { "{whole} {fraction}" }
}

fn check_screen(number: Int, vote: Vote) {
  tab = open_tab("/proposals/{number}", browser: "visitor")
  expect tab.texts(css(".status-badge")).map(label => label.lower_ascii().replace(" ", "_"))
    == [Text(vote.status.name)]
  expect totals(tab) == [
    "{vote.ballots.count((_, choice) => choice is :yes)}",
    "{vote.ballots.count((_, choice) => choice is :no)}",
    written(vote.total(:yes)),
    written(vote.total(:no)),
  ]

  (turnout, in_play) = (vote.capped_size(vote.ballots.keys()), vote.capped_size(vote.eligible()))
  expect tab.has_text(css(".quorum"), "Turnout: {turnout} of {in_play} vote")
  expect tab.has_text(
    css(".quorum"),
    if vote.status is :open { "It has one." } else { "It had one." },
  ) == vote.has_quorum()

  listed = tab.texts(css(".voter")).map(name => Member.from_name(name) else panic("who's that?"))
  expect listed.size == vote.roll.size and Set.of(listed) == Set.of(vote.roll.keys())
  expect tab.texts(css(".choice")) == listed.map(member => {
    Text(
      vote.ballots.get(member)?.label
        else if vote.recused.has(member) { "Recused" } else { "Not voted" }
    )
  })

  expect tab.texts(css(".weight")) == listed
    .filter(member => vote.takes_side(member))
    .map(member => Text("{written(vote.weight(member))} vote"))
  expect tab.texts(css(".seat-changes div")) == vote.seat_changes
  tab.close()
}

test "a visitor sees what a plain model of the council expects" (
  first_ballots: [Choice; 5],
  second_job: Job,
  first_links: Pairs,
  second_payee: Paid,
  steps: Steps,
) with scenarios, test_tabs {
  set_time_limit(5m)
  play(() => {
    var members = Member.all.map(member => invited(member.name))
    admin = signed_in("admin")
    first_steps: List<Step> = [
      :declare(:ann, :acme),
      :declare(:bo, :acme_ltd),
      :declare(:cy, :acme),
      :declare(:di, :freelance),
      :declare(:ed, :freelance),
      :open(:ann, :nobody),
      :all_vote(0, first_ballots),
      :declare(:ed, second_job),
    ]
      + first_links.map(pair => Step.link(pair))
      + [Step.open(:di, second_payee)]

    var model = Model {}
    for step in first_steps + steps { take_step(admin, edit members, edit model, step) }
    for i, vote in model.votes { check_screen(i + 1, vote) }
    expect seat_entries("/council") == model.seat_changes
    tab = open_tab("/council", browser: "visitor")
    expect tab.texts(css(".links li")) == model.links.map(quoted)
    expect tab.texts(css(".link-changes div")) == model.link_changes
    ready = admin.send(Server.proposals.waiting_for_me())
    for i, vote in model.votes { expect ready.has(i + 1) == model.is_ready(vote) }
    balance = anonymous().send(Server.funds.balance())
    expect balance.left.units == -50_000 * model.votes.count(vote => vote.status is :passed)
    expect balance.requested.units == 50_000 * model.votes.count(vote => vote.status is :open)
  })
}
