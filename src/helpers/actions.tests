// What members and administrators do, by the calls that their screens would make.
import calls { Edit, Seen }
import server/scenarios { TestClient }
import ../../share/ballot { Ballot, Choice, Remark }
import ../../share/quorum
import ../../share/terms { Amount, Payee, Terms, Title }
import ../council
import ../drafts { OwnDraft }
import ../employers { EmployerName }
import ../links
import ../proposals
import ../voting { Basis }
import ./accounts { id_of, joined, signed_in }

// ## Employers

// Declares an employer for a member, or none.
pub fn declare_for(member: TestClient, name: EmployerName?) {
  member.send(Server.council.declare(Seen.of(member.send(Server.council.my_declaration())), name))
}

// Returns a new member who has made their declaration.
pub fn seated(name: Str, employer: EmployerName?) -> TestClient {
  member = joined(name)
  declare_for(member, employer)
  member
}

pub fn linked(admin: TestClient, first: EmployerName, second: EmployerName) {
  admin.send(Server.links.make(first, second))
}

// ## Drafting and opening

pub fn paying(payee: Payee) -> Terms { Terms { title: "Sprint", amount: 500, payee } }

pub fn member_named(name: Str) -> Payee { :member(id_of(signed_in("admin"), name)) }

pub fn drafted(author: TestClient, terms: Terms) -> OwnDraft {
  OwnDraft { id: author.send(Server.drafts.add(terms)), terms }
}

// Saves a draft and opens it. This and the next two return the proposal's number.
pub fn opened_with(proposer: TestClient, terms: Terms) -> Int {
  proposer.send(Server.voting.open(Seen.of(drafted(proposer, terms))))
}

pub fn opened(proposer: TestClient, title: Title = "GPU runners", amount: Amount = 1_200) -> Int {
  opened_with(proposer, Terms { title, amount })
}

pub fn opened_paying(proposer: TestClient, payee: Payee) -> Int {
  opened_with(proposer, paying(payee))
}

// ## Voting and closing

pub fn voted(voter: TestClient, number: Int, choice: Choice, reason: Remark = "") {
  earlier = voter.send(Server.proposals.my_part(number))?.ballot
  _ = voter.send(Server.voting.vote(number, Edit.of(earlier, some(Ballot { choice, reason }))))
}

// The first member makes the first choice, and so on.
pub fn all_voted(members: [TestClient], number: Int, choices: [Choice]) {
  for i, choice in choices { voted(members[i], number, choice) }
}

pub fn all_say_yes(voters: [TestClient], number: Int) {
  for voter in voters { voted(voter, number, :yes) }
}

// Returns what the closing form would send if it were drawn now.
pub fn seen_by(closer: TestClient, number: Int) -> Seen<Basis> {
  summary = closer.send(Server.proposals.one(number)).summary
  Seen.of(Basis { blocs: summary.blocs, lacks_quorum: quorum.is_lacking(summary.quorum) })
}

pub fn closed(closer: TestClient, number: Int) {
  closer.send(Server.voting.close(number, seen_by(closer, number), ""))
}
