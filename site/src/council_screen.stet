// Who sits on the steering council, grouped by employer, and how their seats, declarations and
// links have changed.
import avatar { Avatar }
import locale
import ../../share/figures
import ../../share/tally { Bloc, cap }
import ../../src/account
import ../../src/council { Change, Council }
import ../../src/links
import ../../src/seats
import ./dated_list { DatedList, Line }
import ./declaration_form { DeclarationForm }
import ./employer_field { names_in_use }
import ./layout { Shell }
import ./linked_names { LinkChanges, LinkForm, StandingLinks }
import ./seat_changes { SeatChanges }
import ./wording

view CouncilScreen() at "/council" in Shell {
  live me = await Server.account.me()
  live members = await Server.council.members()
  live history = await Server.council.history()
  live seat_changes = await Server.seats.history()
  live standing = await Server.links.standing()
  live link_changes = await Server.links.history()
  live mine = await Server.council.my_declaration()
  live known = names_in_use(@members)

  <title>"The steering council"</title>
  <header>
    <hgroup>
      <h1>"The steering council"</h1>
      <p>"Each member declares who employs them. The next proposal will open with these groups."</p>
    </hgroup>
  </header>
  <div class="with-aside">
    <div class="sections">
      <Groups members={@members}/>
    </div>
    if @me?.role == :member {
      <aside>
        <DeclarationForm current={@mine} known={@known}/>
      </aside>
    } else if @me?.role == :admin {
      <aside><LinkForm known={@known}/></aside>
    }
    <div class="sections">
      <StandingLinks links={@standing} may_remove={@me?.role == :admin}/>
      <LinkChanges entries={@link_changes}/>
      <SeatChanges title="Seats lost and given" entries={@seat_changes}/>
      <History changes={@history}/>
    </div>
  </div>
}

view Groups(members: Council) {
  <div class="groups">
    for i, group in members.groups key i {
      <GroupCard
        title={wording.employer(group.employer_names)}
        names={group.members}
        voice={voice_of(group.members.size)}
      />
    }
    <GroupCard title="No employer" names={members.independent} voice="1 vote each, never capped"/>
    <GroupCard title="Yet to declare" names={members.undeclared} voice="No vote until they do"/>
  </div>
  if members == Council {} {
    <p class="empty">"Nobody has a seat yet. The nonprofit's administrator invites the members."</p>
  }
}

fn voice_of(members: Size) -> Text {
  everyone = Bloc { yes: members }
  if not everyone.is_capped() { return members.with_noun("vote", "votes") }
  "Capped at {cap} votes: {figures.weights(everyone).each.text} each if all {members} vote"
}

view GroupCard(title: Str, names: [Text], voice: Str) {
  if names.is_empty() { return }

  <article class="card stack group">
    <hgroup>
      <h2>{title}</h2>
      <p>{voice}</p>
    </hgroup>
    <ul class="people">
      for i, name in names key i {
        <li><Avatar name={name}/><span class="member">{name}</span></li>
      }
    </ul>
  </article>
}

view History(changes: [Change]) {
  live lines = changes.map(change => Line {
    words: describe(change),
    date: locale.moment_date(change.declared.at),
  })

  <DatedList title="Declarations on the record" class="history" lines={@lines}/>
}

fn describe(change: Change) -> Text {
  employer = change.declared.employer else "no employer"
  previous = change.previous else return "{change.member} declared {employer}"
  "{change.member} changed from {previous.employer else "no employer"} to {employer}"
}
