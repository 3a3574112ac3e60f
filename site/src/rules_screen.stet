// Explains the cap, recusal and the quorum, with an example that a visitor can change. It uses the
// same count as the server.
import ../../share/figures
import ../../share/quorum { Attendance }
import ../../share/tally { Bloc }
import ./counts { Legend, TwoCounts }
import ./layout { Shell }
import ./quorum_standing
import ./verdict { Verdict }

view RulesScreen() at "/rules" in Shell {
  <title>"How votes are counted"</title>
  <header>
    <hgroup>
      <h1>"How votes are counted"</h1>
      <p>
        "An employer can hire any number of steering members, but its voice stops at two votes."
      </p>
    </hgroup>
  </header>
  <ol class="rules">
    <Rule title="Everyone declares">
      "Each member says in public who employs them. Those with no employer are never grouped."
    </Rule>
    <Rule title="Two names can be linked">
      "An administrator can link two names as one employer, for the cap, the quorum and recusal. Links chain, and each one that's made or removed is listed for good on the Council page."
    </Rule>
    <Rule title="Opening fixes the roll">
      "A proposal keeps the members, employers, links, payee and recusals that it opened with, whatever changes later."
    </Rule>
    <Rule title="A payee can be named">
      "A proposal may name one payee, who gets the whole amount: an organization, or a council member. Paying a member doesn't recuse their colleagues."
    </Rule>
    <Rule title="Conflicts are recused">
      "A member who is the payee, or whose declared employer it was at any moment in the 365 days up to the opening, can't cast any ballot. They stay on the roll."
    </Rule>
    <Rule title="Enough have to take part">
      "The votes in play count everyone on the roll who isn't recused, but two at most from one employer, even if they later lose their seat. Turnout counts those who cast a ballot in the same way, and an abstention is a ballot."
    </Rule>
    <Rule title="No quorum, no spending">
      "A quorum is a turnout of more than half of the votes in play, from at least two groups. A group is one employer's people, or one member who has none. Closed without one, a vote ends for good as “No quorum”, whatever the count. Votes that opened before this rule need none."
    </Rule>
    <Rule title="Colleagues split two votes">
      "If more than two people from one employer vote yes or no, they share two votes equally. Abstaining takes no share."
    </Rule>
    <Rule title="Yes has to beat no">
      "The nonprofit's administrator closes the vote. With a quorum, the capped count decides. Fractions are compared exactly, and a tie fails."
    </Rule>
  </ol>
  <div class="sections"><Example/></div>
}

view Rule(title: Str, children: view()) {
  <li><h2>{title}</h2><p class="muted">children()</p></li>
}

const example_employers: [Str] = ["A company", "A university", "A laboratory"]
const most_voters = 8

view Example() {
  var blocs: List<Bloc> = [Bloc { yes: 5 }, Bloc { yes: 1, no: 2 }, Bloc { no: 2 }]
  live counted =
    quorum.count(@blocs.map(bloc => Attendance { eligible: 2 * most_voters, voted: bloc.voters() }))
  live lacks_quorum = not @counted.is_reached()

  <section>
    <hgroup>
      <h2>"Try it"</h2><p>"Drag the sliders to change how many people vote each way."</p>
    </hgroup>
    <div class="example">
      <div class="stack">
        for i, name in example_employers key i { <Sliders name={name} bloc={edit @blocs[i]}/> }
      </div>
      <div class="stack">
        <TwoCounts blocs={@blocs} eligible={2 * most_voters} lacks_quorum={@lacks_quorum}/>
        <Legend/>
        <p class="muted example-quorum">
          "Turnout: {@counted.turnout}. {quorum_standing.requirement(@counted)}"
        </p>
        <div role="status">
          <Verdict status={:open} blocs={@blocs} lacks_quorum={@lacks_quorum}/>
        </div>
      </div>
    </div>
  </section>
}

view Sliders(name: Str, edit bloc: Bloc) {
  <div class="sliders">
    <p>
      <strong>{name}</strong>
      <small class="muted">"{figures.weights(@bloc).each.text} vote each"</small>
    </p>
    <label>
      "{@bloc.yes} yes"
      <input
        type="range"
        min="0"
        max={most_voters}
        aria-label="{name}: yes"
        value={edit @bloc.yes}
      />
    </label>
    <label>
      "{@bloc.no} no"
      <input type="range" min="0" max={most_voters} aria-label="{name}: no" value={edit @bloc.no}/>
    </label>
  </div>
}
