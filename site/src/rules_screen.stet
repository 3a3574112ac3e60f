// Explains the cap, with an example that a visitor can change. It uses the same count as the
// server.
import ../../share/figures
import ../../share/quorum { Attendance }
import ../../share/tally { Bloc }
import ./counts { Legend, TwoCounts }
import ./layout { Shell }
import ./verdict { Verdict }

view RulesScreen() at "/rules" in Shell {
  <title>"How votes are counted"</title>
  <header>
    <hgroup>
      <h1>"How votes are counted"</h1>
      <p>
        "An employer can hire any number of steering members, but its voice stops at two votes."
      </p>
    </hgroup>
  </header>
  <ol class="rules">
    <Rule title="Everyone declares">
      "Each member says in public who employs them. Those with no employer are never grouped."
    </Rule>
    <Rule title="Opening fixes the roll">
      "A proposal keeps the members and employers that it opened with, whatever changes later."
    </Rule>
    <Rule title="Colleagues split two votes">
      "If more than two people from one employer vote yes or no, they share two votes equally. Abstaining takes no share."
    </Rule>
    <Rule title="Yes has to beat no">
      "The nonprofit's administrator closes the vote. Fractions are compared exactly, and a tie fails."
    </Rule>
  </ol>
  <div class="sections"><Example/></div>
}

view Rule(title: Str, children: view()) {
  <li><h2>{title}</h2><p class="muted">children()</p></li>
}

const example_employers: [Str] = ["A company", "A university", "A laboratory"]
const most_voters = 8

view Example() {
  var blocs: List<Bloc> = [Bloc { yes: 5 }, Bloc { yes: 1, no: 2 }, Bloc { no: 2 }]
  live counted =
    quorum.count(@blocs.map(bloc => Attendance { eligible: 2 * most_voters, voted: bloc.voters() }))
  live lacks_quorum = not @counted.is_reached()

  <section>
    <hgroup>
      <h2>"Try it"</h2><p>"Drag the sliders to change how many people vote each way."</p>
    </hgroup>
    <div class="example">
      <div class="stack">
        for i, name in example_employers key i { <Sliders name={name} bloc={edit @blocs[i]}/> }
      </div>
      <div class="stack">
        <TwoCounts blocs={@blocs} seats={2 * most_voters} lacks_quorum={@lacks_quorum}/>
        <Legend/>
        <div role="status">
          <Verdict status={:open} blocs={@blocs} lacks_quorum={@lacks_quorum}/>
        </div>
      </div>
    </div>
  </section>
}

view Sliders(name: Str, edit bloc: Bloc) {
  <div class="sliders">
    <p>
      <strong>{name}</strong>
      <small class="muted">"{figures.weights(@bloc).each.text} vote each"</small>
    </p>
    <label>
      "{@bloc.yes} yes"
      <input
        type="range"
        min="0"
        max={most_voters}
        aria-label="{name}: yes"
        value={edit @bloc.yes}
      />
    </label>
    <label>
      "{@bloc.no} no"
      <input type="range" min="0" max={most_voters} aria-label="{name}: no" value={edit @bloc.no}/>
    </label>
  </div>
}
