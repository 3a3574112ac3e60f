// A proposal's voters, by the employers that they had when it opened.
import avatar { Avatar }
import locale
import ../../share/figures
import ../../share/tally { cap }
import ../../src/proposals { Delegation, RollCallRow }
import ./counts { YesAndNo }
import ./wording

pub view RollCall(delegations: [Delegation], opened_at: Moment) {
  <section>
    <hgroup>
      <h2>"Roll call"</h2>
      <p>"Employers are fixed as they were declared on {locale.date_time(opened_at)}."</p>
    </hgroup>
    <div>
      for i, delegation in delegations key i { <DelegationRow delegation={delegation}/> }
    </div>
  </section>
}

view DelegationRow(delegation: Delegation) {
  live weights = figures.weights(delegation.bloc)

  <div class="delegation">
    <div class="employer">
      <h3>{wording.employer(delegation.employer_names)}</h3>
      if delegation.employer_names.size > 1 {
        <small class="muted">"Linked as one employer"</small>
      }
      if delegation.bloc.is_capped() {
        <small class="muted">
          "{delegation.bloc.voters()} voters split {cap} votes: "
          <YesAndNo yes={@weights.yes} no={@weights.no}/>
        </small>
      }
    </div>
    <ul>
      for i, row in delegation.rows key i { <VoterRow row={row} weight={@weights.each.text}/> }
    </ul>
  </div>
}

view VoterRow(row: RollCallRow, weight: Str) {
  live choice = row.ballot?.choice

  <li>
    <Avatar name={row.name}/>
    <span class="voter">{row.name}</span>
    if @choice is some(:yes | :no) { <span class="weight muted">"{weight} vote"</span> }
    <span class="badge choice" class.success={@choice == :yes} class.danger={@choice == :no}>
      if row.recusal is none { {@choice?.label else "Not voted"} } else { "Recused" }
    </span>
    if row.recusal is some(reason) {
      <small class="recusal">{wording.why_recused(row.name, reason)}</small>
    }
    if row.ballot is some(cast) and not cast.reason.is_blank() { <q>{cast.reason}</q> }
  </li>
}
