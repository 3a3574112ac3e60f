// A proposal's voters, by the employers that they had when it opened.
import locale
import ../../src/proposals { Delegation }

pub view RollCall(delegations: [Delegation], opened_at: Moment) {
  <section>
    <hgroup>
      <h2>"Roll call"</h2>
      <p>"Employers are fixed as they were declared on {locale.date_time(opened_at)}."</p>
    </hgroup>
    <div>
      for i, delegation in delegations key i { <DelegationRow delegation={delegation}/> }
    </div>
  </section>
}

view DelegationRow(delegation: Delegation) {
  <div class="delegation">
    <h3>{delegation.employer else "No employer"}</h3>
    <ul>
      for i, seat in delegation.seats key i { <li class="voter">{seat.name}</li> }
    </ul>
  </div>
}
