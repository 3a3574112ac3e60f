// A proposal's voters, by the employers that they had when it opened.
import avatar { Avatar }
import locale
import ../../src/proposals { Delegation, Seat }

pub view RollCall(delegations: [Delegation], opened_at: Moment) {
  <section>
    <hgroup>
      <h2>"Roll call"</h2>
      <p>"Employers are fixed as they were declared on {locale.date_time(opened_at)}."</p>
    </hgroup>
    <div>
      for i, delegation in delegations key i { <DelegationRow delegation={delegation}/> }
    </div>
  </section>
}

view DelegationRow(delegation: Delegation) {
  <div class="delegation">
    <div class="employer">
      <h3>{delegation.employer else "No employer"}</h3>
    </div>
    <ul>
      for i, seat in delegation.seats key i { <SeatRow seat={seat}/> }
    </ul>
  </div>
}

view SeatRow(seat: Seat) {
  live choice = seat.ballot?.choice

  <li>
    <Avatar name={seat.name}/>
    <span class="voter">{seat.name}</span>
    <span class="badge choice" class.success={@choice == :yes} class.danger={@choice == :no}>
      {@choice?.label else "Not voted"}
    </span>
    if seat.ballot is some(cast) and not cast.reason.is_blank() { <q>{cast.reason}</q> }
  </li>
}
