// One proposal, with all that's on the record about it.
import locale
import ../../share/quorum
import ../../src/funds
import ../../src/proposals { Detail, Ended, Part, Status, Summary }
import ../../src/seats
import ./ballot_form { BallotForm }
import ./counts { Legend, TwoCounts }
import ./ending_forms { CloseForm, WithdrawButton }
import ./layout { Shell }
import ./quorum_standing { QuorumStanding }
import ./roll_call { RollCall }
import ./seat_changes { SeatChanges }
import ./verdict { StatusBadge, Verdict }
import ./wording { dollars }

view ProposalScreen(number: Int) at "/proposals/{number}" in Shell {
  live detail = await Server.proposals.one(number)
  live part = await Server.proposals.my_part(number)
  live seat_changes = await Server.seats.during(number)
  live balance = await Server.funds.balance()
  live summary = @detail.summary
  live shortfall = @summary.amount - max(@balance.left, 0)

  <title>{@summary.title}</title>
  <header>
    <hgroup><h1>{@summary.title}</h1><p>{wording.byline(@summary)}</p></hgroup>
    <p class="amount large">{dollars(@summary.amount)}</p>
  </header>
  <div class="with-aside">
    <div class="sections">
      <p class="payee">{wording.payee(@detail.payee)}</p>
      if not @detail.details.is_blank() { <p class="prose">{@detail.details}</p> }
      if @summary.status is :open and @shortfall > 0 {
        <p class="alert warning shortfall">
          "This asks for {dollars(@shortfall)} more than the project has left."
        </p>
      }
      <Standing summary={@summary}/>
      <QuorumStanding needed={@summary.quorum} is_open={@summary.status is :open}/>
    </div>
    <aside>
      if @summary.ended is some(ended) {
        <Record status={@summary.status} ended={ended}/>
      } else if @part is some(part) {
        <Actions detail={@detail} part={part}/>
      } else {
        <div class="card stack">
          <div class="row"><StatusBadge status={:open}/></div>
          <p>
            "Members can change their ballots until the nonprofit's administrator closes the vote."
          </p>
          <a href="/sign-in?proposal={number}">"Sign in to vote"</a>
        </div>
      }
    </aside>
    <div class="sections">
      <SeatChanges title="Seats lost and given during this vote" entries={@seat_changes}/>
      <RollCall delegations={@detail.delegations} opened_at={@summary.opened_at}/>
    </div>
  </div>
}

view Standing(summary: Summary) {
  live lacks_quorum = quorum.is_lacking(summary.quorum)

  <section>
    <hgroup><h2>"The count"</h2><p class="turnout">{wording.turnout(summary)}</p></hgroup>
    <TwoCounts blocs={summary.blocs} eligible={summary.eligible} lacks_quorum={@lacks_quorum}/>
    if summary.blocs.any(bloc => bloc.is_capped()) { <Legend/> }
    <Verdict status={summary.status} blocs={summary.blocs} lacks_quorum={@lacks_quorum}/>
  </section>
}

view Actions(detail: Detail, part: Part) {
  if part.may_close {
    <CloseForm detail={detail}/>
  } else if part.close_obstacle is some(reason) {
    <p class="alert">{reason}</p>
  } else if part.vote_refusal is some(reason) {
    <p class="alert">{reason}</p>
  } else {
    <BallotForm number={detail.summary.number} cast={part.ballot}/>
  }
  if part.may_withdraw {
    <WithdrawButton number={detail.summary.number}/>
  } else if part.withdraw_obstacle is some(reason) {
    <p class="alert">{reason}</p>
  }
}

view Record(status: Status, ended: Ended) {
  live verb = if status is :withdrawn { "Withdrawn" } else { "Closed" }

  <div class="card stack record">
    <div class="row"><StatusBadge status={status}/></div>
    <p>"{@verb} by {ended.by} on {locale.date_time(ended.at)}."</p>
    if not ended.note.is_blank() { <p class="prose muted">{ended.note}</p> }
  </div>
}
