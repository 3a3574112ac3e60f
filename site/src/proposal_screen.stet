// One proposal, with all that's on the record about it.
import ../../src/proposals { Summary }
import ./ballot_form { BallotForm }
import ./counts { Legend, TwoCounts }
import ./layout { Shell }
import ./roll_call { RollCall }
import ./wording { dollars }

view ProposalScreen(number: Int) at "/proposals/{number}" in Shell {
  live detail = await Server.proposals.one(number)
  live part = await Server.proposals.my_part(number)
  live summary = @detail.summary

  <title>{@summary.title}</title>
  <header>
    <hgroup><h1>{@summary.title}</h1><p>{wording.byline(@summary)}</p></hgroup>
    <p class="amount large">{dollars(@summary.amount)}</p>
  </header>
  <div class="with-aside">
    <div class="sections">
      if not @detail.details.is_blank() { <p class="prose">{@detail.details}</p> }
      <Standing summary={@summary}/>
      <RollCall delegations={@detail.delegations} opened_at={@summary.opened_at}/>
    </div>
    if @part is some(part) {
      <aside>
        if part.vote_refusal is some(reason) {
          <p class="alert">{reason}</p>
        } else {
          <BallotForm number={number} cast={part.ballot}/>
        }
      </aside>
    }
  </div>
}

view Standing(summary: Summary) {
  <section>
    <hgroup><h2>"The count"</h2><p class="turnout">{wording.turnout(summary)}</p></hgroup>
    <TwoCounts blocs={summary.blocs} seats={summary.seats}/>
    if summary.blocs.any(bloc => bloc.is_capped()) { <Legend/> }
  </section>
}
