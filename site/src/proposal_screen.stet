// One proposal, with all that's on the record about it.
import locale
import ../../src/proposals
import ./ballot_form { BallotForm }
import ./layout { Shell }
import ./roll_call { RollCall }
import ./wording { dollars }

view ProposalScreen(number: Int) at "/proposals/{number}" in Shell {
  live detail = await Server.proposals.one(number)
  live part = await Server.proposals.my_part(number)

  <title>{@detail.terms.title}</title>
  <header>
    <hgroup>
      <h1>{@detail.terms.title}</h1>
      <p>
        "Proposal {number} · Opened by {@detail.proposer} on {locale.moment_date(@detail.opened_at)}"
      </p>
    </hgroup>
    <p class="amount large">{dollars(@detail.terms.amount)}</p>
  </header>
  <div class="with-aside">
    <div class="sections">
      if not @detail.terms.details.is_blank() { <p class="prose">{@detail.terms.details}</p> }
      <RollCall delegations={@detail.delegations} opened_at={@detail.opened_at}/>
    </div>
    if @part is some(part) {
      <aside>
        if part.vote_refusal is some(reason) {
          <p class="alert">{reason}</p>
        } else {
          <BallotForm number={number} cast={part.ballot}/>
        }
      </aside>
    }
  </div>
}
