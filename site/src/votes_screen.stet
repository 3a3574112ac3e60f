// The first screen: the votes that are open, and then those that have ended.
import ../../share/quorum
import ../../src/account
import ../../src/council
import ../../src/proposals { Summary }
import ./counts { Legend, TwoCounts }
import ./decisions { Decisions }
import ./layout { Shell }
import ./verdict { Verdict }
import ./wording { dollars }

view VotesScreen() at "/" in Shell {
  live me = await Server.account.me()
  live declared = await Server.council.my_declaration()
  live everything = await Server.proposals.list()
  live waiting = await Server.proposals.waiting_for_me()
  live open = @everything.filter(summary => summary.status is :open)
  live is_member = @me?.role == :member

  <header>
    <hgroup>
      <h1>"Spending votes"</h1>
      <p>
        "However many seats an employer holds, its people carry at most two votes between them. "
        <a href="/rules">"See how it's counted."</a>
      </p>
    </hgroup>
    if @is_member {
      <a class="button primary" href="/propose">"Propose spending"</a>
    }
  </header>
  if @is_member and @declared is none {
    <p class="alert warning">
      <span>
        <a href="/council">"Declare your employer"</a>" so that you can vote on the next proposal."
      </span>
    </p>
  }
  <div class="sections">
    <section>
      <h2>"Open now"</h2>
      if @open.is_empty() { <p class="empty">"No vote is open."</p> }
      <div class="cards">
        for summary in @open {
          prompt = if @is_member { "Needs your vote" } else { "Ready to close" }
          <OpenVote
            summary={summary}
            prompt={if @waiting.has(summary.number) { prompt } else { none }}
          />
        }
      </div>
      if @open.any(summary => summary.blocs.any(bloc => bloc.is_capped())) { <Legend/> }
    </section>
    <Decisions summaries={@everything}/>
  </div>
}

view OpenVote(summary: Summary, prompt: Str?) {
  live lacks_quorum = quorum.is_lacking(summary.quorum)

  <article class="card stack">
    <div class="top">
      <hgroup>
        <h3><a href="/proposals/{summary.number}">{summary.title}</a></h3>
        <p>{wording.byline(summary)}</p>
      </hgroup>
      <span class="amount">{dollars(summary.amount)}</span>
    </div>
    <TwoCounts blocs={summary.blocs} eligible={summary.eligible} lacks_quorum={@lacks_quorum}/>
    <Verdict status={summary.status} blocs={summary.blocs} lacks_quorum={@lacks_quorum}/>
    <div class="row bottom">
      <small class="muted turnout">{wording.turnout(summary)}</small>
      if prompt is some(words) { <span class="badge warning end prompt">{words}</span> }
    </div>
  </article>
}
