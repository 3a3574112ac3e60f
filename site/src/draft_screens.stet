// Someone's own drafts, and the screen where they review one.
import calls
import locale
import router
import widgets/dialog
import ../../src/account
import ../../src/council
import ../../src/drafts { Outlook }
import ../../src/voting
import ./layout { Shell }
import ./quorum_standing
import ./wording { dollars }

view DraftList() at "/drafts" in Shell {
  live me = await Server.account.me()
  live mine = await Server.drafts.mine()
  live is_member = @me?.role == :member

  <title>"Your drafts"</title>
  <header>
    <hgroup><h1>"Your drafts"</h1><p>"Nobody else can see these."</p></hgroup>
    if @is_member {
      <a class="button primary" href="/propose">"Propose spending"</a>
    }
  </header>
  if @mine.is_empty() {
    <p class="empty">
      "You have no drafts."
      if @is_member { " What should the project pay for next?" }
    </p>
  }
  <ul class="list">
    for draft in @mine {
      <li>
        <div><a href="/drafts/{draft.id}">{draft.terms.title}</a></div>
        <span class="amount">{dollars(draft.terms.amount)}</span>
      </li>
    }
  </ul>
}

view DraftReview(id: Text) at "/drafts/{id}" in Shell {
  live me = await Server.account.me()
  live draft = await Server.drafts.one(id)
  live outlook = await Server.drafts.outlook(id)
  live members = await Server.council.members()
  live decision = calls.deciding_on(@draft)

  fn open() {
    number = await Server.voting.open(@decision.seen)
    router.replace("/proposals/{number}")
  }

  fn delete() {
    if await dialog.confirm(
      "Delete this draft?",
      accept: "Delete the draft",
      is_destructive: true,
    ) {
      await Server.drafts.delete(@decision.seen)
      router.replace("/drafts")
    }
  }

  <title>{@draft.terms.title}</title>
  <header>
    <hgroup>
      <h1>{@draft.terms.title}</h1>
      <p>
        "Your private draft"
        if @draft.terms.vote_by is some(day) { " · {wording.vote_by(day)}" }
      </p>
    </hgroup>
    <a class="button" href="/drafts/{id}/edit">"Edit"</a>
    <button class="ghost" on.click={await delete()}>"Delete"</button>
  </header>
  <div class="with-aside">
    <div class="stack">
      <p class="amount large">{dollars(@draft.terms.amount)}</p>
      if @outlook.payee_refusal is none { <p class="payee">{wording.payee(@outlook.payee)}</p> }
      if @draft.terms.details.is_blank() {
        <p class="empty">
          "You haven't said what this pays for. Voters will see only the title, the amount and any payee."
        </p>
      } else {
        <p class="prose">{@draft.terms.details}</p>
      }
    </div>
    <aside>
      if @me?.role == :member {
        <form class="card" on.submit={await open()}>
          <h2>"Ready for a vote?"</h2>
          <p>
            "Opening makes this public. Its words, its amount, its payee, its voters, their employers and who is recused are then fixed for good."
          </p>
          <Prospects outlook={@outlook}/>
          if not @members.undeclared.is_empty() {
            <p class="alert warning">
              "Yet to declare, and so unable to vote on this: {locale.list(@members.undeclared)}."
            </p>
          }
          <a href="/council">"Check the declarations first"</a>
          <button class="primary">"Open the vote"</button>
        </form>
      } else {
        <p class="card muted">
          "As an administrator, you can still edit or delete this draft, but it can't go to a vote."
        </p>
      }
    </aside>
  </div>
}

view Prospects(outlook: Outlook) {
  if outlook.payee_refusal is some(reason) {
    <p class="alert warning">{reason}</p>
    return
  }

  <div class="prospects">
    if outlook.recused.is_empty() {
      <p>"Nobody would be recused."</p>
    } else {
      <p>"Would be recused: {locale.list(outlook.recused.map(member => member.name))}."</p>
      <ul class="muted">
        for i, member in outlook.recused key i {
          <li>{wording.why_recused(member.name, member.reason)}</li>
        }
      </ul>
    }
    <p>{quorum_standing.requirement(outlook.quorum)}</p>
  </div>
  if not outlook.quorum.is_possible() {
    <p class="alert warning">
      "{quorum_standing.impossible} You can still open it, but it can't pass."
    </p>
  }
}
