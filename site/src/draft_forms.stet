// The screens where a member writes a draft, or edits one.
import editing { Draft }
import router
import ../../share/terms { Terms }
import ../../src/drafts
import ./layout { Field, Shell }

view NewDraft() at "/propose" in Shell {
  // This turns away anyone who can't propose, before they've typed anything.
  live earlier = await Server.drafts.mine()
  var draft = Draft<Terms>.blank()

  <title>"Propose spending"</title>
  <header>
    <hgroup>
      <h1>"Propose spending"</h1>
      <p>"Only you can see a draft, until you open it for a vote."</p>
    </hgroup>
    if not @earlier.is_empty() {
      <a href="/drafts">"You have {@earlier.size.with_noun("other draft", "other drafts")}"</a>
    }
  </header>
  <form
    class="card long-form"
    edits={edit @draft}
    key={1}
    on.submit={
      id = await Server.drafts.add(form)
      router.push("/drafts/{id}")
    }
  >
    <TermsFields terms={edit @draft} on.cancel={router.push("/drafts")}/>
  </form>
}

view EditDraft(id: Text) at "/drafts/{id}/edit" in Shell {
  live saved = await Server.drafts.one(id)
  var draft = Draft.of(@saved.terms)

  <title>"Edit your draft"</title>
  <h1>"Edit your draft"</h1>
  <form
    class="card long-form"
    edits={edit @draft}
    key={id}
    on.submit={
      await Server.drafts.change(id, form)
      router.push("/drafts/{id}")
    }
  >
    <TermsFields terms={edit @draft} on.cancel={router.push("/drafts/{id}")}/>
  </form>
}

view TermsFields(edit terms: Draft<Terms>, on.cancel) {
  <Field label="Title" value={edit @terms.title} required/>
  <div class="field-pair">
    <Field label="Amount in US dollars" inputmode="decimal" value={edit @terms.amount} required/>
    <Field label="Vote by (optional)" type="date" value={edit @terms.vote_by}/>
  </div>
  <label>
    "What it pays for, who gets the money, and why"
    <textarea class="tall" value={edit @terms.details}></textarea>
  </label>
  <footer>
    <button class="primary">"Save and review"</button>
    <button type="button" on.click={on.cancel()}>"Cancel"</button>
  </footer>
}
