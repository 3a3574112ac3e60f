// The screens where a member writes a draft, or edits one.
import editing { Draft }
import router
import ../../share/terms { Payee, Terms }
import ../../src/council
import ../../src/drafts
import ../../src/payees
import ./employer_field { EmployerField, names_in_use }
import ./layout { Field, Shell }

view NewDraft() at "/propose" in Shell {
  // This turns away anyone who can't propose, before they've typed anything.
  live earlier = await Server.drafts.count_before_adding()
  var draft = Draft<Terms>.blank()

  <title>"Propose spending"</title>
  <header>
    <hgroup>
      <h1>"Propose spending"</h1>
      <p>"Only you can see a draft, until you open it for a vote."</p>
    </hgroup>
    if @earlier > 0 {
      <a href="/drafts">"You have {@earlier.with_noun("other draft", "other drafts")}"</a>
    }
  </header>
  <form
    class="card long-form"
    edits={edit @draft}
    key={1}
    on.submit={
      id = await Server.drafts.add(form)
      router.push("/drafts/{id}")
    }
  >
    <TermsFields terms={edit @draft} on.cancel={router.push("/drafts")}/>
  </form>
}

view EditDraft(id: Text) at "/drafts/{id}/edit" in Shell {
  live saved = await Server.drafts.one(id)
  var draft = Draft.of(@saved.terms)

  <title>"Edit your draft"</title>
  <h1>"Edit your draft"</h1>
  <form
    class="card long-form"
    edits={edit @draft}
    key={id}
    on.submit={
      await Server.drafts.change(id, form)
      router.push("/drafts/{id}")
    }
  >
    <TermsFields terms={edit @draft} on.cancel={router.push("/drafts/{id}")}/>
  </form>
}

view TermsFields(edit terms: Draft<Terms>, on.cancel) {
  <Field label="Title" value={edit @terms.title} required/>
  <div class="field-pair">
    <Field label="Amount in US dollars" inputmode="decimal" value={edit @terms.amount} required/>
    <Field label="Vote by (optional)" type="date" value={edit @terms.vote_by}/>
  </div>
  <PayeeFields payee={edit @terms.payee}/>
  <label>
    "What it pays for, and why"
    <textarea class="tall" value={edit @terms.details}></textarea>
  </label>
  <footer>
    <button class="primary">"Save and review"</button>
    <button type="button" on.click={on.cancel()}>"Cancel"</button>
  </footer>
}

view PayeeFields(edit payee: Draft<Payee>) {
  <div class="field-pair">
    <div>
      <label>
        "Payee"
        <select value={edit @payee}>
          <option value="unnamed">"None named"</option>
          <option value="organization">"An organization"</option>
          <option value="member">"A council member"</option>
        </select>
      </label>
    </div>
    if @payee.organization.is_on() { <OrganizationField name={edit @payee.organization}/> }
    if @payee.member.is_on() { <MemberField id={edit @payee.member}/> }
  </div>
}

view OrganizationField(edit name: Draft<terms.OrganizationName>) {
  live members = Server.council.members()
  live known = @members.map(names_in_use) else []

  <EmployerField
    label="Which organization?"
    form-part={edit @name}
    typed={@name.text()}
    known={@known}
    on.enter={editing.enter(edit @name, value)}
  />
}

view MemberField(edit id: Draft<Text>) {
  live members = Server.payees.members()

  candidates = @members else return

  <div>
    <label>
      "Which member?"
      <select value={edit @id} required>
        <option value="">"Choose one"</option>
        if not @id.text().is_empty() and not candidates.any(member => member.id == @id.text()) {
          <option value={@id.text()}>"Someone who has left the council"</option>
        }
        for member in candidates {
          <option value={member.id}>"{member.name} ({member.employer else "no employer"})"</option>
        }
      </select>
    </label>
  </div>
}
