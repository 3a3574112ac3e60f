// The links between employers' names, their record, and where an administrator makes one.
import locale
import widgets/dialog
import widgets/toasts
import ../../src/chains { Link }
import ../../src/links { Entry, Standing }
import ./dated_list { DatedList, Line }
import ./employer_field { EmployerField }

pub view LinkForm(known: [Text]) {
  var first = ""
  var second = ""

  // allow(unchecked-edit): the fields start blank, and a link replaces nothing.
  <form
    class="card"
    on.submit={
      await Server.links.make(form)
      @first = ""
      @second = ""
      toasts.show("Linked. It applies to proposals that open from now on.", kind: :success)
    }
  >
    <h2>"Link two names"</h2>
    <EmployerField
      label="One name"
      name="first"
      typed={@first}
      known={known}
      on.enter={@first = value}
    />
    <EmployerField
      label="Another name for it"
      name="second"
      typed={@second}
      known={known}
      on.enter={@second = value}
    />
    <button class="primary">"Link them as one employer"</button>
    <small class="muted">
      "Links are public. Making or removing one never alters a vote that's underway or finished."
    </small>
  </form>
}

pub view StandingLinks(links: [Standing], may_remove: Bool) {
  <section>
    <hgroup>
      <h2>"Linked names"</h2>
      <p>"Each pair counts as one employer for the cap, the quorum and recusal."</p>
    </hgroup>
    if links.is_empty() { <p class="muted">"No names are linked."</p> }
    <ul class="list links">
      for standing in links {
        <li>
          <div>{both_names(standing.link)}</div>
          if may_remove { <RemoveButton standing={standing}/> }
        </li>
      }
    </ul>
  </section>
}

view RemoveButton(standing: Standing) {
  fn remove() {
    is_sure = await dialog.confirm(
      "Remove the link between {both_names(standing.link)}?",
      detail: "Votes that have already opened keep it, and its removal goes on the public record.",
      accept: "Remove the link",
      is_destructive: true,
    )
    if is_sure { await Server.links.remove(standing.id) }
  }

  <button
    class="ghost small"
    aria-label="Remove the link between {both_names(standing.link)}"
    on.click={await remove()}
  >
    "Remove"
  </button>
}

pub view LinkChanges(entries: [Entry]) {
  live lines =
    entries.map(entry => Line { words: describe(entry), date: locale.date_time(entry.at) })

  <DatedList title="Links made and removed" class="link-changes" lines={@lines}/>
}

fn describe(entry: Entry) -> Text {
  verb = if entry.is_made { "linked" } else { "removed the link between" }
  "{entry.by} {verb} {both_names(entry.link)}"
}

fn both_names(link: Link) -> Text { "“{link.first}” and “{link.second}”" }
