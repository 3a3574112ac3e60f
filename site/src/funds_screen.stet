// What the nonprofit has received for the project, and what the council has voted to spend.
import icons { Icon }
import locale
import extra/data_table
import widgets/dialog
import ../../src/account
import ../../src/funds { Entry, Kind }
import ./layout { Field, Shell }
import ./wording { dollars }

view FundsScreen() at "/funds" in Shell {
  live me = await Server.account.me()
  live balance = await Server.funds.balance()
  live entries = await Server.funds.ledger()
  live is_admin = @me?.role == :admin

  <title>"Funds"</title>
  <header>
    <hgroup>
      <h1>"Funds"</h1>
      <p>"The nonprofit holds the project's money, and only a vote that passes can spend it."</p>
    </hgroup>
  </header>
  <dl class="stats">
    <div><dt>"Received"</dt><dd>{dollars(@balance.received)}</dd></div>
    <div><dt>"Approved"</dt><dd>{dollars(@balance.approved)}</dd></div>
    <div><dt>"Left"</dt><dd class.danger={@balance.left < 0}>{dollars(@balance.left)}</dd></div>
    <div><dt>"Asked for in open votes"</dt><dd>{dollars(@balance.requested)}</dd></div>
  </dl>
  <div class="with-aside">
    <Ledger entries={@entries} may_strike={@is_admin}/>
    if @is_admin { <aside><IncomeForm/></aside> }
  </div>
}

table kind_label(kind: Kind) -> Str {
  :income     => "Income"
  :struck_out => "Struck out"
  :spending   => "Approved spending"
}

fn columns(may_strike: Bool) -> List<data_table.Column> {
  var shown: List<data_table.Column> = [
    data_table.column("title", "Entry", cell_class: "wrap"),
    data_table.column("kind", "Kind"),
    data_table.column("at", "Date"),
    data_table.column("amount", "Amount"),
  ]
  if may_strike { shown.push(data_table.actions_column("Corrections")) }
  shown
}

view Ledger(entries: List<Entry>, may_strike: Bool) {
  live table =
    data_table.table(entries, entry => entry.id, columns(may_strike), default_sort: "-at")

  <div class="stack">
    <data_table.Table
      table={@table}
      label="Ledger"
      empty="No money has come in or been approved yet."
    >
      view cell(entry, field) { <Cell entry={entry} field={field}/> }
    </data_table.Table>
    <data_table.Footer table={@table}/>
  </div>
}

view Cell(entry: Entry, field: Str) {
  match field {
    "title" => {
      if entry.number is some(number) {
        <a href="/proposals/{number}">{entry.title}</a>
        if entry.payee is some(name) {
          <div><small class="muted payee">"Payee: {name}"</small></div>
        }
      } else {
        "{entry.title}"
      }
    }
    "kind" => <span
      class="badge"
      class.success={entry.kind is :income}
      class.primary={entry.kind is :spending}
    >
      {kind_label(entry.kind)}
    </span>
    "at" => "{locale.moment_date(entry.at)}"
    "amount" if entry.kind is :struck_out => <del class="muted">{dollars(entry.amount)}</del>
    "amount" => "{dollars(entry.amount)}"
    else => {
      if entry.kind is :income { <StrikeButton entry={entry}/> }
    }
  }
}

view StrikeButton(entry: Entry) {
  fn strike_out() {
    is_sure = await dialog.confirm(
      "Strike out {dollars(entry.amount)} from {entry.title}?",
      detail: "It stays in the ledger, and no longer counts.",
      accept: "Strike it out",
      is_destructive: true,
    )
    if is_sure { await Server.funds.strike_out(entry.id) }
  }

  <button
    class="ghost icon small"
    aria-label="Strike out {entry.title}"
    on.click={await strike_out()}
  >
    <Icon name={icons.eraser}/>
  </button>
}

view IncomeForm() {
  <form
    class="card"
    on.submit={
      await Server.funds.record(form)
      form.reset()
    }
  >
    <h2>"Record income"</h2>
    <Field label="Where it came from" name="source" required/>
    <Field label="Amount in US dollars" name="amount" inputmode="decimal" required/>
    <button class="primary">"Record it"</button>
  </form>
}
