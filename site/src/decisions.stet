// The table of votes that have ended.
import fields
import locale
import extra/data_table
import ../../share/figures { Count }
import ../../share/tally
import ../../share/terms { Usd }
import ../../src/proposals { Status, Summary }
import ./counts { YesAndNo }
import ./verdict { StatusBadge, status_label }
import ./wording { dollars }

data Decision {
  number: Int,
  title: Text,
  proposer: Text,
  ended_at: Moment,
  amount: Usd,
  heads: Count,
  capped: Count,
  status: Status,
  is_by_cap: Bool,
}

Decision is fields.Fields

fn decision(summary: Summary) -> Decision? {
  claim (result is none) == (summary.ended is none)
  claim if result is some(row) {
    row.number == summary.number
      and row.status == summary.status
      and figures.is_head_count(row.heads, summary.blocs)
      and figures.is_capped_count(row.capped, tally.count(summary.blocs))
  }

  ended = try summary.ended
  both = figures.counts(summary.blocs)
  Decision {
    number: summary.number,
    title: summary.title,
    proposer: summary.proposer,
    ended_at: ended.at,
    amount: summary.amount,
    heads: both.heads,
    capped: both.capped,
    status: summary.status,
    is_by_cap: summary.status is :passed | :failed and both.cap_changes_result(),
  }
}

fn columns() -> List<data_table.Column> {
  results = Status.all.filter(status => status is not :open)
  options = results.map(status => data_table.FilterOption {
    value: status.name,
    label: status_label(status),
  })

  [
    data_table.column("title", "Proposal", cell_class: "wrap", also_shows: ["proposer"]),
    data_table.column("ended_at", "Ended"),
    data_table.column("amount", "Amount"),
    data_table.column("heads", "Head count", has_data: false),
    data_table.column("capped", "Capped count", has_data: false),
    data_table.column("status", "Result", options: options),
  ]
}

pub view Decisions(summaries: [Summary]) {
  live rows = summaries.filter_map(decision)
  live table = data_table.table(@rows, row => "{row.number}", columns(), default_sort: "-ended_at")

  <section>
    <h2>"Decided"</h2>
    if @rows.is_empty() {
      <p class="empty">"Each vote will be kept here once it has ended, with both of its counts."</p>
    } else {
      <data_table.DataTable table={@table} label="Decided">
        view cell(row, field) {
          match field {
            "title" => <a class="row-link" href="/proposals/{row.number}">{row.title}</a>
            "ended_at" => "{locale.moment_date(row.ended_at)}"
            "amount" => "{dollars(row.amount)}"
            "heads" => <YesAndNo yes={row.heads.yes} no={row.heads.no}/>
            "capped" => <strong><YesAndNo yes={row.capped.yes} no={row.capped.no}/></strong>
            "status" => {
              <StatusBadge status={row.status}/>
              if row.is_by_cap { <small class="muted">" due to the cap"</small> }
            }
            else => "{@table.cell_text(row, field)}"
          }
        }
      </data_table.DataTable>
    }
  </section>
}
