// Says in words how a vote stands, or how it ended, and whether the cap made the difference.
import ../../share/figures { Counts, Lead }
import ../../share/tally { Bloc }
import ../../src/proposals { Status }

pub view StatusBadge(status: Status) {
  <span
    class="badge status-badge"
    class.primary={status is :open}
    class.success={status is :passed}
    class.danger={status is :failed}
  >
    {status_label(status)}
  </span>
}

pub table status_label(status: Status) -> Str {
  :open      => "Open"
  :passed    => "Passed"
  :failed    => "Failed"
  :withdrawn => "Withdrawn"
}

pub view Verdict(status: Status, blocs: [Bloc]) {
  live counts = figures.counts(blocs)
  live has_voters = blocs.any(bloc => bloc.voters() > 0)

  <p class="verdict">
    <strong>{headline(status, @has_voters, @counts.capped.lead)}</strong>
    if status is not :withdrawn and @counts.cap_changes_result() { " {difference(@counts)}" }
  </p>
}

table headline(status: Status, has_voters: Bool, lead: Lead) -> Str {
  :open      | false | _     => "Nobody has voted yes or no yet."
  :open      | true  | :yes  => "It would pass if it closed now."
  :open      | true  | :no   => "It would fail if it closed now."
  :open      | true  | :tied => "It's tied, so it would fail if it closed now."
  :passed    | _     | _     => "It passed."
  :failed    | false | _     => "It failed, since nobody voted for it."
  :failed    | true  | :tied => "It tied, and so failed."
  :failed    | true  | _     => "It failed."
  :withdrawn | _     | _     => "It was withdrawn, so these ballots decided nothing."
}

fn difference(counts: Counts) -> Text {
  by_heads = if counts.heads.lead is :yes { "pass" } else { "fail" }
  "The cap makes the difference: by head count it would {by_heads}."
}
