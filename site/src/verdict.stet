// Says in words how a vote stands, or how it ended, and whether the cap made the difference.
import ../../share/figures { Counts, Lead }
import ../../share/tally { Bloc }
import ../../src/proposals { Status }

pub view StatusBadge(status: Status) {
  <span
    class="badge status-badge"
    class.primary={status is :open}
    class.success={status is :passed}
    class.danger={status is :failed}
    class.warning={status is :no_quorum}
  >
    {status_label(status)}
  </span>
}

pub table status_label(status: Status) -> Str {
  :open      => "Open"
  :passed    => "Passed"
  :failed    => "Failed"
  :no_quorum => "No quorum"
  :withdrawn => "Withdrawn"
}

pub view Verdict(status: Status, blocs: [Bloc], lacks_quorum: Bool) {
  live counts = figures.counts(blocs)
  live has_voters = blocs.any(bloc => bloc.voters() > 0)

  <p class="verdict">
    <strong>{headline(status, lacks_quorum, @has_voters, @counts.capped.lead)}</strong>
    if status is not :withdrawn and not lacks_quorum and @counts.cap_changes_result() {
      " {difference(@counts)}"
    }
  </p>
}

table headline(status: Status, lacks_quorum: Bool, has_voters: Bool, lead: Lead) -> Str {
  :open      | _     | false | _     => "Nobody has voted yes or no yet."
  :open      | true  | true  | _     => "It has no quorum, so it would spend nothing if it closed now."
  :open      | false | true  | :yes  => "It would pass if it closed now."
  :open      | false | true  | :no   => "It would fail if it closed now."
  :open      | false | true  | :tied => "It's tied, so it would fail if it closed now."
  :passed    | _     | _     | _     => "It passed."
  :failed    | _     | false | _     => "It failed, since nobody voted for it."
  :failed    | _     | true  | :tied => "It tied, and so failed."
  :failed    | _     | true  | _     => "It failed."
  :no_quorum | _     | _     | _     => "It closed without a quorum, so it spends nothing."
  :withdrawn | _     | _     | _     => "It was withdrawn, so these ballots decided nothing."
}

fn difference(counts: Counts) -> Text {
  by_heads = if counts.heads.lead is :yes { "pass" } else { "fail" }
  "The cap makes the difference: by head count it would {by_heads}."
}
