// The two ways that a vote ends: the administrator closes it, or its proposer withdraws it.
import calls
import locale
import widgets/dialog
import ../../share/ballot { Remark }
import ../../share/quorum
import ../../share/tally
import ../../src/proposals { Detail, RollCallRow }
import ../../src/voting { Basis }

const no_quorum_warning = "There's no quorum, so closing it now spends nothing, whatever the count."

// If a ballot changes the count or makes a quorum while the administrator is deciding, they're
// told, and asked again.
pub view CloseForm(detail: Detail) {
  live lacks_quorum = quorum.is_lacking(detail.summary.quorum)
  live decision =
    calls.deciding_on(Basis { blocs: detail.summary.blocs, lacks_quorum: @lacks_quorum })
  live attendance = describe_attendance(detail.delegations.flat_map(group => group.rows))

  fn close(note: Remark) {
    by_count = if tally.count(detail.summary.blocs).passes() { "passed" } else { "failed" }
    (outcome, warning) = if @lacks_quorum {
      ("“No quorum”", "{no_quorum_warning} ")
    } else {
      (by_count, "")
    }

    is_sure = await dialog.confirm(
      "Close this vote as {outcome}?",
      detail: "{warning}{@attendance} A closed vote can't be reopened.",
      accept: "Close it for good",
    )
    if is_sure {
      await Server.voting.close(detail.summary.number, @decision.seen, note)
    }
  }

  <form class="card" on.submit={await close(form)}>
    <hgroup><h2>"Closing"</h2><p>{@attendance}</p></hgroup>
    if @lacks_quorum { <p class="alert warning">{no_quorum_warning}</p> }
    <label>"Note for the record (optional)" <textarea name="note"></textarea></label>
    <button class="primary">"Close the vote"</button>
  </form>
}

fn describe_attendance(rows: [RollCallRow]) -> Text {
  absent = rows.filter(row => row.ballot is none and row.recusal is none)
  if absent.is_empty() {
    has_recusals = rows.any(row => row.recusal is not none)
    return if has_recusals {
      "Everyone who isn't recused has voted."
    } else {
      "Everyone has voted."
    }
  }

  awaited = absent.filter(row => not row.is_shut_out).map(row => row.name)
  shut_out = absent.filter(row => row.is_shut_out).map(row => row.name)
  var sentences = List<Text>()
  if not awaited.is_empty() { sentences.push("Yet to vote: {locale.list(awaited)}.") }
  if not shut_out.is_empty() {
    sentences.push("Lost their seat without voting: {locale.list(shut_out)}.")
  }

  sentences.join(" ")
}

pub view WithdrawButton(number: Int) {
  var is_asking = false

  <button on.click={@is_asking = true}>"Withdraw your proposal"</button>
  if @is_asking {
    <dialog.Dialog aria-label="Withdrawing" on.close={@is_asking = false}>
      <form on.submit={await Server.voting.withdraw(number, form)}>
        <h2>"Withdraw this proposal?"</h2>
        <p>"Voting ends for good, with no result. The proposal and its ballots stay public."</p>
        <label>"Why (optional)" <textarea name="note"></textarea></label>
        <footer>
          <button class="danger">"Withdraw"</button>
          <button type="button" on.click={@is_asking = false}>"Keep it open"</button>
        </footer>
      </form>
    </dialog.Dialog>
  }
}
