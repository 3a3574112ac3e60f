// Where a member casts their ballot, or changes it.
import editing { Draft }
import widgets/toasts
import ../../share/ballot { Ballot, Choice }
import ../../src/voting

pub view BallotForm(number: Int, cast: Ballot?) {
  var draft = Draft.of(cast)

  <form
    class="card"
    edits={edit @draft}
    key={number}
    on.submit={
      await Server.voting.vote(number, form)
      toasts.show("Your ballot is on the record.", kind: :success)
    }
  >
    <hgroup>
      <h2>"Your ballot"</h2>
      <p>
        if cast is some(mine) {
          "You chose {mine.choice.label}. You can change that until the vote ends."
        } else {
          "You haven't voted yet. Ballots are public."
        }
      </p>
    </hgroup>
    <fieldset class="choices" aria-label="Your choice">
      for choice in Choice.all key choice {
        <label class="choice-{choice.name}">
          <input type="radio" value={choice} checked={edit @draft.choice}/>{choice.label}
        </label>
      }
    </fieldset>
    <label>"Your reason (optional)" <textarea value={edit @draft.reason}></textarea></label>
    <button class="primary">
      if cast is none { "Cast your ballot" } else { "Change your ballot" }
    </button>
  </form>
}
