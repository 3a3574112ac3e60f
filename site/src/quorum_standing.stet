// A vote's turnout, and what a quorum needs.
import ../../share/quorum { Quorum, fewest_groups }
import ../../share/tally { cap }

// `needed` is none for a vote that opened before quorums were required.
pub view QuorumStanding(needed: Quorum?, is_open: Bool) {
  <section class="quorum">
    <h2>"The quorum"</h2>
    if needed is some(counted) {
      <p>
        <strong>
          "Turnout: {counted.turnout} of {counted.votes_in_play.with_noun("vote", "votes")} in play."
        </strong>
        " {requirement(counted)} {shortfall(counted, is_open)}"
      </p>
      <small class="muted">
        "Both figures count at most {cap} people from one employer, and an abstention is a ballot. "
        <a href="/rules">"See the rules."</a>
      </small>
    } else {
      <p>"This vote opened before quorums were required, and needs none."</p>
    }
  </section>
}

pub fn requirement(counted: Quorum) -> Text {
  if counted.votes_in_play == 0 {
    return "A quorum needs ballots from at least {fewest_groups} groups."
  }

  "A quorum needs {counted.turnout_needed()} of {counted.votes_in_play}, from at least {fewest_groups} groups."
}

pub const impossible = "No quorum is possible, since fewer than two groups may vote."

fn shortfall(counted: Quorum, is_open: Bool) -> Text {
  if counted.is_reached() {
    return if is_open { "It has one." } else { "It had one." }
  }

  if not counted.is_possible() { return impossible }

  var missing = List<Text>()
  more = counted.turnout_needed() - counted.turnout
  if more > 0 { missing.push("{more} more in turnout") }
  if counted.groups_heard == 0 { missing.push("ballots from two groups") }
  if counted.groups_heard == 1 { missing.push("a ballot from a second group") }
  "It {if is_open { "still lacks" } else { "lacked" }} {missing.join(" and ")}."
}
