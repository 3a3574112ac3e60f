// Who sits on the steering council.
import ../../src/council
import ./layout { Shell }

view CouncilScreen() at "/council" in Shell {
  live members = await Server.council.members()

  <title>"The steering council"</title>
  <h1>"The steering council"</h1>
  <ul class="list">
    for i, member in @members key i { <li class="member">{member.name}</li> }
  </ul>
}
