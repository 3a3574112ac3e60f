// The public record of the seats that administrators take away and give.
import test_tabs { css, open_tab }
import server/scenarios { TestClient, kill, start, wait }
import ./council { seated }
import ./main { play }
import ./people { id_of, invited }
import ./proposals { all_voted, totals }
import ./voting { closed, opened }

with scenarios, test_tabs

// Returns Olga, who is an administrator, and then Ana, Ben, Cy, Di and Eve, who have no employer.
// Ana has opened proposal 1, with no date.
pub fn council_of_five() -> (TestClient, List<TestClient>) {
  olga = invited("Olga", :admin).0
  members = ["Ana", "Ben", "Cy", "Di", "Eve"].map(name => seated(name, none))
  _ = opened(members[0])
  (olga, members)
}

pub fn disable(admin: TestClient, name: Str) {
  admin.send(Server.people.set_disabled(id_of(admin, name), true))
}

pub fn enable(admin: TestClient, name: Str) {
  admin.send(Server.people.set_disabled(id_of(admin, name), false))
}

// Returns what a visitor reads in that part of each entry on a screen.
pub fn entries(address: Str, part: Str = "div") -> List<Text> {
  tab = open_tab(address, browser: "visitor")
  texts = tab.texts(css(".seat-changes {part}"))
  tab.close()
  texts
}

test "a visitor sees that a vote's opponents were shut out until it had closed" {
  play(() => {
    (olga, members) = council_of_five()
    all_voted(members, 1, [:yes, :yes])
    wait(10m)
    for name in ["Cy", "Di", "Eve"] { disable(olga, name) }
    closed(olga, 1)
    wait(10m)
    for name in ["Cy", "Di", "Eve"] { enable(olga, name) }
    if each(false, true) {
      kill()
      start([])
    }

    tab = open_tab("/proposals/1")
    expect tab.is_visible("Passed") and totals(tab) == ["2", "0", "2", "0"]
    lost = ["Eve", "Di", "Cy"].map(name => Text("Olga took away {name}'s seat"))
    expect entries("/proposals/1") == lost
    expect entries("/proposals/1", "time") == List.filled(3, Text("Mar 1, 2027, 9:10 AM"))
    expect entries("/council")
      == ["Eve", "Di", "Cy"].map(name => Text("Olga gave {name} a seat")) + lost
  })
}
