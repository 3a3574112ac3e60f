// The public record of the seats that administrators take away and give.
import test_tabs { open_tab }
import server/scenarios { kill, start, wait }
import ./council
import ./main { play }
import ./people
import ./helpers/accounts { disable, email_of, enable, id_of, invited }
import ./helpers/actions { all_voted, closed, opened, voted }
import ./helpers/councils { council_of_five }
import ./helpers/screens { attendance, prompts, seat_entries, totals }

with scenarios, test_tabs

test "a visitor sees that a vote's opponents were shut out until it had closed" {
  play(() => {
    (olga, members) = council_of_five()
    all_voted(members, 1, [:yes, :yes])
    wait(10m)
    for name in ["Cy", "Di", "Eve"] { disable(olga, name) }
    closed(olga, 1)
    wait(10m)
    for name in ["Cy", "Di", "Eve"] { enable(olga, name) }
    if each(false, true) {
      kill()
      start([])
    }

    tab = open_tab("/proposals/1")
    expect tab.is_visible("No quorum") and totals(tab) == ["2", "0", "2", "0"]
    lost = ["Eve", "Di", "Cy"].map(name => Text("Olga took away {name}'s seat"))
    expect seat_entries("/proposals/1") == lost
    expect screens.shown("/proposals/1", ".seat-changes time")
      == List.filled(3, Text("Mar 1, 2027, 9:10 AM"))
    expect seat_entries("/council")
      == ["Eve", "Di", "Cy"].map(name => Text("Olga gave {name} a seat")) + lost
  })
}

test "a proposal shows the changes to someone who had voted, and none after it has ended" {
  play(() => {
    (olga, members) = council_of_five()
    voted(members[1], 1, :no)
    disable(olga, "Ben")
    enable(olga, "Ben")
    (lost, given) = (Text("Olga took away Ben's seat"), Text("Olga gave Ben a seat"))
    expect seat_entries("/proposals/1") == [given, lost]
    expect totals(open_tab("/proposals/1")) == ["0", "1", "0", "1"]

    closed(olga, 1)
    disable(olga, "Ben")
    expect seat_entries("/proposals/1") == [given, lost]
      and seat_entries("/council") == [lost, given, lost]
  })
}

test "an invitation, or a change that leaves a seat as it was, adds nothing" {
  play(() => {
    (olga, members) = council_of_five()
    disable(olga, "Eve")
    _ = opened(members[0])
    olga.send(Server.people.set_role(id_of(olga, "Eve"), :admin))
    olga.send(Server.people.invite("Fay", email_of("Fay"), :member))
    lost: List<Text> = ["Olga took away Eve's seat"]
    expect seat_entries("/council") == lost
    expect seat_entries("/proposals/1") == lost and seat_entries("/proposals/2").is_empty()

    enable(olga, "Eve")
    enable(olga, "Ben")
    olga.send(Server.people.invite("Fay", email_of("Fay"), :admin))
    olga.send(Server.people.invite("Fay", email_of("Fay"), :member))
    olga.send(Server.people.withdraw(id_of(olga, "Fay")))
    expect seat_entries("/council") == lost
  })
}

test "a change of role is shown by just the open votes that have that member on their roll" {
  play(() => {
    (olga, members) = council_of_five()
    olga.send(Server.people.set_role(id_of(olga, "Ben"), :admin))
    _ = opened(members[0])
    olga.send(Server.people.set_role(id_of(olga, "Ben"), :member))
    _ = opened(members[0])
    expect seat_entries("/proposals/1") == ["Olga gave Ben a seat", "Olga took away Ben's seat"]
    expect seat_entries("/proposals/2").is_empty() and seat_entries("/proposals/3").is_empty()
  })
}

test "an entry keeps its name after that person's invitation is sent again or withdrawn" {
  play(() => {
    olga = invited("Olga", :admin).0
    olga.send(Server.people.invite("Fay", email_of("Fay"), :member))
    olga.send(Server.people.set_role(id_of(olga, "Fay"), :admin))
    olga.send(Server.people.invite("Someone else", email_of("Fay"), :admin))
    expect seat_entries("/council") == ["Olga took away Fay's seat"]
    olga.send(Server.people.withdraw(id_of(olga, "Fay")))
    expect seat_entries("/council") == ["Olga took away Fay's seat"]
  })
}

test "an invitation can't be used to unseat someone who has joined" {
  play(() => {
    (olga, (_, ben_id)) = (invited("Olga", :admin).0, invited("Ben"))
    expect olga.send(Server.people.invite("Ben", email_of("Ben"), :admin)) fails e
      and e.code == "taken"
    expect olga.send(Server.people.withdraw(ben_id)) fails e and e.code == "in_use"
    expect olga.send(Server.council.members()).undeclared == ["Ben"]
  })
}

// ## Waiting for voters

test "a vote doesn't wait for someone who has lost their seat" {
  play(() => {
    (olga, members) = council_of_five()
    all_voted(members, 1, [:yes, :yes, :no, :abstain])
    expect prompts(olga).is_empty()

    disable(olga, "Eve")
    expect prompts(olga) == ["Ready to close"]
    expect attendance(olga, 1) == "Lost their seat without voting: Eve."

    enable(olga, "Eve")
    expect prompts(olga).is_empty() and attendance(olga, 1) == "Yet to vote: Eve."
  })
}

test "the closing form tells those who can't vote from those who are yet to" {
  play(() => {
    (olga, members) = council_of_five()
    all_voted(members, 1, [:yes, :no])
    for name in ["Ben", "Cy"] { disable(olga, name) }
    olga.send(Server.people.set_role(id_of(olga, "Eve"), :admin))
    expect prompts(olga).is_empty()
    expect attendance(olga, 1) == "Yet to vote: Di. Lost their seat without voting: Cy and Eve."
  })
}
