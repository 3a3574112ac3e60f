// The steps in README.md's "Holding a vote", all in one browser tab.
import test_tabs { BrowserTab, css, open_tab }
import server/scenarios { checkpoint }
import ./main { play }
import ./helpers/accounts { email_of, mailed_code, sign_in_by_form }
import ./helpers/screens { totals }

const members: List<(Text, Text, Text)> = [
  ("Ana", "Acme", "Yes"),
  ("Ben", "Acme", "Yes"),
  ("Cy", "Acme", "Yes"),
  ("Di", "Birch", "No"),
  ("Eve", "Cedar", "No"),
]

fn change_to(tab: BrowserTab, name: Str) {
  tab.click("Your account")
  tab.click("Sign out")
  tab.click("Sign in")
  sign_in_by_form(tab, name, "a-password")
}

test "README.md's example ends with the counts that it shows" with scenarios, test_tabs {
  set_time_limit(2m)
  play(() => {
    (tab, since) = (open_tab("/"), checkpoint())
    tab.click("Sign in")
    sign_in_by_form(tab, "admin", "a-password")
    tab.click("People")
    for (name, _, _) in members {
      tab.type("Their name", name)
      tab.type("Their email", email_of(name))
      tab.click("Invite")
    }

    for (name, employer, _) in members {
      tab.visit("/reset#{mailed_code(name, since)}")
      tab.type("Password", "a-password")
      tab.click("Set password")
      tab.click("Sign in with it")
      sign_in_by_form(tab, name, "a-password")
      tab.click("Council")
      tab.type("Who employs you?", employer)
      tab.press("escape")  // With the suggestions open, the next click would need Chromium.
      tab.click("Declare")
    }

    change_to(tab, "Ana")
    tab.click("Propose spending")
    tab.type("Title", "Sprint")
    tab.type("Amount in US dollars", "500")
    tab.click("Save and review")
    tab.click("Open the vote")

    for (name, _, ballot) in members {
      change_to(tab, name)
      tab.click("Sprint")
      tab.click(css(".choices label", text: ballot))
      tab.click("Cast your ballot")
    }

    change_to(tab, "admin")
    tab.click("Sprint")
    tab.click("Close the vote")
    tab.click("Close it for good")
    expect totals(tab) == ["3", "2", "2", "2"]
    expect tab.texts(css(".verdict"))
      == ["It tied, and so failed. The cap makes the difference: by head count it would pass."]
    expect tab.texts(css(".weight"))[..3] == List.filled(3, Text("2/3 vote"))
  })
}
