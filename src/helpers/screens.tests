// What people read on the screens.
import test_tabs { BrowserTab, css, open_tab }
import server/scenarios { TestClient }

// Returns what a visitor reads in those parts of a screen.
pub fn shown(address: Str, parts: Str) -> List<Text> {
  tab = open_tab(address, browser: "visitor")
  texts = tab.texts(css(parts))
  tab.close()
  texts
}

pub fn quorum_on(number: Int) -> Text { shown("/proposals/{number}", ".quorum p").join(" ") }

// Returns the reasons in the roll call, which has to have one for each who is marked as recused.
pub fn recusals_on(number: Int) -> List<Text> {
  reasons = shown("/proposals/{number}", ".recusal")
  expect shown("/proposals/{number}", ".choice").count(label => label == "Recused") == reasons.size
  reasons
}

pub fn seat_entries(address: Str) -> List<Text> { shown(address, ".seat-changes div") }

// Returns the head count's yes and no, and then the capped count's.
pub fn totals(tab: BrowserTab) -> List<Text> { tab.texts(css(".count b")) }

pub fn prompts(person: TestClient) -> List<Text> { person.open_tab("/").texts(css(".prompt")) }

// Returns what the closing form says of those who haven't voted, once its confirmation has agreed.
pub fn attendance(closer: TestClient, number: Int) -> Text {
  tab = closer.open_tab("/proposals/{number}")
  words = copy tab.texts(css("form hgroup p"))[0]
  said = (tab.texts(css("form .alert")) + [words]).join(" ")
  tab.click("Close the vote")
  expect tab.is_visible("{said} A closed vote can't be reopened.")
  tab.close()
  words
}
