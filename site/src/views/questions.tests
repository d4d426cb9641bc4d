import test_tabs { BrowserTab, css }
import ../testing/agendas { short, top }
import ../testing/browsing { open_meeting, questions, stamps }
import ../testing/sentences { thin_meeting }

with test_tabs

fn reasons(tab: BrowserTab) -> List<Text> { tab.texts(css(".question > p")) }

test "she's told why a vote can't stand, and the outcome that she records is kept" {
  set_time_limit(120s)
  tab = open_meeting(short.with_top(), "{thin_meeting}\nConsent approved.")
  reason = "Its vote had no quorum: 2 members counted toward a quorum of 3. Line 3"
  expect reasons(tab) == [reason]
  tab.click("Approved: 3 Library roof")
  expect questions(tab) == []
  tab.click("Undo")
  expect reasons(tab) == [reason] and stamps(tab)[4] == "Unresolved"
  tab.click("Redo")
  tab.reload()
  expect questions(tab) == [] and stamps(tab)[4] == "Approved"
  tab.click("Summary")
  expect tab.texts(css(".action-table tbody tr"))[4..] == [
    "3 Library roof Approved Recorded by the clerk.",
    "4 Dog park fence Approved Moved approval. Ayes: Chen, Diaz, Lind. Absent: Ford, Moss. Chen / Diaz 3–0",
  ]
}

test "she can correct the line that has the wrong name" {
  set_time_limit(120s)
  tab = open_meeting("{top}\n1. Roof", "Roof approved 4-1.\nNoes: Frod.")
  tab.click("Edit the line: 1 Roof")
  expect tab.value("Wording") == "Noes: Frod."
  tab.type("Wording", "Noes: Ford.")
  tab.click("Save the line")
  tab.click("See the summary")
  expect tab.texts(css(".voters")) == ["Ayes: Chen, Diaz, Lind, Moss. Noes: Ford."]
}

test "she's asked about a name that fits two, and about a recusal that fits no item" {
  set_time_limit(120s)
  notes = "Ford recused from 2d.\nChen moved the roof, Bo Chen seconded. Carried.\nChen left."
  tab = open_meeting("Members: Ana Chen, Bo Chen, Pat Ford\n1. Roof", notes)
  chens = "Is “Chen” Ana Chen or Bo Chen?"
  expect questions(tab) == [chens, chens, "Which item is the recusal or vote on?"]
  expect tab.texts(css(".question .link")) == ["Line 3", "Line 2", "Line 1"]
  tab.click(css(".question:last-child button", text: "Leave it as it is"))
  tab.click(css(".question:first-child button", text: "Edit the line"))
  tab.type("Wording", "Bo Chen left.")
  tab.click("Save the line")
  expect questions(tab) == [chens] and stamps(tab) == ["Approved"]
}

test "she's told who seconded while absent, and can correct that line" {
  set_time_limit(120s)
  tab = open_meeting(
    "{top}\n1. Roof",
    "Ford left.\nChen moved the roof.\nFord seconded.\nCarried 5-0.",
  )
  expect reasons(tab) == ["The notes say that Ford seconded it and was absent. Line 4"]
  tab.click("Edit the line: 1 Roof")
  expect tab.value("Wording") == "Ford seconded."
  tab.type("Wording", "Ford returned. Ford seconded.")
  tab.click("Save the line")
  tab.click("See the summary")
  expect tab.texts(css(".voters")) == ["Ayes: Chen, Diaz, Ford, Lind, Moss."]
}
