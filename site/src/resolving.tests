import test_tabs { css, open_tab }
import ./browsing { choose, open_meeting, questions, stamps }

with test_tabs

test "the sample's four questions can each be answered" {
  tab = open_tab("/")
  expect questions(tab) == [
    "Rent a second snowplow through March",
    "3d Farmers market permit",
    "5a Library roof replacement",
    "5c Water rate study",
  ]
  tab.click("Add as new business")
  tab.click("Postponed: 3d Farmers market permit")
  tab.click("Approved: 5a Library roof replacement")
  expect not tab.is_visible("Every item has its outcome.")
  tab.click("Not reached: 5c Water rate study")
  expect tab.is_visible("Every item has its outcome.")
  tab.reload()
  expect [5, 8, 10, 14].map(item => stamps(tab)[item])
    == ["Postponed", "Approved as amended", "Not reached", "Approved"]
}

test "an outcome can be recorded, changed and given back to the notes" {
  tab = open_meeting("1. Roof\n2. Vans", "Roof tabled.\nVans discussed.")
  tab.click("Change the outcome of 1 Roof")
  expect tab.texts(css(".finding")) == ["The notes give: Tabled."]
  expect tab.texts(css(".cited span")) == ["Roof tabled."]
  tab.click(css("label", text: "Denied"))
  tab.click("Cancel")
  expect stamps(tab) == ["Tabled", "Unresolved"]

  tab.click("Change the outcome of 1 Roof")
  expect tab.is_checked(css("input[value=tabled]"))
  tab.click(css("label", text: "Denied"))
  tab.type("Note for the summary", "See tape")
  tab.click("Record outcome")
  expect stamps(tab) == ["Denied", "Unresolved"]

  tab.click("Choose an outcome for 2 Vans")
  expect tab.is_disabled("Record outcome") and tab.value("Note for the summary") == ""
  tab.press("escape")

  tab.click("Change the outcome of 1 Roof")
  expect tab.value("Note for the summary") == "See tape"
  tab.click("Go by the notes")
  expect stamps(tab) == ["Tabled", "Unresolved"]
  tab.click("Undo")
  expect stamps(tab) == ["Denied", "Unresolved"]
}

test "an unlisted motion can be paired with an item, or left out" {
  tab = open_meeting("1. Roof\n2. Vans", "Item 1.\nKim moved to accept the Apex bid. Carried.")
  expect stamps(tab) == ["Unresolved", "Unresolved", "Approved"]
  tab.click("It's 1")
  expect stamps(tab) == ["Approved", "Unresolved"]
  tab.click("Undo")
  choose(tab, "Pair with (line 2)", "2 Vans")
  expect stamps(tab) == ["Unresolved", "Approved"]
  tab.click("Undo")
  tab.click("Leave it out")
  expect questions(tab) == ["1 Roof", "2 Vans"]
}

test "a bundle approves nothing until the clerk says what was pulled" {
  tab = open_meeting("1. Consent\na. Bills\nb. Trees", "Diaz pulled one.\nConsent approved.")
  expect stamps(tab) == ["Unresolved", "Unresolved"]
  choose(tab, "It was (line 1)", "1b Trees")
  expect stamps(tab) == ["Approved", "Unresolved"]
  tab.click("Undo")
  tab.click("None was")
  expect stamps(tab) == ["Approved", "Approved"]
}

test "a line can be corrected from its question" {
  tab = open_meeting("1. Roof", "Chen moved the roof.\nAmendment carried 3-2.")
  expect questions(tab) == ["No amendment was pending", "1 Roof"]
  tab.click("Edit the line")
  tab.type("Wording", "Ford moved to amend. Carried 3-2.\nMain motion carried.")
  tab.click("Save the line")
  expect stamps(tab) == ["Approved as amended"] and questions(tab) == []
}

test "a stray vote can be paired, and a loose amendment left alone" {
  tab = open_meeting(
    "1. Roof\n2. Vans",
    "Failed 1-4.\nChen moved the vans. Ford moved to amend. Main motion carried.",
  )
  expect questions(tab) == ["What was this vote on?", "Amendment has no clear vote", "1 Roof"]
  choose(tab, "A motion to approve (line 1)", "1 Roof")
  tab.click("Leave it as it is")
  expect stamps(tab) == ["Motion failed", "Approved"] and questions(tab) == []
}

test "a line that another tab has changed isn't overwritten" {
  tab = open_meeting("1. Roof", "Carried.")
  tab.click("Edit the line")
  other = open_meeting("1. Roof", "Roof tabled.")
  test_tabs.wait(1s)
  tab.type("Wording", "Roof approved.")
  tab.click("Save the line")
  expect tab.is_visible("That line has been changed in another tab.")
  expect stamps(other) == ["Tabled"]
}
