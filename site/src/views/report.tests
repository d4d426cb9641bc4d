import test_tabs { css, open_tab }
import ../browsing { open_meeting }

with test_tabs

const notes = """
  Chen moved to fix the roof, Diaz seconded.
  Ford moved to amend to use slate. Carried 3-2.
  Carried 4-1.
  Vans postponed to May.
  Kim moved to buy a flag. Failed 1-4.
  """

test "the summary has a row for each item, and says while it's a draft" {
  tab = open_meeting("Elm Council\n1. Roof\n2. Vans\n3. Dogs", notes)
  tab.click("Summary")
  expect tab.texts(css(".named span")) == ["Roof", "Vans", "Dogs", "Buy a flag (not on the agenda)"]
  expect tab.texts(css("td .stamp"))
    == ["Approved as amended", "Postponed", "Unresolved", "Motion failed"]
  expect tab.texts(css(".fact"))[..3]
    == ["Moved to fix the roof. Amendment: to use slate.", "Chen / Diaz", "4–1"]
  expect tab.texts(css(".carried strong")) == ["Vans", "Dogs"]
  expect tab.texts(css(".carried .stamp")) == ["Postponed", "Unresolved"]
  expect tab.texts(css(".carried small"))
    == ["Vans postponed to May.", "The notes never mention it."]
  expect tab.texts(css(".draft span")) == ["Draft. You still have 2 questions to resolve."]

  tab.click("Back to the review")
  tab.click("Add as new business")
  tab.click("Withdrawn: 3 Dogs")
  tab.click("See the summary")
  expect tab.count(css(".draft")) == 0
  expect tab.texts(css(".carried strong")) == ["Vans"]
}

test "the summary can be copied and downloaded" {
  tab = open_meeting("Elm Council\n1. Roof", "Roof tabled.")
  tab.click("Summary")
  tab.click("Copy")
  text = "Elm Council\nACTION SUMMARY\n\n1 Roof: Tabled\n    Roof tabled.\n\nCARRIED OVER\n- Roof: Tabled\n"
  expect tab.copied() == text
  tab.click("Download")
  expect tab.downloads().map(file => (file.name, file.text())) == [("action-summary.txt", text)]
  tab.click("Copy the next agenda")
  expect (tab.copied() else "").contains("3. Unfinished business\n   3.1. Roof\n")
}

test "with no agenda, the page asks for one" {
  tab = open_tab("/")
  tab.click("Paste")
  tab.type("Agenda", "")
  tab.type("Your notes", "")
  expect tab.is_disabled("Pair them up")
  tab.click("Summary")
  tab.click("Paste an agenda")
  expect tab.value("Agenda") == ""
}
