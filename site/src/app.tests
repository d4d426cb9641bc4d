import test_tabs { css, open_tab }
import ./sample

with test_tabs

test "the page opens on the sample, with an outcome beside each item" {
  tab = open_tab("/")
  expect tab.texts(css(".items h3"))
    == ["Consent calendar", "Old business", "New business", "Not on the agenda"]
  expect tab.texts(css(".items li:has(h3) .item-number")) == ["3a", "4a", "5a", ""]
  expect tab.texts(css(".item-number"))
    == ["1", "2", "3a", "3b", "3c", "3d", "4a", "4b", "5a", "5b", "5c", "5d", "6", "7", ""]
  expect tab.texts(css(".item .stamp")) == [
    "Noted",
    "Noted",
    "Approved",
    "Approved",
    "Postponed",
    "Unresolved",
    "Approved as amended",
    "Referred",
    "Unresolved",
    "Motion failed",
    "Unresolved",
    "Approved",
    "Noted",
    "Noted",
    "Approved",
  ]
}

test "pasted notes are paired with a pasted agenda, and kept after a reload" {
  tab = open_tab("/")
  tab.click("Paste")
  tab.type("Agenda", "1. Roof\n2. Vans\n3. Dogs")
  tab.type(
    "Your notes",
    "Vans: Chen moved approval.\nFord moved to amend. Carried 3-2.\n\nRoof tabled.",
  )
  expect tab.texts(css(".found")) == ["3 items found", "3 motions found"]
  tab.click("Pair them up")
  tab.reload()
  expect tab.texts(css(".item .stamp")) == ["Tabled", "Unresolved", "Unresolved"]
  expect tab.texts(css(".lines h3")) == ["2 Vans", "1 Roof"]
  expect tab.texts(css(".line-number")) == ["1", "2", "4"]
  expect tab.texts(css(".event")) == [
    "Taken up",
    "Main motion",
    "Amendment moved",
    "Amendment carried 3–2",
    "Main motion has no vote",
    "Motion to table",
    "Motion to table carried",
  ]
  expect tab.count(css(".bars .purpose-main")) == 2
    and tab.count(css(".bars .purpose-amendment")) == 1
}

test "a run of typing is undone in one step" {
  tab = open_tab("/")
  tab.click("Paste")
  expect tab.is_disabled("Undo")
  tab.type("Agenda", "1. Roof")
  tab.type("Agenda", "1. Roof\n2. Vans")
  tab.click("Undo")
  expect tab.value("Agenda") == sample.sample.agenda
  tab.click("Redo")
  expect tab.value("Agenda") == "1. Roof\n2. Vans"
}

test "the sample lists its members, and Paste says how" {
  set_time_limit(120s)
  tab = open_tab("/")
  expect tab.texts(css(".room")) == ["Quorum: Chen, Diaz, Ford, Lind, Okafor"]
  tab.click("Paste")
  expect tab.texts(css(".found"))[0] == "14 items found, and 5 members with a quorum of 3"
  expect tab.screen().contains("“Quorum: 4”")
  tab.click("Summary")
  expect tab.texts(css(".attendance")) == ["Present: Chen, Diaz, Ford, Lind (from 7:15), Okafor."]
  expect tab.texts(css(".voters"))[2] == "Ayes: Chen, Diaz, Lind, Okafor. Noes: Ford."
}
