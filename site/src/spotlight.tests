import test_tabs { css, open_tab, wait }
import ./testing/browsing { choose, open_meeting, stamps }

with test_tabs

const agenda = "1. Roof\n2. Vans"
const notes = "Chen moved the vans.\nFord moved to amend.\nFailed 2-3.\nCarried.\nRoof tabled."

test "the sample opens at its most tangled moment, and each vote takes the top motion off" {
  tab = open_tab("/")
  expect tab.texts(css(".motion strong"))
    == ["Amendment to the amendment", "Amendment", "Main motion"]
  expect tab.texts(css(".motion small")) == ["Lind / Chen", "Ford / Diaz", "Chen / Okafor"]
  expect tab.texts(css(".progress")) == ["12 of 15 have an outcome"]
  tab.click("Later")
  expect tab.texts(css(".happening")) == ["Line 15: Amendment to the amendment carried 3–2"]
  tab.click("Later")
  expect tab.texts(css(".motion strong")) == ["Main motion"]
  tab.click("Later")
  expect tab.is_visible("No motion is pending.")
}

test "the chart has a ribbon from each item to its time, and a bar for each motion" {
  tab = open_meeting("1. Roof\n2. Vans", "Vans approved.\nRoof tabled.")
  expect tab.attribute(css(".ribbon.tone-approved path"), "d")
    == "M67.5 0 C67.5 50 0 42 0 92 H50 C50 42 82.5 50 82.5 0 Z"
  expect tab.attribute(css(".ribbon.tone-later rect"), "x") == "50"
  style = tab.attribute(css(".tenure.purpose-delay"), "style") else ""
  expect style.contains("left: 62.5%") and style.contains("width: 25%")
}

test "the slider, the items and the lines all move the same moment" {
  tab = open_meeting(agenda, notes)
  tab.type("Moment of the meeting", "0")
  expect tab.texts(css(".line.lit .text")) == ["Chen moved the vans."]
    and tab.is_disabled("Earlier")
  tab.click("1 Roof: Tabled")
  expect tab.texts(css(".happening")) == ["Line 5: Motion to table carried"]
    and tab.is_disabled("Later")
  expect tab.texts(css(".item.lit .item-title")) == ["Roof"]
  tab.click("Failed 2-3.")
  expect tab.texts(css(".motion strong")) == ["Main motion"]
}

test "a replay runs to the end, and stops when it's interrupted" {
  tab = open_meeting(agenda, notes)
  tab.click("Replay the meeting")
  wait(2500ms)
  expect tab.texts(css(".happening")) == ["Line 3: Amendment failed 2–3"]
  tab.click("Earlier")
  wait(5s)
  expect tab.texts(css(".happening")) == ["Line 2: Amendment moved"]
  tab.click("Replay the meeting")
  wait(10s)
  expect tab.is_disabled("Later") and tab.is_visible("Replay the meeting")
}

test "a wrong pairing can be changed from the vote's line, and changed back" {
  tab = open_meeting(agenda, "Chen moved the vans.\nCarried.")
  tab.click("Carried.")
  choose(tab, "Pair with (line 1)", "1 Roof")
  expect stamps(tab) == ["Approved", "Unresolved"]
  tab.click("Take that back")
  expect stamps(tab) == ["Unresolved", "Approved"]
}

test "deleting the last line leaves a moment to look at" {
  tab = open_meeting(agenda, notes)
  tab.click("Roof tabled.")
  tab.click("Edit line 5")
  tab.type("Wording", "")
  tab.click("Save the line")
  expect tab.texts(css(".happening")) == ["Line 4: Main motion carried"]
}

test "a long bundle is headed by its ranges" {
  bundle = "1. Consent\na. Bills\nb. Trees\nc. Parks\nd. Pools\ne. Flags"
  tab = open_meeting(bundle, "Chen moved to approve consent except 1d. Carried.")
  expect tab.texts(css(".lines h3")) == ["Consent: 1a to 1c, 1e"]
}

test "the notes scroll to the moment, and a long line wraps" {
  tab = open_tab("/")
  tab.resize(1050, 700)
  tab.click("7 Adjournment: Noted")
  expect tab.bounding_box(css(".line.lit")).y < 700.0
  expect not tab.overflows_horizontally(css(".lines"))
}

test "an amendment's bars lie within its main motion's, and one level up" {
  tab = open_meeting(agenda, notes)
  expect tab.texts(css(".line:has(.bars .purpose-main.begins) .line-number")) == ["1"]
  expect tab.texts(css(".line:has(.bars .purpose-amendment) .line-number")) == ["2", "3"]
  expect tab.texts(css(".line:has(.bars .purpose-main.ends) .line-number")) == ["4"]
  style = tab.attribute(css(".tenure.purpose-amendment.ended-failed"), "style") else ""
  expect style.contains("--depth: 1")
}
