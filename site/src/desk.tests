import test_tabs { css, open_tab, wait }
import ./testing/browsing { open_meeting, questions, stamps }

with test_tabs

test "a new meeting leaves the sample alone, and Undo doesn't cross between them" {
  tab = open_tab("/")
  tab.click("Add as new business")
  tab.click("Paste your own meeting")
  expect tab.value("Agenda") == "" and tab.is_disabled("Undo")
  tab.type("Agenda", "Elm Council\n1. Roof")
  tab.type("Your notes", "Roof approved.")
  tab.reload()
  expect stamps(tab) == ["Approved"]
  tab.click("Meetings")
  tab.click(css(".shelved", showing: "Alder Creek"))
  expect questions(tab).size == 3
}

test "the next meeting starts with what was carried over, once however often it's started" {
  tab = open_meeting("Elm Council\nMay 4\n1. Roof\n2. Vans", "Roof tabled. Vans approved.")
  for _ in 0..2 {
    tab.click("Summary")
    tab.click("Start the next meeting")
    expect tab.value("Your notes") == ""
    tab.click("Review")
    expect tab.texts(css(".item-title"))
      == ["Call to order", "Approval of the minutes", "Roof", "New business", "Adjournment"]
    tab.click("Meetings")
    expect tab.texts(css(".shelved small")) == ["Draft agenda", "May 4"]
    tab.click(css(".shelved", showing: "May 4"))
  }
}

test "a meeting is deleted only once that's confirmed" {
  tab = open_tab("/")
  tab.click("Paste your own meeting")
  tab.type("Agenda", "1. Roof")
  tab.click("Meetings")
  tab.click("Delete this meeting…")
  tab.click("Cancel")
  expect tab.value("Agenda") == "1. Roof"
  tab.click("Meetings")
  tab.click("Delete this meeting…")
  tab.click("Delete")
  tab.reload()
  expect stamps(tab).size == 15 and tab.is_visible("Paste your own meeting")
}

test "two tabs share their answers, and neither can undo the other's" {
  (first, second) = (open_tab("/"), open_tab("/"))
  first.click("Add as new business")
  wait(1s)
  second.click("Not reached: 5c Water rate study")
  wait(1s)
  expect questions(first) == ["3d Farmers market permit", "5a Library roof replacement"]
  expect first.is_disabled("Undo") and not second.is_disabled("Undo")
}

test "correcting an item's title keeps the outcome that the clerk recorded" {
  tab = open_meeting("1. Vans\n2. Roofs", "Vans approved.\nItem 2 approved.")
  tab.click("Change the outcome of 2 Roofs")
  tab.click(css("label", text: "Denied"))
  tab.click("Record outcome")
  tab.click("Paste")
  tab.press_in("Agenda", "control+end")
  tab.press("backspace")
  tab.click("Review")
  expect tab.texts(css(".item-title")) == ["Vans", "Roof"] and stamps(tab) == ["Approved", "Denied"]
}

test "the keyboard undoes an answer" {
  tab = open_tab("/")
  tab.click("Add as new business")
  tab.press("control+z")
  expect questions(tab).size == 4
}

test "a double click answers only one question" {
  tab = open_meeting("1. Roof\n2. Vans\n3. Dogs", "")
  tab.double_click("Not reached: 1 Roof")
  expect stamps(tab) == ["Not reached", "Unresolved", "Unresolved"]
}

test "every screen fits a phone" {
  tab = open_tab("/")
  tab.resize(390, 800)
  for screen in ["Paste", "Review", "Summary"] {
    tab.click(screen)
    expect not tab.overflows_horizontally(css("html"))
  }
}

test "clicking and typing at random never breaks the page" {
  set_time_limit(120s)
  open_tab("/").run_random_steps(80)
}
