// On the page, she's asked where the notes don't show that an item was approved.
import test_tabs { css }
import ../../testing/agendas { top }
import ../../testing/browsing { open_meeting, questions, stamps }

with test_tabs

const calendars = """
  1. Consent calendar
  a. Minutes
  b. Bills
  2. Water district consent calendar
  a. Pump repair
  b. Meter order
  """

test "she says which calendar a vote was on, and each has its own entry" {
  set_time_limit(120s)
  notes = """
    Chen moved consent, Diaz seconded. Carried 5-0.
    Item 1. Lind moved approval, Ford seconded. Carried 3-2.
    """
  tab = open_meeting("{top}\n{calendars}", notes)
  expect stamps(tab)[2..] == ["Unresolved", "Unresolved"]
  tab.click(css(".question button", showing: "It was on Water district"))
  tab.reload()
  expect stamps(tab) == ["Approved", "Approved", "Approved", "Approved"]
  tab.click("Summary")
  tab.click("Group the consent calendar")
  expect tab.texts(css(".fact")).filter(it => it.contains(" / ")) == ["Lind / Ford", "Chen / Diaz"]
}

test "a motion has the words of its next line, and one with none is asked about" {
  set_time_limit(120s)
  notes = """
    Item 1
    Moved by Chen, seconded by Diaz
    THAT the roof be deferred to February 9.
    CARRIED 5-0
    Item 2. The mayor asked for a motion to postpone. So moved by Ford, seconded by Diaz. Carried.
    """
  tab = open_meeting("{top}\n1. Library roof\n2. Dog park fence", notes)
  expect stamps(tab) == ["Postponed", "Unresolved"]
  expect questions(tab) == ["2 Dog park fence"]
  tab.click("Summary")
  expect tab.texts(css(".fact"))[0].contains("the roof be deferred to February 9")
  expect tab.texts(css(".carried strong")) == ["Library roof", "Dog park fence"]
}
