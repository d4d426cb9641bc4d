import test_tabs { css, open_tab }
import ./testing/agendas { long, short }
import ./testing/browsing { choose, open_meeting, questions, stamps }
import ./testing/sentences { carried, moved, vote }

with test_tabs

test "the sample's four questions can each be answered" {
  tab = open_tab("/")
  expect questions(tab) == [
    "Rent a second snowplow through March",
    "3d Farmers market permit",
    "5a Library roof replacement",
    "5c Water rate study",
  ]
  tab.click("Add as new business")
  tab.click("Postponed: 3d Farmers market permit")
  tab.click("Approved: 5a Library roof replacement")
  expect not tab.is_visible("Every item has its outcome.")
  tab.click("Not reached: 5c Water rate study")
  expect tab.is_visible("Every item has its outcome.")
  tab.reload()
  expect [5, 8, 10, 14].map(item => stamps(tab)[item])
    == ["Postponed", "Approved as amended", "Not reached", "Approved"]
}

test "an outcome can be recorded, changed and given back to the notes" {
  tab = open_meeting("1. Roof\n2. Vans", "Roof tabled.\nVans discussed.")
  tab.click("Change the outcome of 1 Roof")
  expect tab.texts(css(".finding")) == ["The notes give: Tabled."]
  expect tab.texts(css(".cited span")) == ["Roof tabled."]
  tab.click(css("label", text: "Denied"))
  tab.click("Cancel")
  expect stamps(tab) == ["Tabled", "Unresolved"]

  tab.click("Change the outcome of 1 Roof")
  expect tab.is_checked(css("input[value=tabled]"))
  tab.click(css("label", text: "Denied"))
  tab.type("Note for the summary", "See tape")
  tab.click("Record outcome")
  expect stamps(tab) == ["Denied", "Unresolved"]

  tab.click("Choose an outcome for 2 Vans")
  expect tab.is_disabled("Record outcome") and tab.value("Note for the summary") == ""
  tab.press("escape")

  tab.click("Change the outcome of 1 Roof")
  expect tab.value("Note for the summary") == "See tape"
  tab.click("Go by the notes")
  expect stamps(tab) == ["Tabled", "Unresolved"]
  tab.click("Undo")
  expect stamps(tab) == ["Denied", "Unresolved"]
}

test "an unlisted motion can be paired with an item, or left out" {
  tab = open_meeting("1. Roof\n2. Vans", "Item 1.\nKim moved to accept the Apex bid. Carried.")
  expect stamps(tab) == ["Unresolved", "Unresolved", "Approved"]
  tab.click("It's 1")
  expect stamps(tab) == ["Approved", "Unresolved"]
  tab.click("Undo")
  choose(tab, "Pair with (line 2)", "2 Vans")
  expect stamps(tab) == ["Unresolved", "Approved"]
  tab.click("Undo")
  tab.click("Leave it out")
  expect questions(tab) == ["1 Roof", "2 Vans"]
}

test "a bundle approves nothing until the clerk says what was pulled" {
  tab = open_meeting("1. Consent\na. Bills\nb. Trees", "Diaz pulled one.\nConsent approved.")
  expect stamps(tab) == ["Unresolved", "Unresolved"]
  choose(tab, "It was (line 1)", "1b Trees")
  expect stamps(tab) == ["Approved", "Unresolved"]
  tab.click("Undo")
  tab.click("None was")
  expect stamps(tab) == ["Approved", "Approved"]
}

test "the clerk can name each of several items that were pulled" {
  tab = open_meeting(short.text, "Diaz pulled two items.\nConsent approved.")
  choose(tab, "It was (line 1)", "2b Bills")
  expect stamps(tab)[1..4] == ["Unresolved", "Unresolved", "Unresolved"]
  choose(tab, "It was (line 1)", "2c Tree contract")
  tab.click("No others were")
  tab.reload()
  expect stamps(tab)[1..4] == ["Approved", "Unresolved", "Unresolved"]
}

test "a line can be corrected from its question" {
  tab = open_meeting("1. Roof", "Chen moved the roof.\nAmendment carried 3-2.")
  expect questions(tab) == ["No amendment was pending", "1 Roof"]
  tab.click("Edit the line")
  tab.type("Wording", "Ford moved to amend. Carried 3-2.\nMain motion carried.")
  tab.click("Save the line")
  expect stamps(tab) == ["Approved as amended"] and questions(tab) == []
}

test "a stray vote can be paired, and a loose amendment left alone" {
  tab = open_meeting(
    "1. Roof\n2. Vans",
    "Failed 1-4.\nChen moved the vans. Ford moved to amend. Main motion carried.",
  )
  expect questions(tab) == ["What was this vote on?", "Amendment has no clear vote", "1 Roof"]
  choose(tab, "A motion to approve (line 1)", "1 Roof")
  tab.click("Leave it as it is")
  expect stamps(tab) == ["Motion failed", "Approved"] and questions(tab) == []
}

test "a line that another tab has changed isn't overwritten" {
  tab = open_meeting("1. Roof", "Carried.")
  tab.click("Edit the line")
  other = open_meeting("1. Roof", "Roof tabled.")
  test_tabs.wait(1s)
  tab.type("Wording", "Roof approved.")
  tab.click("Save the line")
  expect tab.is_visible("That line has been changed in another tab.")
  expect stamps(other) == ["Tabled"]
}

const flagged = """
  Diaz flagged 2c.
  Chen moved to approve the consent calendar, Ford seconded. Carried 5-0.
  """

const trees_question = "Was 2c Tree contract pulled?"

test "an item that stayed in gets the bundle's outcome, movers and vote" {
  set_time_limit(120s)
  tab = open_meeting(short.text, flagged)
  expect stamps(tab)[1..4] == ["Approved", "Approved", "Unresolved"]
  expect questions(tab) == ["1 Roll call", trees_question, "3 Library roof", "4 Dog park fence"]
  expect tab.texts(css(".question .quote q")) == ["Diaz flagged 2c."]
  expect tab.texts(css("#line-0 .event")).has("2c singled out")

  tab.click("It stayed in: 2c Tree contract")
  tab.reload()
  expect stamps(tab)[1..4] == ["Approved", "Approved", "Approved"]
  expect questions(tab) == ["1 Roll call", "3 Library roof", "4 Dog park fence"]
  tab.click("Summary")
  expect tab.texts(css(".action-table tbody tr:nth-child(5) .fact"))
    == ["In a bundle.", "Chen / Ford", "5–0"]
  expect not tab.texts(css(".carried strong")).has("Tree contract")
}

test "an item that was pulled needs its own outcome, and the answer can be taken back" {
  tab = open_meeting(short.text, flagged)
  tab.click("It was pulled: 2c Tree contract")
  tab.reload()
  expect stamps(tab)[1..4] == ["Approved", "Approved", "Unresolved"]
  expect questions(tab)[1] == "2c Tree contract" and tab.is_visible("Postponed: 2c Tree contract")

  tab.click("Diaz flagged 2c.")
  expect tab.is_visible("You said that 2c was pulled.")
  tab.click("Take that back: 2c")
  expect questions(tab)[1] == trees_question
}

test "each item gets one question, and is asked about again if a new line singles it out" {
  notes = "Talk.\nDiaz flagged 2b and 2c.\nLind doubted 2c.\nConsent approved."
  tab = open_meeting(short.text, notes)
  expect questions(tab)[1..3] == ["Was 2b Bills pulled?", trees_question]
  tab.click("It stayed in: 2c Tree contract")
  expect stamps(tab)[1..4] == ["Approved", "Unresolved", "Approved"]

  for (added, stamp) in [("More talk.", "Approved"), ("Ford queried 2c.", "Unresolved")] {
    tab.click("Talk.")
    tab.click("Edit line 1")
    tab.type("Wording", "Talk.\n{added}")
    tab.click("Save the line")
    expect stamps(tab)[3] == stamp
  }
}

test "a new ruling is asked about when the notes change under it" {
  tab = open_meeting("1. Roof", "Roof approved.")
  tab.click("Change the outcome of 1 Roof")
  tab.click(css("label", text: "Tabled"))
  tab.click("Record outcome")
  tab.click("Roof approved.")
  tab.click("Edit line 1")
  tab.type("Wording", "Roof denied.")
  tab.click("Save the line")
  expect stamps(tab) == ["Unresolved"]
}

const fence_question = "Was the motion on 4 Library roof or 5 Dog park fence?"

test "the clerk says which item a motion was on, and Undo brings the question back" {
  set_time_limit(120s)
  motion = carried("to approve the fence")
  tab = open_meeting(long.text, "Item 4.\nLong discussion.\n{motion}")
  expect stamps(tab)[5..7] == ["Unresolved", "Unresolved"]
  expect questions(tab)[0] == fence_question and not questions(tab).has("4 Library roof")
  expect tab.texts(css(".question .quote q")) == [motion]
  expect tab.texts(css("#line-2 .event")).has("Which item?")

  tab.click("It was on 5 Dog park fence (line 3)")
  expect stamps(tab)[5..7] == ["Unresolved", "Approved"]
  tab.click("Undo")
  expect questions(tab)[0] == fence_question
  tab.click("Redo")
  tab.reload()
  expect questions(tab).has("4 Library roof") and not questions(tab).has(fence_question)
  tab.click("Summary")
  expect tab.texts(css(".action-table tbody tr"))[6]
    == "5 Dog park fence Approved Moved to approve the fence. Chen / Diaz 4–1"
  carried = tab.texts(css(".carried strong"))
  expect carried.has("Library roof") and not carried.has("Dog park fence")
}

test "a long title doesn't push the question out of its column" {
  set_time_limit(120s)
  title = "Ordinance 2027-03 on the dog park fence along the north side of Mill Road"
  tab = open_meeting("4. Roof\n5. {title}", "Item 4.\nSee item 5.\n{vote}")
  expect not tab.overflows_horizontally(css(".questions"))
}

test "the question quotes the mention, and her answer can be taken back" {
  set_time_limit(120s)
  tab = open_meeting(long.text, "Item 4.\nStaff report by Jones.\n{vote}")
  expect tab.texts(css(".question .quote q")) == ["Staff report by Jones.", vote]
  tab.click("It was on 4 Library roof (line 3)")
  expect stamps(tab)[5..9] == ["Approved", "Unresolved", "Unresolved", "Unresolved"]
  tab.click(vote)
  expect tab.is_visible("You said which item this was on.")
  tab.click("Take that back")
  expect questions(tab)[0] == "Was the motion on 4 Library roof or 7 Staff report?"
}

const fence_and_pull = """
  Consent approved 5-0.
  Item 3.
  Long discussion.
  Chen moved to approve the fence with one item pulled, Diaz seconded. Carried 4-1.
  """

test "saying that none was pulled keeps the item that she picked, in either order" {
  set_time_limit(120s)
  tab = open_meeting(short.text, fence_and_pull)
  answers: List<Text> = ["It was on 4 Dog park fence (line 4)", "None was"]
  for answer in each(answers, answers.reversed()) { tab.click(answer) }
  tab.reload()
  expect stamps(tab)[1..] == ["Approved", "Approved", "Approved", "Unresolved", "Approved"]
  expect questions(tab) == ["1 Roll call", "3 Library roof"]
  tab.click("Summary")
  expect tab.texts(css(".action-table tbody tr:nth-child(7) .fact"))[1..] == ["Chen / Diaz", "4–1"]
}

test "an outcome that she records for an unlisted motion outlasts a new line above it" {
  set_time_limit(120s)
  notes = "{moved} Carried 4-1.\nFord moved approval, Lind seconded."
  tab = open_meeting(short.text, notes)
  tab.click("Add as new business")
  tab.click("Approved: Motion on line 2")
  tab.click("Paste")
  tab.type("Your notes", "Called to order.\n{notes}")
  tab.reload()
  expect tab.texts(css(".item-title")).last() == "Motion on line 3"
  expect stamps(tab)[4..] == ["Approved", "Unresolved", "Approved"]
}
