import test_tabs { css }
import ../../rules/meeting { Meeting }
import ../../rules/review { Review }
import ../../rules/summary { summary_text }
import ../../testing/agendas { short }
import ../../testing/browsing { open_meeting }
import ../../testing/read_back { attendance_in, reading_of }
import ../../testing/sentences { moved, thin_meeting }

const without_moss = "Present: Chen, Diaz, Ford, Lind. Absent: Moss."

test "there are many ways to be absent" {
  notes = each(
    "Absent: Moss.",
    "Apologies from Moss.",
    "Present: Chen, Diaz, Ford, Lind, Clerk Okafor.",
    "Present: Mayor Chen; Councillors Diaz, Ford and Lind.",
    "Present:\nChen\nDiaz\nFord\nLind",
    "Present: Chen, Diaz. Also present: Ford, Lind.",
    "Roll call: Chen, Diaz, Ford, Lind.",
    "Roll call: Chen present; Diaz present; Ford present; Lind present; Moss absent.",
    "Roll call: Chen here, Diaz here, Ford here, Lind here.",
    "Roll call. Chen, Diaz, Ford, Lind.",
    "Moss absent (may join later).",
    "Moss absent from tonight's meeting. Ford present.",
    "Moss's absence was excused.",
    "All present except Moss.",
    "Minutes approved. Fence approved.\nMoss excused.",
    "Minutes approved 4-0 (Moss absent).",
  )

  expect (notes, attendance_in(notes)) == (notes, without_moss)
  expect reading_of(short.with_members(notes))[0] == "1 Noted"
}

test attendance_in {
  ""                                  => "Present: Chen, Diaz, Ford, Lind, Moss."
  "Clerk Okafor left. Ford returned." => "Present: Chen, Diaz, Ford, Lind, Moss."
  "Absent: Moss.\n7:15 Moss arrived." => "Present: Chen, Diaz, Ford, Lind, Moss (from 7:15)."
  "Present: Moss (arrived 7:15), Ford (left 7:40), Chen, Diaz." =>
    "Present: Chen, Diaz, Ford (left 7:40), Moss (from 7:15). Absent: Lind."
  "Moss arrived.\nFord left 7:40.\nFord returned at 7:55." =>
    "Present: Chen, Diaz, Ford (left 7:40, returned 7:55), Lind, Moss (arrived late)."
  "Minutes approved 5-0.\nFence approved 4-0 (Moss absent)." =>
    "Present: Chen, Diaz, Ford, Lind, Moss (absent later)."
}

// How many members there are at each vote.
fn at_votes(notes: Str) -> List<Int> {
  review = Review(short.with_members(notes))
  review.log.filter(it => it.is_vote()).map(it => Int(review.council.present_at(it.place).size))
}

test at_votes {
  "Minutes approved. Moss arrived. Bills approved."                       => [4, 5]
  "Minutes approved. Ford left. Bills approved. Ford returned. Roof approved." => [5, 4, 5]
  "Minutes approved.\nFord absent for this item.\nBills approved."        => [5, 4]
  "Minutes approved after Ford left."                                     => [4]
  "Minutes approved, then Ford left. Bills approved."                     => [5, 4]
  "All present. Minutes approved.\nPresent: Chen, Diaz.\nBills approved." => [5, 2]
  "Minutes approved.\nRoof approved.\nAyes: Chen, Diaz, Ford, Lind.\nAbsent: Moss." => [5, 4]
}

test "recording attendance leaves the meeting on its item, and other items alone" {
  expect reading_of(short.with_members("Item 3.\nMoss absent.\nChen moved approval. Carried."))
    == ["1 Noted", "3 Approved, Chen"]
  parks = "Members: Chen, Park\n1. Attendance policy\n2. Parks\n3. Apologies\n4. Welcome/Roll Call"
  expect reading_of(Meeting { agenda: parks, notes: "Park sent apologies. Park arrived." })
    == ["3 Noted", "4 Noted"]
}

test "a member's coming or going doesn't part a motion from its second" {
  told = each("Moss arrived 7:15.", "Ford left the room.", "Ford recused from 2c.")
  expect reading_of(
    short.with_members("Item 3. Chen moved approval. {told} Diaz seconded. Carried.")
  ) == ["3 Approved, Chen / Diaz"]
  expect reading_of(short.with_members("Item 3. Chen had an idea. {told} Diaz seconded. Carried."))
    == reading_of(short.with_members("Item 3. Chen had an idea. Diaz seconded. Carried."))
}

test "without a Members line, attendance is only talk" {
  notes = "Absent: Moss."
  expect reading_of(short.meeting(notes)) == []
  expect not summary_text(Review(short.meeting(notes))).contains("Moss")
}

test "the floor shows who's there, and the summary opens with it" with test_tabs {
  set_time_limit(120s)
  notes = "Present: Chen, Diaz.\nLong talk.\nMoss arrived 7:15.\n{moved}"
  tab = open_meeting(short.with_top(), notes)
  tab.click("Long talk.")
  expect tab.texts(css(".room")) == ["No quorum: Chen, Diaz"]
  tab.click("Moss arrived")
  expect tab.texts(css(".room")) == ["Quorum: Chen, Diaz, Moss"]
  tab.click("Summary")
  lines: List<Text> = ["Present: Chen, Diaz, Moss (from 7:15).", "Absent: Ford, Lind."]
  expect tab.texts(css(".attendance p")) == lines
  tab.click("Copy")
  expect (tab.copied() else "").contains("still open\n\n{lines.join("\n")}\n\n1 Roll call: Noted")
}

test "the floor marks who's recused from the pending motion, and doesn't count him" with test_tabs {
  set_time_limit(120s)
  tab = open_meeting(short.with_top(), thin_meeting)
  tab.click(css(".line .text", text: thin_meeting.lines()[2]))
  expect tab.texts(css(".room")) == ["No quorum: Chen, Diaz, Lind (recused)"]
  tab.click(css(".line .text", text: thin_meeting.lines()[3]))
  expect tab.texts(css(".room")) == ["Quorum: Chen, Diaz, Lind"]
}
