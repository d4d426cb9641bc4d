// "Carried by the following vote:" and the lists under it are one vote.
import ../../testing/agendas { short }
import ../../testing/read_back { expect_read, outcomes_of, row }
import ../../testing/sentences { moved }

test "a verdict may announce its lists" {
  notes = """
    {moved}
    Motion carried by the following vote:
    AYES: Chen, Diaz, Lind, Moss
    NOES: Ford
    ABSENT: None
    ABSTAIN: None
    """
  expect row(notes, "3") == "Approved | 4–1 | Ayes: Chen, Diaz, Lind, Moss. Noes: Ford."
  expect_read(short.meeting(notes), ["3 Approved, Chen / Diaz"])
}

test "an amendment's verdict and lists don't pass the main motion" {
  notes = """
    {moved} Ford moved to amend to add a warranty, Lind seconded.
    Motion carried by the following vote:
    AYES: Ford, Lind, Moss
    NOES: Chen, Diaz
    """
  expect_read(short.meeting(notes), [])
  expect row(notes, "3").starts_with("Unresolved")
  expect row("{notes}\nMain motion as amended carried 5-0.", "3")
    == "Approved as amended | 5–0 | Ayes: Chen, Diaz, Ford, Lind, Moss."
}

fn roof_after(vote: Str) -> Text { row("Minutes approved.\n{moved}\n{vote}", "3") }

const announced = "Motion carried by the following vote:"
const amended = "Ford moved to amend. {announced}\nAYES: Ford, Lind, Moss\nNOES: Chen, Diaz"
const ford_recused = "Approved | 4–0 | Ayes: Chen, Diaz, Lind, Moss. Recused: Ford."
const all_ayes = "Approved as amended | 5–0 | Ayes: Chen, Diaz, Ford, Lind, Moss."

test roof_after {
  "Motion failed by the following vote:\nAYES: Chen, Diaz\nNOES: Ford, Lind, Moss"   =>
    "Motion failed | 2–3 | Ayes: Chen, Diaz. Noes: Ford, Lind, Moss."
  "{announced}\nAYES: Chen, Diaz, Lind, Moss\nNOES:\nRECUSED: Ford\nFence approved." => ford_recused
  "{announced}\nAYES: Chen, Diaz, Lind, Moss\nABSTAIN: Ford (recused)"               => ford_recused
  "{amended}. Main motion as amended carried 5-0."                                   => all_ayes
  "{amended}\nAYES: Chen, Diaz, Ford, Lind, Moss\nCarried."                          => all_ayes
  "{amended}\n{announced}\nAYES: Chen, Diaz, Ford, Lind, Moss\nNOES: None"           => all_ayes
}

test "an absence that's listed with a vote doesn't go back to the start of the meeting" {
  notes = "Minutes approved 5-0.\n{moved} {announced}\nABSENT: Moss\nAYES: Chen, Diaz, Ford, Lind"
  expect row(notes, "2a") == "Approved | 5–0 | Ayes: Chen, Diaz, Ford, Lind, Moss."
  expect row(notes, "3") == "Approved | 4–0 | Ayes: Chen, Diaz, Ford, Lind. Absent: Moss."
}

test "any verdict comes to the same when it announces its lists as when it gives a count" {
  before = each(
    "{moved} Motion",
    "{moved} Motion to approve",
    "{moved} Ford moved to amend. The amendment",
    "{moved} Ford moved to table. It",
    "Item 3. Chen moved approval, Diaz seconded,",
    "Consent calendar",
    "Item 3. The resolution was",
    "On a motion by Chen, seconded by Diaz, the roof was",
  )

  (verdict, count) = each(
    ("carried", "4-1"),
    ("failed", "1-4"),
    ("passed 4-1", ""),
    ("adopted", "4-1"),
    ("denied", "4-1"),
  )
  how = each("by the following vote", "by the following roll-call vote", "on following vote")
  lists = each(
    ":\nAYES: Chen, Park\nNOES: Ford\nABSENT: None",
    "\nAyes: Chen\nNoes: Bills",
    " AYES: Chen",
  )
  after = each("", "\nCarried.")
  expect_read(
    short.meeting("{before} {verdict} {how}{lists}{after}"),
    outcomes_of(short.meeting("{before} {verdict} {count}\n{after}")),
    outcomes_only: true,
  )
}
