// "Carried by the following vote:" and the lists under it are one vote.
import ./council { decided, expect_decided, moved }
import ./voters { row }

test "a verdict may announce its lists" {
  notes = """
    {moved}
    Motion carried by the following vote:
    AYES: Chen, Diaz, Lind, Moss
    NOES: Ford
    ABSENT: None
    ABSTAIN: None
    """
  expect row(notes, "3") == "Approved | 4–1 | Ayes: Chen, Diaz, Lind, Moss. Noes: Ford."
  expect_decided(notes, ["3 Approved, Chen / Diaz"])
}

test "an amendment's verdict and lists don't pass the main motion" {
  notes = """
    {moved} Ford moved to amend to add a warranty, Lind seconded.
    Motion carried by the following vote:
    AYES: Ford, Lind, Moss
    NOES: Chen, Diaz
    """
  expect_decided(notes, [])
  expect row(notes, "3").starts_with("Unresolved")
  expect row("{notes}\nMain motion as amended carried 5-0.", "3")
    == "Approved as amended | 5–0 | Ayes: Chen, Diaz, Ford, Lind, Moss."
}

test "any verdict comes to the same when it announces its lists" {
  before = each(
    "{moved} Motion",
    "{moved} Motion to approve",
    "{moved} Ford moved to amend. The amendment",
    "{moved} Ford moved to table. It",
    "Item 3. Chen moved approval, Diaz seconded,",
    "Consent calendar",
    "Item 3. The resolution was",
  )

  verdict = each("carried", "failed", "passed 4-1", "adopted", "denied")
  how = each("by the following vote", "by the following roll-call vote", "on the following vote")
  lists = each(
    ":\nAYES: Chen, Park\nNOES: Ford\nABSENT: None",
    "\nAyes: Chen\nNoes: Bills",
    " AYES: Chen",
  )
  after = each("", "\nCarried.")
  expect_decided("{before} {verdict} {how}{lists}{after}", decided("{before} {verdict}.{after}"))
}
