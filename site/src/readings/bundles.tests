// An item that's left out of a bundle isn't approved with it.
import ../meeting { Meeting }
import ../review { Review }
import ./council { agenda, expect_decided, outcomes }

const all_but_trees: List<Text> = ["2a Approved", "2b Approved"]

test "a motion on all but one item approves the others" {
  notes = "Chen moved to approve all but 2c, Ford seconded. Carried 5-0."
  expect_decided(notes, ["2a Approved, Chen / Ford, 5–0", "2b Approved, Chen / Ford, 5–0"])
  expect Review(Meeting { agenda, notes }).carried_over().has(3)
}

test "an item that's left out isn't approved" {
  notes = each(
    "Consent w/o 2c approved 5-0.",
    "Chen moved consent, Ford seconded, carried 5-0, 2c pulled.",
    "Chen moved to approve consent and continue 2c to February 2. Carried 5-0.",
    "Diaz was not satisfied and pulled 2c. Consent approved 5-0.",
    "Diaz asked to hold 2c for questions. Consent approved 5-0.",
    "Staff withdrew 2c. Consent approved 5-0.",
    "Diaz flagged 2c.\nChen moved to approve the consent calendar, Ford seconded. Carried 5-0.",
  )

  expect outcomes(notes) == all_but_trees
  expect outcomes("Diaz pulled 2b; Lind 2c. Consent approved 5-0.") == ["2a Approved"]
}
