// What's said of a mover or a seconder, such as his ward, is neither his name nor his motion.
import ./creek { expect_read }
import ./voters { meeting_of }

test "a seconder's ward doesn't approve the item with that number" {
  expect_read(meeting_of("Item 3.\nMoved by Chen, seconded by Diaz (Ward 2). Carried 5-0."), [
    "3 Approved, Chen / Diaz, 5–0",
  ])
}

test "brackets after their names are left out of the movers" {
  notes = "Item 3.\nDiaz (Ward 2) moved approval, Ford (Ward 1) seconded. Carried 5-0."
  expect_read(meeting_of(notes), ["3 Approved, Diaz / Ford, 5–0"])
}
