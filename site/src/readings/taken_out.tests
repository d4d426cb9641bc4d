// A calendar's vote approves no item that was taken out of it.
import ../review { Review }
import ./creek { expect_read }
import ./voters { meeting_of }

const moved = "Chen moved the consent calendar, Diaz seconded."

fn approved(numbers: [Str]) -> List<Text> {
  numbers.map(number => "{number} Approved, Chen / Diaz, 5–0")
}

test "a list of pulls goes on past a semicolon" {
  meeting = meeting_of("Pulled by Diaz: bills; tree contract.\n{moved} Carried 5-0.")
  expect_read(meeting, approved(["2a"]))
  expect Review(meeting).fates[2..4] == [:unresolved(:pulled), :unresolved(:pulled)]
  expect Review(meeting).carried_over().has(2) and Review(meeting).carried_over().has(3)
}

test "the exception to no pulls is a pull" {
  meeting = meeting_of("No items pulled except the tree contract.\n{moved} Carried 5-0.")
  expect_read(meeting, approved(["2a", "2b"]))
  expect Review(meeting).fates[3] == :unresolved(:pulled)
}

test "an amendment to postpone an item pulls it, if it carries" {
  amended = "{moved} Ford moved to amend to postpone the tree contract, Lind seconded."
  meeting = meeting_of("{amended} Carried 3-2. Main motion carried 5-0.")
  expect_read(meeting, approved(["2a", "2b"]))
  expect Review(meeting).fates[3] == :unresolved(:pulled)
  expect_read(
    meeting_of("{amended} Failed 2-3. Main motion carried 5-0."),
    approved(["2a", "2b", "2c"]),
  )
}
