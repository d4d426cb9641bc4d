// A member who's absent can't move or second.
import ./voters { row }
import ./council

const ford_out =
  "Item 3. Ford recused and left the room. Chen moved approval, Diaz seconded. Carried 4-0."

const fence = "Item 4. Ford moved approval, Lind seconded. Carried unanimously."
const ford_moved = "Unresolved | The notes say that Ford moved it and was absent."
const ford_seconded = "Unresolved | The notes say that Ford seconded it and was absent."
const ford_away = "Approved | 4–0 | Ayes: Chen, Diaz, Lind, Moss. Absent: Ford."
const all_ayes = "Approved | 5–0 | Ayes: Chen, Diaz, Ford, Lind, Moss."

test "she's asked if a mover's return isn't noted" {
  expect row("{ford_out}\n{fence}", "3")
    == "Approved | 4–0 | Ayes: Chen, Diaz, Lind, Moss. Recused: Ford."
  expect row("{ford_out}\n{fence}", "4") == ford_moved
  expect row("{ford_out}\nFord returned.\n{fence}", "4") == all_ayes
}

test "she's asked if a seconder is misspelled among those present" {
  notes = """
    Present: Chen, Diaz, Frod, Lind, Moss.
    Item 3. Chen moved approval, Ford seconded. Carried unanimously.
    """
  expect row(notes, "3") == ford_seconded
}

test "a mover may leave afterwards, or be recused" {
  expect row("Item 3. Ford moved approval, Diaz seconded. Ford left 8:10. Carried 4-0.", "3")
    == ford_away

  notes =
    "Ford recused from 2c.\nConsent calendar. Ford moved approval, Diaz seconded. Carried 5-0."
  expect row(notes, each("2a", "2b")) == all_ayes
  expect row(notes, "2c") == "Approved | 4–0 | Ayes: Chen, Diaz, Lind, Moss. Recused: Ford."
}

// Ford steps out, or comes back, at each of the gaps for which `turns` is true.
test "a vote stands just if its mover and seconder were there when they spoke" (
  turns: [Bool; 4],
  is_mover: Bool,
  wording: u8,
  joint: u8,
) {
  (mover, seconder) = if is_mover { ("Ford", "Diaz") } else { ("Diaz", "Ford") }
  forms = [
    ("{mover} moved approval", "{seconder} seconded"),
    ("Motion by Cllr {mover} to approve", "Seconded by Cllr {seconder}"),
    ("Motion to approve. Moved by {mover}", "Second: {seconder}"),
  ]

  var parts = List<Text>(), is_there = true, was_there = true
  (moving, seconding) = forms[wording % forms.size]
  for at, step in ["Long talk", moving, seconding, "Carried unanimously"] {
    if turns[at] {
      parts.push(if is_there { "Ford left the room" } else { "Ford returned" })
      is_there = not is_there
    }

    parts.push(step)
    if step.contains("Ford") { was_there = is_there }
  }

  notes = "Item 3. {parts.join(council.pick([". ", "\n", "; ", ", "], joint))}."
  expected = match (was_there, is_there) {
    (false, _) => if is_mover { ford_moved } else { ford_seconded }
    (true, false) => ford_away
    (true, true) => all_ayes
  }

  expect (notes, row(notes, "3")) == (notes, expected)
}
