// A member who's absent can't move or second.
import ../../testing/agendas { two_chens }
import ../../testing/drawing { pick }
import ../../testing/read_back { row, row_in }

const ford_out =
  "Item 3. Ford recused and left the room. Chen moved approval, Diaz seconded. Carried 4-0."

const fence = "Item 4. Ford moved approval, Lind seconded. Carried unanimously."
const ford_moved = "Unresolved | The notes say that Ford moved it and was absent."
const ford_seconded = "Unresolved | The notes say that Ford seconded it and was absent."
const ford_away = "Approved | 4–0 | Ayes: Chen, Diaz, Lind, Moss. Absent: Ford."
const all_ayes = "Approved | 5–0 | Ayes: Chen, Diaz, Ford, Lind, Moss."

test "she's asked if a mover's return isn't noted" {
  expect row("{ford_out}\n{fence}", "3")
    == "Approved | 4–0 | Ayes: Chen, Diaz, Lind, Moss. Recused: Ford."
  expect row("{ford_out}\n{fence}", "4") == ford_moved
  expect row("{ford_out}\nFord returned.\n{fence}", "4") == all_ayes
}

test "she's asked if a seconder is misspelled among those present" {
  notes = """
    Present: Chen, Diaz, Frod, Lind, Moss.
    Item 3. Chen moved approval, Ford seconded. Carried unanimously.
    """
  expect row(notes, "3") == ford_seconded
}

test "a mover may leave afterwards, or be recused" {
  expect row("Item 3. Ford moved approval, Diaz seconded. Ford left 8:10. Carried 4-0.", "3")
    == ford_away

  notes =
    "Ford recused from 2c.\nConsent calendar. Ford moved approval, Diaz seconded. Carried 5-0."
  expect row(notes, each("2a", "2b")) == all_ayes
  expect row(notes, "2c") == "Approved | 4–0 | Ayes: Chen, Diaz, Lind, Moss. Recused: Ford."
}

fn roof_after(notes: Str) -> Text { row("Minutes approved.\n{notes}", "3") }

test roof_after {
  "Item 3. Ford moved approval and left the room. Carried 4-0."                  => ford_away
  "Item 3. Ford/Diaz to approve, Ford left 8:10, carried 4-0."                   => ford_away
  "Item 3. Diaz moved approval. Ford seconded, then left the room. Carried 4-0." => ford_away
  "Item 3. Motion to approve. Moved by Ford, Ford left the room. Carried 4-0."   => ford_away
  "Item 3. Ford moved approval. Ford left. Carried 4-0 (Ford absent)."           => ford_away
  "Item 3. Ford moved approval. Carried 4-0 (Ford absent for this vote)."        => ford_away
  "Item 3. Ford moved approval. Carried 4-0 (Ford absent)."                      => ford_moved
  "Ford left. Item 3. Later Ford moved approval. Failed 1-3."                    => ford_moved
  "Ford left. Roof approved 4-0 (Diaz/Ford)."                                    => ford_seconded
  "Item 3. Ford recused and left the room. Ford moved approval. Carried 4-0."    => ford_moved
  "Item 3. Ford recused. Ford moved approval. Carried 4-0 (Ford absent)."        => "Approved | 4–0 | Ayes: Chen, Diaz, Lind, Moss. Recused: Ford."
  "Ford left. Item 3. Bob Ford moved approval. Carried 4-0."                     => ford_away
  "Roof approved 5-0. Ford left. Moved by Ford, seconded by Diaz."               => all_ayes
  "Ford and Lind left. Item 3. Ford moved approval, Lind seconded. Carried 3-0." => "{ford_moved} The notes say that Lind seconded it and was absent."
}

test "a mover may have left by the time that his motion comes back" {
  notes = """
    Item 3. Ford moved approval, Diaz seconded. Lind moved to table. Carried.
    Ford left.
    Lind moved to take item 3 from the table. Carried.
    Main motion carried 4-0.
    """
  expect row(notes, "3") == ford_away
}

test "a mover's name that fits two holds up the vote only if both were absent" {
  vote = "Item 3. Chen moved approval. Carried unanimously."
  expect row_in(two_chens("Absent: Bo Chen. {vote}"), "3")
    == "Approved | 2–0 | Ayes: Ana Chen, Diaz. Absent: Bo Chen."
  expect row_in(two_chens("Present: Diaz. {vote}"), "3")
    == "Unresolved | The notes say that Ana Chen or Bo Chen moved it and was absent."
}

// Ford steps out, or comes back, at each of the gaps for which `turns` is true.
test "a vote stands just if its mover and seconder were there when they spoke" (
  turns: [Bool; 4],
  is_mover: Bool,
  wording: u8,
  joint: u8,
) {
  (mover, seconder) = if is_mover { ("Ford", "Diaz") } else { ("Diaz", "Ford") }
  forms = [
    ("{mover} moved approval", "{seconder} seconded"),
    ("Motion by Cllr {mover} to approve", "Seconded by Cllr {seconder}"),
    ("Motion to approve. Moved by {mover}", "Second: {seconder}"),
  ]

  var parts = List<Text>(), is_there = true, was_there = true
  (moving, seconding) = forms[wording % forms.size]
  for at, step in ["Long talk", moving, seconding, "Carried unanimously"] {
    if turns[at] {
      parts.push(if is_there { "Ford left the room" } else { "Ford returned" })
      is_there = not is_there
    }

    parts.push(step)
    if step.contains("Ford") { was_there = is_there }
  }

  notes = "Item 3. {parts.join(pick([". ", "\n", "; ", ", "], joint))}."
  expected = match (was_there, is_there) {
    (false, _) => if is_mover { ford_moved } else { ford_seconded }
    (true, false) => ford_away
    (true, true) => all_ayes
  }

  expect (notes, row(notes, "3")) == (notes, expected)
}
