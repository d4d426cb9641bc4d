// Words in brackets after a name leave it on its list.
import ../review { Review }
import ../summary { attendance_lines }
import ./council { moved }
import ./voters { meeting_of, row }

test "a bracket takes nobody off the list of those present" {
  notes = "Chen (Chair), Diaz, Ford, Lind and Moss present.\n{moved} Carried unanimously."
  expect attendance_lines(Review(meeting_of(notes))) == ["Present: Chen, Diaz, Ford, Lind, Moss."]
  expect row(notes, "3") == "Approved | 5–0 | Ayes: Chen, Diaz, Ford, Lind, Moss."
}

test "a bracket takes nobody off a list of voters" {
  expect row("{moved} Carried, Ford (cost) and Moss opposed.", "3")
    == "Approved | 3–2 | Ayes: Chen, Diaz, Lind. Noes: Ford, Moss."
}
