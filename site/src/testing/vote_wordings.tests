// Ways to write a vote down, for the meetings that the tests draw.
import ../testing/agendas { long }
import ../testing/read_back { reading_of }

// `tally` is what the summary should show. A whole wording has both a count and a verdict.
pub data Worded { text: Text, tally: Text, is_whole: Bool = false }

const passing: List<Worded> = [
  Worded { text: "Carried 4-1.", tally: "4–1", is_whole: true },
  Worded { text: "Vote 3-2. Motion carried.", tally: "3–2", is_whole: true },
  Worded { text: "Ayes 6, Nays 2, passed.", tally: "6–2", is_whole: true },
  Worded { text: "All in favor. Motion carried 5-0.", tally: "5–0" },
  Worded { text: "All in favor.", tally: "unanimous" },
  Worded { text: "Motion carried.", tally: "" },
  Worded { text: "4-1.", tally: "4–1" },
  Worded { text: "Roll call: Chen yes, Park yes, Ford no. Passed.", tally: "" },
]

const losing: List<Worded> = [
  Worded { text: "Failed 2-3.", tally: "2–3", is_whole: true },
  Worded { text: "Vote 1-4. Motion failed.", tally: "1–4", is_whole: true },
  Worded { text: "Vote 4-3. Motion failed for lack of two-thirds.", tally: "4–3", is_whole: true },
  Worded { text: "Motion failed.", tally: "" },
  Worded { text: "2-2.", tally: "2–2" },
  Worded { text: "Roll call: Chen no, Park no, Ford yes. Lost.", tally: "" },
]

pub fn wordings(passes: Bool) -> List<Worded> {
  if passes { passing } else { losing }
}

// Whether a reader could tell that these are two votes, with nothing between them. In "All in
// favor. Vote 4-3.", the first may be the chair's call for the second.
pub fn are_plainly_two(first: Worded, second: Worded) -> Bool {
  (first.is_whole and first.tally != second.tally)
    or (first.text == "All in favor." and losing.has(second) and second.tally != "4–3")
    or (losing.has(first) and second.text == "All in favor.")
}

test "after any other vote, a main motion gets its own result, or the clerk is asked" {
  (first_passes, second_passes) = (each(true, false), each(true, false))
  moved = "Item 5. Chen moved approval."
  before = if first_passes {
    each(
      "{moved} Ford moved to amend.",
      "{moved} Ford moved to call the question.",
      "{moved} Carried 7-1. Ford moved to reconsider.",
    )
  } else {
    "{moved} Ford moved {each("to amend", "to table")}."
  }

  outcome = if second_passes { "5 Approved" } else { "5 Motion failed" }
  var misread = List<Text>()
  for first in wordings(first_passes) {
    for second in wordings(second_passes) {
      notes = "{before} {first.text}\n{second.text}"
      row = reading_of(long.meeting(notes)).first_where(it => it.starts_with("5 ")) else ""
      is_right = row.starts_with(outcome) and not row.ends_with("7–1")
      is_asked = row == "" and not are_plainly_two(first, second)
      if not is_right and not is_asked { misread.push("{notes} => {row}") }
    }
  }

  expect misread == []
}
