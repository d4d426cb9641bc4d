// A numbered list in the notes names no item.
import ../../rules/review { Review }
import ../../rules/summary { actions }
import ../../testing/agendas { short }
import ../../testing/read_back { expect_read }

const lost_roof = "Item 3. Lind moved approval, Ford seconded. Failed 2-3."
const vote = "Chen moved approval, Diaz seconded. Carried 5-0."
const rows: List<Text> = ["3 Motion failed, Lind / Ford, 2–3", "4 Approved, Chen / Diaz, 5–0"]

test "three bids leave the vote to the item that they're for" {
  bids = "1. Apex $4,000\n2. Best $5,000\n3. Cole $6,000"
  meeting = short.with_members("{lost_roof}\nItem 4. Three bids came in.\n{bids}\n{vote}")
  expect_read(meeting, rows)
  expect Review(meeting).fates[..4].all(fate => fate == :unresolved(:unmentioned))
}

test "notes that go by the agenda's numbers are still read so" {
  notes =
    "1. All present.\n2. {vote}\n3. Debated.\n4. Lind moved approval, Ford seconded. Carried 3-2."
  calendar = ["2a", "2b", "2c"].map(number => "{number} Approved, Chen / Diaz, 5–0")
  expect_read(
    short.with_members("{each("", "Minutes of January 5\n", "Roll call\n")}{notes}"),
    ["1 Noted"] + calendar + ["4 Approved, Lind / Ford, 3–2"],
  )
}

const marks: List<Text> = ["#. ", "#) ", "(#) ", "#: ", "# - ", "  #. ", "# "]

const entries: List<Text> = [
  "Apex $4,000",
  "Best, $5,000. Two weeks.",
  "Cole withdrew its bid",
  "Dunn\n   includes gates",
  "Ford asked about cost",
  "Moss recused",
]

type Entries = List<u8> where 1 <= it.size <= 7

test "a numbered list under an item is read as its bullets would be" (
  picks: Entries,
  mark: u8,
  is_after_motion: Bool,
  heading: u8,
) {
  var numbered = "", bulleted = ""
  for at, pick in picks {
    entry = entries[pick % entries.size]
    numbered.add("{marks[mark % marks.size].replace("#", "{at + 1}")}{entry}\n")
    bulleted.add("- {entry}\n")
  }

  opening = ["Item 4.", "Dog park fence", "Consent calendar", "Snowplow:"][heading % 4]
  (before, after) = if is_after_motion {
    ("Chen moved approval.\n", "Carried.")
  } else {
    ("", "Chen moved approval. Carried.")
  }

  [notes, plain] = [numbered, bulleted].map(it => "{lost_roof}\n{opening}\n{before}{it}{after}")
    else panic("there are two")
  expect (notes, actions(Review(short.with_members(notes))))
    == (notes, actions(Review(short.with_members(plain))))
}
