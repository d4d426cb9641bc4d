// A list of names ends at the next heading, though it has no full stop.
import ./creek { attendance, expect_read, passed, roof, voters, with_members }

const without_moss = "Present: Chen, Diaz, Ford, Lind. Absent: Moss."

test "the vote under a heading doesn't go to the item whose lists are above it" {
  failed = "{roof}\nMotion failed by the following vote:\nAYES: Ford, Lind\nNOES: Chen, Diaz"
  fence = "DOG PARK FENCE\n{passed}"
  expect_read(with_members("{failed}\nABSENT: Moss\n\n{fence}"), [
    "1 Noted",
    "4 Motion failed, Lind / Ford, 2–2",
    "5 Approved, Chen / Diaz, 4–0",
  ])

  expect_read(with_members("{failed}, Moss\nABSENT: None\n\n{fence}"), [
    "4 Motion failed, Lind / Ford, 2–3",
    "5 Approved, Chen / Diaz, 4–0",
  ])
}

test "the headings after the roll call are taken up" {
  headings = ["Roll Call", "Public Comment", "Consent Calendar"]
  is_in_capitals = each(false, true)
  (colon, gap) = (each("", ":"), each("\n\n", "\n"))
  [roll, comment, consent] = headings.map(
    it => "{if is_in_capitals { it.upper_ascii() } else { Text(it) }}{colon}"
  ) else panic("there are three")
  lists = "Present: Chen, Diaz, Ford, Lind\nAbsent: Moss"
  meeting = with_members("{roll}\n{lists}{gap}{comment}\nNone{gap}{consent}\n{passed}")
  expect_read(meeting, [
    "1 Noted",
    "2 Noted",
    "3a Approved, Chen / Diaz, 4–0",
    "3b Approved, Chen / Diaz, 4–0",
  ])

  expect voters(meeting, each("3a", "3b")) == "Ayes: Chen, Diaz, Ford, Lind. Absent: Moss."
}

test "members who are named under a heading aren't on the list above it" {
  lists = "Present: Chen, Diaz, Ford, Lind\nAbsent: Moss"
  meeting = with_members("{lists}\nLibrary Roof\nChen/Diaz\nApproved 4-0")
  expect attendance(meeting) == without_moss
  expect_read(meeting, ["1 Noted", "4 Approved, 4–0"])
}

test "a list may run over blank lines and other people's names" {
  list = "Present: Mayor Chen\nLuis Diaz\nClerk Okafor\nPat Ford\n\nEva Lind"
  meeting = with_members("{list}\nNew Business\nLibrary Roof\n{passed}")
  expect attendance(meeting) == without_moss
  expect_read(meeting, ["1 Noted", "4 Approved, Chen / Diaz, 4–0"])
}
