// A heading in capitals is read as it is with a colon.
import ../../rules/meeting { Meeting }
import ../../rules/review { Review }
import ../../rules/summary { summary_text }
import ../../testing/agendas { short, top }
import ../../testing/drawing { made_up }
import ../../testing/read_back { expect_read }

const lost_roof = "Item 3. Lind moved approval, Ford seconded. Failed 2-3."
const vote = "Chen moved approval, Diaz seconded. Carried 5-0."

test "a motion under an unlisted heading in capitals isn't on the item before it" {
  meeting = short.with_members("{lost_roof}\nSNOWPLOW RENTAL\n{vote}")
  expect_read(meeting, [
    "3 Motion failed, Lind / Ford, 2–3",
    " Approved, Chen / Diaz, 5–0",
    "not listed?",
  ])

  expect Review(meeting).items[6].title == "SNOWPLOW RENTAL"
}

test "a heading that could be under any item leaves the meeting where it is" {
  expect_read(short.with_members("{lost_roof}\nDISCUSSION\n{vote}"), [
    "3 Approved, Chen / Diaz, 5–0",
  ])
}

const befores: List<Text> = [
  "Item 3. Debated.",
  "Item 3. Lind moved approval, Ford seconded. Failed 2-3.",
  "Item 3. Lind moved approval, Ford seconded.",
  "ITEM 3\nMOVED BY LIND, SECONDED BY FORD\nFAILED 2-3",
  "Item 3. Lind moved approval. Failed.\nAyes: Lind, Ford\nNoes: Chen, Diaz, Moss",
  "Item 3. Lind moved approval. Failed 2-2.\nABSENT: MOSS",
  "Consent calendar",
]

const headings: List<Text> = [
  "SNOWPLOW ~",
  "5. ~ RENTAL",
  "RENTAL OF A USED ~ FOR THE WINTER - 2027",
  "NEW BUSINESS",
  "NEW BUSINESS: ~",
  "FAMILY LEAVE",
  "DISCUSSION",
  "FENCE",
  "DOG PARK FENCE",
]

test "a heading in capitals gives the summary that it gives with a colon" (
  picks: [u8; 2],
  letters: List<u8>,
  has_members: Bool,
) {
  heading = headings[picks[0] % headings.size].replace("~", made_up(letters).upper_ascii())
  listed = "{if has_members { top } else { "" }}\n{short.text}"
  [bare, marked] = ["", ":"].map(mark => Meeting {
    agenda: listed,
    notes: "{befores[picks[1] % befores.size]}\n{heading}{mark}\nChen moved approval. Carried.",
  }) else panic("there are two")

  expect (bare.notes, summary_text(Review(bare))) == (bare.notes, summary_text(Review(marked)))
}

test "a name, a vote or a sentence in capitals is no heading" {
  told = each(
    "FORD ASKED ABOUT COST",
    "MOSS ARRIVED 7:15",
    "CHEN PRESIDING",
    "NO QUESTIONS",
    "NOTE: THREE BIDS",
    "Chen moved approval. Failed.\nNoes:\nLUIS DIAZ\nPAT FORD\nEVA LIND\nItem 3.",
  )

  notes = "Item 3.\n{told}\n{vote}"
  for meeting in [short.with_members(notes), short.meeting(notes)] {
    expect_read(meeting, ["3 Approved, Chen / Diaz, 5–0"])
  }
}
