// Only the body that's meeting decides its items.
import ../../reading/words/words { capitalized }
import ../../rules/meeting { Meeting }
import ../../testing/agendas { short }
import ../../testing/drawing { made_up, pick }
import ../../testing/read_back { reading_of }
import ../../testing/sentences { moved }

fn read(notes: Str, top: Str = "") -> List<Text> {
  reading_of(Meeting { agenda: "{top}\n{short.text}", notes })
}

test "the Library Board's vote approves nothing, unless it's the Library Board's meeting" {
  told = "Item 3. The Library Board approved, 5-0."
  expect read(told) == []
  expect read("{told}\nChen moved to postpone, Diaz seconded. Carried 4-1.")
    == ["3 Postponed, Chen / Diaz, 4–1"]
  expect read(told, top: "Alder Creek Library Board") == ["3 Approved, 5–0"]
}

fn body_named(letters: [u8], which: Int) -> Text {
  name = capitalized(made_up(letters))
  pick(["{name} Board", "{name} and Arts Commission", "{name} committee", "Board of {name}"], which)
}

test "whatever another body decided, the item gets only what the council gives it" (
  letters: List<u8>,
  which: u8,
) {
  body = body_named(letters, which)
  verb = pick(["approved", "denied", "tabled", "adopted", "rejected"], which / 4)
  told = each(
    "The {body} {verb}{each("", ", 5-0", " it 5-0", ". Vote 5-0", " it.\n5-0")}.",
    "{body}: {verb} 5-0.",
    "The {body} met and {verb} the roof (5-0).",
    "The {body} voted to approve, 5-0.",
    "{capitalized(verb)} 5-0 {each("by the", "in")} {body}.",
  )

  (before, after) = each(
    ("Item 3.", ""),
    ("Item 3.", "Chen moved to postpone. Carried 4-1."),
    (moved, "Failed 2-3."),
  )

  notes = "{before} {told}\n{after}"
  top = pick(["", "Town Council", "Town Council\nGuests: {body}", "{body} Room"], which / 20)
  expect (notes, read(notes, top)) == (notes, read("{before}\n{after}"))
}

test "nor is its vote taken from the middle of a motion" {
  grounds = each(", which the Library Board approved 5-0", " as the Parks Committee did, 5-0")
  expect read("Item 3. Chen moved to approve the roof{grounds}. Failed 2-3.")
    == ["3 Motion failed, Chen, 2–3"]
}

test "the body that's meeting decides as the council does" (letters: List<u8>, which: u8) {
  body = body_named(letters, which)
  top = pick(
    [
      "Alder Creek {body}",
      "Agenda\nMeeting of the {body}, May 4",
      "Town Council and {body}",
      "Town Council\n{body} meeting",
    ],
    which / 4,
  )

  verdict = each("approved, 5-0", "denied it 4-1", "tabled it", "voted 4-1 to approve")
  before = each("Item 3.", moved)
  expect (top, read("{before} The {body} {verdict}.", top))
    == (top, read("{before} The council {verdict}."))
}

test "a body that's only spoken of takes nothing from the council's vote" {
  expect read("Item 3: {each("the board", "the full Board")} approved, 5-0.") == ["3 Approved, 5–0"]
  expect read("Item 3. Referred to the Library Board, 5-0.") == ["3 Referred, 5–0"]
  expect read("Item 3. Motion to refer it to the Library Board carried 5-0.") == ["3 Referred, 5–0"]
  expect read("{moved} The Library Board liked it, motion carried 4-1.")
    == ["3 Approved, Chen / Diaz, 4–1"]

  notes = each("Library Board appointments approved 5-0.", "Library Board: approved 5-0.")
  expect reading_of(Meeting { agenda: "1. Library Board appointments", notes })
    == ["1 Approved, 5–0"]
}
