// What's said of a mover or a seconder, such as his ward, is neither his name nor his motion.
import ../../rules/meeting { Meeting }
import ../../rules/review { Review }
import ../../rules/summary { actions }
import ../../testing/agendas { short, top }
import ../../testing/read_back { expect_read }

test "a seconder's ward doesn't approve the item with that number" {
  expect_read(
    short.with_members("Item 3.\nMoved by Chen, seconded by Diaz (Ward 2). Carried 5-0."),
    ["3 Approved, Chen / Diaz, 5–0"],
  )
}

test "brackets after their names are left out of the movers" {
  notes = "Item 3.\nDiaz (Ward 2) moved approval, Ford (Ward 1) seconded. Carried 5-0."
  expect_read(short.with_members(notes), ["3 Approved, Diaz / Ford, 5–0"])
}

test "business in their brackets is still read, and is no part of a name" {
  (told, row) = each(
    ("Moved by Chen (Diaz seconded)", "3 Approved"),
    ("Moved by Chen, seconded by Diaz (to deny)", "3 Denied"),
    ("Moved by Chen, seconded by Diaz (Dog Park Fence)", "4 Approved"),
  )

  expect_read(short.with_members("Item 3. {told}. Carried."), ["{row}, Chen / Diaz"])
}

// "~" is a number that some item has.
const remarks: List<Text> = [
  "",
  " (Ward ~)",
  " (ward ~)",
  " [District ~]",
  " (Ward #~)",
  " (Ward No. ~)",
  " (District ~a)",
  " (2nd Ward)",
  " (Ward ~, by phone)",
  " (Mayor)",
  " (Parks Committee)",
  " (via Zoom)",
  " Ward ~",
  " of Ward ~",
]

// <C> and <D> are the mover and the seconder.
const forms: List<Text> = [
  "Moved by <C>, seconded by <D>.",
  "Moved by <C> and seconded by <D> that it be deferred.",
  "Moved by <C>\nSeconded by <D>\nTHAT the roof be refused.",
  "<C> moved approval, <D> seconded.",
  "<C> moved to table it. <D> seconded.",
  "Motion by <C> to approve, second by <D>.",
  "Motion to deny by <C>. Second: <D>.",
  "Chen/<D> to postpone.",
]

test "the summary is the same with a remark on a mover or a seconder as without" (
  picks: [u8; 4],
  has_members: Bool,
) {
  form = "Item 3.\n{forms[picks[0] % forms.size]} Carried 5-0."
  [first, second] = picks[1..3].map(pick => {
    remarks[pick % remarks.size].replace("~", "{picks[3] % 4 + 1}")
  }) else panic("there are two")

  notes = form.replace("<C>", "Chen{first}").replace("<D>", "Diaz{second}")
  plain = form.replace("<C>", "Chen").replace("<D>", "Diaz")
  listed = "{if has_members { top } else { "" }}\n{short.text}"
  expect (notes, actions(Review(Meeting { agenda: listed, notes })))
    == (notes, actions(Review(Meeting { agenda: listed, notes: plain })))
}

test "a ward's number names no item, wherever it is" {
  told = each("Complaints came from Ward #4", "Smith spoke for District 2a", "Ward No. 2b wrote")
  expect_read(
    short.with_members("Item 3. {told}. Chen moved approval. Carried. Consent approved."),
    ["2a Approved", "2b Approved", "2c Approved", "3 Approved, Chen"],
  )
}
