// A calendar's vote approves no item that was taken out of it.
import ../../rules/review { Review }
import ../../testing/agendas { short }
import ../../testing/read_back { expect_read }

const moved = "Chen moved the consent calendar, Diaz seconded."

fn approved(items: [Str]) -> List<Text> {
  items.map(number => "{number} Approved, Chen / Diaz, 5–0")
}

test "a list of pulls goes on past a semicolon" {
  meeting = short.with_members("Pulled by Diaz: bills; tree contract.\n{moved} Carried 5-0.")
  expect_read(meeting, approved(["2a"]))
  expect Review(meeting).fates[2..4] == [:unresolved(:pulled), :unresolved(:pulled)]
  expect Review(meeting).carried_over().has(2) and Review(meeting).carried_over().has(3)
}

test "the exception to no pulls is a pull" {
  meeting = short.with_members("No items pulled except the tree contract.\n{moved} Carried 5-0.")
  expect_read(meeting, approved(["2a", "2b"]))
  expect Review(meeting).fates[3] == :unresolved(:pulled)
}

test "an amendment to postpone an item pulls it, if it carries" {
  amended = "{moved} Ford moved to amend to postpone the tree contract, Lind seconded."
  meeting = short.with_members("{amended} Carried 3-2. Main motion carried 5-0.")
  expect_read(meeting, approved(["2a", "2b"]))
  expect Review(meeting).fates[3] == :unresolved(:pulled)
  expect_read(
    short.with_members("{amended} Failed 2-3. Main motion carried 5-0."),
    approved(["2a", "2b", "2c"]),
  )
}

test "talk after a pull takes nothing more out" {
  told = each(
    "Diaz pulled 2b; the minutes were fine.",
    "Diaz pulled 2b; no questions on the minutes.",
    "Diaz pulled 2b; 2c stayed in.",
    "All except 2a and 2c were pulled.",
    "No items pulled but Ford asked about cost. Diaz pulled 2b.",
  )

  expect_read(short.with_members("{told} {moved} Carried 5-0."), approved(["2a", "2c"]))
}

test "a motion may say that no items were pulled but one" {
  notes = "Chen moved consent with no items pulled except 2c, Diaz seconded. Carried 5-0."
  expect_read(short.with_members(notes), approved(["2a", "2b"]))
}

test "she's asked what an amendment puts off, if the page can't find it" {
  notes = "{moved} Ford moved to amend to postpone the Apex deal. Carried. Carried."
  expect Review(short.with_members(notes)).fates[1..4]
    .all(fate => fate == :unresolved(:maybe_pulled))
}

const numbers: List<Text> = ["2a", "2b", "2c"]
const titles: List<Text> = ["minutes", "bills", "tree contract"]
const joints: List<Text> = ["; ", "; and ", ";\n", ", ", ",\n", " and ", " and\n"]

// "~" stands for the items that are taken out, and "^" for those that stay.
const before_motion: List<Text> = [
  "Pulled by Diaz: ~.",
  "Diaz pulled ~.",
  "Removed from consent: ~.",
  "No items pulled except ~.",
  "Nothing was pulled, other than ~.",
  "None were removed but ~.",
  "Diaz pulled all items except ^.",
]

const amendments: List<Text> = [
  "to amend to postpone ~",
  "to amend the motion to defer ~ until February",
  "to amend by tabling ~",
  "to amend to refer ~ to staff",
  "to amend to deny ~",
  "to amend to hold ~",
  "to amend to send ~ back to staff",
  "an amendment that ~ be postponed",
]

test "the calendar's vote approves just the items that stayed in, however the others left" (
  is_out: [Bool; 3],
  is_by_number: Bool,
  is_amended: Bool,
  picks: [u8; 2],
) {
  names = if is_by_number { numbers } else { titles.map(title => "the {title}") }
  (out, kept) = ([0, 1, 2].filter(at => is_out[at]), [0, 1, 2].filter(at => not is_out[at]))
  if out.is_empty() or kept.is_empty() { return }

  notes = if is_amended {
    wording = amendments[picks[0] % amendments.size].replace(
      "~",
      out.map(at => copy names[at]).join(" and "),
    )
    "{moved} Ford moved {wording}, Lind seconded. Carried 3-2. Main motion carried 5-0."
  } else {
    joint = joints[picks[1] % joints.size]
    told = before_motion[picks[0] % before_motion.size]
      .replace("~", out.map(at => copy names[at]).join(joint))
      .replace("^", kept.map(at => copy names[at]).join(joint))
    "{told}\n{moved} Carried 5-0."
  }

  expect_read(short.with_members(notes), approved(kept.map(at => numbers[at][..])))
  expect out.all(at => Review(short.with_members(notes)).fates[at + 1] == :unresolved(:pulled))
}
