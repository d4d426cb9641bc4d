// Lists of ayes and noes are a vote, with a verdict beside them or without one.
import ../../testing/agendas { with_comment }
import ../../testing/read_back { expect_read, reading_of, voters }
import ../../testing/sentences { roof }

const postponing = "Chen moved to postpone, Diaz seconded."
const amending = "Chen moved to amend to add a warranty, Diaz seconded."
const four_to_one = "Ayes: Chen, Diaz, Ford, Lind\nNoes: Moss"

fn expect_either_way(notes: Str, expected: [Text]) {
  expect_read(each(with_comment.with_members(notes), with_comment.meeting(notes)), expected)
}

test "lists with no verdict are counted" {
  expect_either_way("{roof}\n{four_to_one}", ["4 Approved, Lind / Ford, 4–1"])
  expect_either_way("{roof}\nAyes: Ford, Lind\nNoes: Chen, Diaz, Moss", [
    "4 Motion failed, Lind / Ford, 2–3",
  ])
}

test "a motion to postpone that loses by its lists doesn't get the main motion's verdict" {
  notes = """
    {roof}
    {postponing}
    Ayes: Chen, Diaz
    Noes: Ford, Lind, Moss
    Main motion:
    Ayes: Ford, Lind, Moss
    Noes: Chen, Diaz
    Motion carried.
    """.replace("Ayes", each("Ayes", "Roll call: Ayes", "Roll call:\nAyes"))
  expect_read(with_comment.with_members(notes), ["4 Approved, Lind / Ford, 3–2"])
  expect voters(with_comment.with_members(notes), "4")
    == "Ayes: Ford, Lind, Moss. Noes: Chen, Diaz."
  expect_read(with_comment.meeting(notes), ["4 Approved, Lind / Ford"])
}

test "an amendment's lists and verdict are one vote, and the main motion's lists are the next" {
  lists = "Ayes: Chen, Diaz, Ford\nNoes: Lind, Moss"
  vote = each(Text(lists), "Motion carried.\n{lists}", "{lists}\nMotion carried.")
  amended = "{roof}\n{amending}\n{vote}"
  expect_either_way(amended, [])

  notes = "{amended}\nMain motion as amended:\n{four_to_one}"
  expect_either_way(notes, ["4 Approved as amended, Lind / Ford, 4–1"])
  expect voters(with_comment.with_members(notes), "4")
    == "Ayes: Chen, Diaz, Ford, Lind. Noes: Moss."
}

const names: List<Text> = ["Chen", "Diaz", "Ford", "Lind", "Moss"]

type Layout = lines | one_line | semicolons | noes_first | columns | wrapped | one_by_one
type Telling = untold | before | after | announced

// Chen votes aye, since lists with no ayes aren't counted.
data Division { are_ayes: [Bool; 4], layout: Layout, telling: Telling, is_called: Bool }
data Step { is_amendment: Bool, division: Division }
type Steps = List<Step> where it.size <= 3

fn Division.side(self, is_aye: Bool) -> List<Text> {
  [0, 1, 2, 3, 4]
    .filter(member => (member == 0 or @are_ayes[member - 1]) == is_aye)
    .map(member => copy names[member])
}

fn Division.carries(self) -> Bool { @side(true).size >= 3 }

fn Division.written(self) -> Text {
  (ayes, noes) = (@side(true), if @side(false).is_empty() { ["None"] } else { @side(false) })
  (aye_line, no_line) = ("Ayes: {ayes.join(", ")}", "Noes: {noes.join(", ")}")
  lists = match @layout {
    :lines => "{aye_line}\n{no_line}\nAbsent: None"
    :one_line => "{aye_line}. {no_line}."
    :semicolons => "Ayes: {ayes.join("; ")}; Noes: {noes.join("; ")}"
    :noes_first => "{no_line}\n\n{aye_line}"
    :columns => "AYES:\n{ayes.join("\n")}\nNOES:\n{noes.join("\n")}"
    :wrapped => "Ayes: {ayes.join(",\n")}\nNoes: {noes.join(",\n")}"
    :one_by_one => names.map(it => "{it} - {if ayes.has(it) { "yes" } else { "no" }}").join("\n")
  }

  roll = if @is_called { "Roll call:\n{lists}" } else { lists }
  verdict = "Motion {if @carries() { "carried" } else { "failed" }}"
  match @telling {
    :untold => roll
    :before => "{verdict}.\n{roll}"
    :after => "{roll}\n{verdict}."
    :announced => "{verdict} by the following vote:\n{roll}"
  }
}

test "however its votes are laid out, an item gets the outcome and voters of the last" (
  steps: Steps,
  main: Division?,
  speaks_of_main: Bool,
) {
  var notes = Text(roof), outcome = "Approved", deciding = main
  for step in steps {
    notes.add(
      "\n{if step.is_amendment { amending } else { postponing }}\n{step.division.written()}"
    )
    if not step.division.carries() { continue }
    outcome = if step.is_amendment { "Approved as amended" } else { "Postponed" }
    if not step.is_amendment {
      deciding = step.division
      break
    }
  }

  if outcome != "Postponed" and main is some(division) {
    notes.add("\n{if speaks_of_main { "On the main motion:\n" } else { "" }}{division.written()}")
    if not division.carries() { outcome = "Motion failed" }
  }

  notes.add("\n\nDOG PARK FENCE\nChen/Diaz\nApproved 5-0")
  for meeting in [with_comment.with_members(notes), with_comment.meeting(notes)] {
    rows = reading_of(meeting).map(row => Text(row.cut(',').0)).join("; ")
    expect (notes, rows)
      == (notes, "{if deciding is none { "" } else { "4 {outcome}; " }}5 Approved")
  }

  division = deciding else return
  lists = [("Ayes", division.side(true)), ("Noes", division.side(false))]
    .filter(list => not list.1.is_empty())
    .map(list => "{list.0}: {list.1.join(", ")}.")
  expect (notes, voters(with_comment.with_members(notes), "4")) == (notes, lists.join(" "))
}

const three_to_two = "Ayes: Chen, Diaz, Ford\nNoes: Lind, Moss"
const two_to_three = "Ayes: Chen, Diaz\nNoes: Ford, Lind, Moss"

test "however an amendment's verdict is worded, it and the lists don't pass the main motion" {
  verdict = each(
    "Amendment carried.",
    "Motion to amend carried.",
    "Motion to approve the roof with a warranty carried.",
    "Warranty approved.",
    "Carried (Chen/Diaz).",
    "Motion carried 3-2, Lind and Moss opposed.",
    "Vote: 3-2. Motion carried.",
  )

  talk = each(
    "",
    "Moss arrived.\n",
    "Lind and Moss voted no.\n",
    "Ford voted yes because of leaks.\n",
    "Ford said the main motion was weak.\n",
    "The votes were as follows:\n",
  )

  vote = each("{three_to_two}\n{talk}{verdict}", "{verdict}\n{talk}{three_to_two}")
  notes = "{roof}\n{amending}\n{vote}"
  expect_either_way(notes, [])
}

// The rows and the questions, without the movers. A Members line makes no difference to them.
fn after_roof(notes: Str) -> Text {
  [listed, unlisted] = [
    with_comment.with_members("{roof}\n{notes}"),
    with_comment.meeting("{roof}\n{notes}"),
  ].map(meeting => reading_of(meeting).join("; ").replace(", Lind / Ford", ""))
    else panic("there are two")
  expect listed == unlisted
  listed
}

test after_roof {
  "{amending}\n{three_to_two}\nMotion as amended carried 5-0." => "4 Approved as amended, 5–0"
  "{amending}\nCarried 3-2.\n{four_to_one}"       => ""
  "{amending}\nCarried 3-2.\nBack to the main motion.\n{four_to_one}" => "4 Approved as amended, 4–1"
  "{amending}\nAyes: Chen, Diaz, Ford\nMotion carried.\nNoes: Lind, Moss" => ""
  "{amending}\nAyes: Chen, Diaz, Ford\nNoes: Ford, Moss\nMotion carried." => ""
  "{amending}\nVote: 3-2\n{three_to_two}\nMotion carried.\n{four_to_one}" => "4 Approved as amended, 4–1"
  "{amending}\nNo second.\n{four_to_one}"         => "4 Approved, 4–1"
  "{postponing}\n{two_to_three}\nMotion carried." => ""
  "{postponing}\n{two_to_three}\nMain motion:\nCarried 3-2." => "4 Approved, 3–2"
  "{postponing}\n{two_to_three}\nMotion to approve carried 3-2." => "4 Approved, 3–2"
  "{postponing}\nAyes: None\nNoes: Chen, Diaz, Ford\n{four_to_one}" => "4 Approved, 4–1; loose end?"
  "{postponing}\nMain motion:\n{four_to_one}"     => "4 Approved, 4–1; loose end?"
  "{two_to_three}\nChen moved to reconsider.\n{three_to_two}\n{four_to_one}" => "4 Approved, 4–1"
  "{two_to_three}\nChen moved to reconsider. Carried.\n{three_to_two}" => ""
  "Ford: ten-year warranty\n{three_to_two}\nMain motion:\n{two_to_three}\nMotion failed." => ""
  "Ford: ten-year warranty\n{three_to_two}\nAmendment carried." => "loose end?"
  "Ford: ten-year warranty\n{three_to_two}\nWarranty approved." => ""
  "{amending}\n{three_to_two}\nRoll call.\nCarried.\nLind voted no." => ""
  "{postponing}\nMain motion:\n{four_to_one}\nCarried 4-1." => "4 Approved, 4–1; loose end?"
  "{amending}\nMain motion:\n{four_to_one}\nMain motion carried 4-1." => "4 Approved, 4–1; loose end?"
  "{three_to_two}\n{two_to_three}"                => "4 Approved, 3–2; loose end?"
  "Main motion carried 4-1.\nVote on the main motion:\n{four_to_one}" => "4 Approved, 4–1"
  "{four_to_one}\nRoof approved 4-1."             => "4 Approved, 4–1"
  "{four_to_one}\nFence approved 5-0."            => "4 Approved, 4–1; 5 Approved, 5–0"
  "{four_to_one}\nNo further business.\nMotion to adjourn carried." => "4 Approved, 4–1"
  "{four_to_one}\nDog Park Fence\nIn favor: Smith, Jones" => "4 Approved, 4–1"
  "Ford opposed.\n{four_to_one}"                  => "4 Approved, 4–1"
  "Those in favor: Chen, Diaz & Ford\nLind and Moss opposed" => "4 Approved, 3–2"
  "AYES: Chen, Diaz NOES: Ford, Lind, Moss"       => "4 Motion failed, 2–3"
  "Ayes: Chen, Diaz, Ford, Lind, Moss\nNoes:\nAbstain:" => "4 Approved, 5–0"
  "Chen aye, Diaz aye, Moss no"                   => "4 Approved, 2–1"
  "Chen and Diaz in favor."                       => ""
  "AYES:\nChen\nNOES:\nDiaz\nFord"                => "4 Motion failed, 1–2"
  "Ayes: Chen, Diaz\nNoes: Ford\nLind\nMoss"      => "4 Motion failed, 2–3"
  "Chen yes."                                     => ""
  "Ayes: Chen, Diaz\nThe rest no"                 => ""
  "Ayes: Chen, Diaz\nNoes:\nthe other three"      => ""
  "Ayes: Chen, Diaz\nNoes: Ford, Lind and Moss because of the cost" => ""
  "Straw poll:\n{three_to_two}"                   => ""
  "Planning Commission approved it by the following vote:\nAyes: Smith, Jones\nNoes: Lee" => ""
}

test "with no Members line, a last line that may be a title isn't counted as a no" {
  expect_read(with_comment.meeting("{roof}\n{three_to_two}\nSnowplow Rental"), [
    "4 Approved, Lind / Ford, 3–2",
  ])
}

test "an absence that's listed with the voters doesn't go back to the start of the meeting" {
  (ayes, absent) = ("Ayes: Chen, Diaz, Ford, Lind", "Absent: Moss")
  lists = each("{ayes}\n{absent}", "{absent}\n{ayes}")
  meeting = with_comment.with_members("Minutes approved 5-0.\n{roof}\n{lists}")
  expect voters(meeting, "3a") == "Ayes: Chen, Diaz, Ford, Lind, Moss."
  expect voters(meeting, "4") == "Ayes: Chen, Diaz, Ford, Lind. Absent: Moss."
}
