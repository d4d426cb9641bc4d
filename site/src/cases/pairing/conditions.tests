// A motion isn't on an item that's only in its condition.
import ../../rules/meeting { Meeting }
import ../../testing/agendas { long }
import ../../testing/read_back { expect_read, reading_of }
import ../../testing/sentences { approved, carried }

test "a condition doesn't take the motion" {
  wording = each("to approve per the staff report", "to approve subject to item 6 passing")
  expect_read(long.meeting("Item 4. {carried(wording)}"), [approved("4")])
}

test "a motion comes to the same with a condition as without it" {
  item = each("item 6", "the budget amendment", "the staff report", "3c", "items 5, 6 and 7")
  condition = each(
    "{each("per", "as per", "in line with", "based on", "in light of")} {item}",
    "{each("subject to", "contingent on", "conditional upon")} {item} passing",
    "{each("if", "provided", "once", "unless", "on condition that", "so long as")} {item} goes through",
    "{each("if", "provided", "once")} item 6 {each("passes", "is approved")}",
    "with funds from {item}",
  )

  (before, after) = each(
    ("Item 4. Chen moved to approve ", ", Diaz seconded. Carried 4-1."),
    ("Item 4. Chen moved approval, ", ", Diaz seconded. Carried 4-1."),
    ("Item 4: Chen moved to deny ", ". Carried 4-1."),
    ("Chen moved to approve the roof ", ". Failed 2-3."),
    ("Item 4. Chen moved to award the roof to Apex ", ". Carried 4-1."),
    ("Item 4. Ford moved approval. Chen moved to approve ", ". Carried 4-1."),
    ("Item 4. Chen moved, ", ", to approve. Carried 4-1."),
    ("Item 4. ", ", Chen moved approval. Carried 4-1."),
    ("Item 4. Approved, ", ", 4-1."),
    ("Item 4. ", ", approved 4-1."),
  )

  expect_read(
    long.meeting("{before}{condition}{after}"),
    reading_of(long.meeting("{before}{after.trim_prefix(",")}")),
  )
}

test "what follows a bare approval only qualifies it" {
  wording = each(
    "as recommended in the staff report",
    "after item 6 passes",
    "pending item 6",
    "using item 6 funds",
    "with the same contractor as item 5",
    "subject to the budget passing",
  )

  expect_read(long.meeting("Item 4. {carried("to approve {wording}")}"), [approved("4")])
  expect_read(long.meeting("Item 4. Approved per the staff report, 4-1."), ["4 Approved, 4–1"])
  expect_read(long.meeting("Item 4. Chen/Diaz to approve. Approved per the staff report, 4-1."), [
    approved("4"),
  ])
}

test "words like a condition's may lead to the motion's own item" {
  for (wording, number) in [
    ("to proceed with item 5", "5"),
    ("to approve pending bills", "3b"),
    ("to approve once more item 5", "5"),
    ("to approve, subject to legal review, item 5", "5"),
  ] {
    expect_read(long.meeting(carried(wording)), [approved(number)])
  }

  expect_read(long.meeting("Item 4. {carried("to hire Apex per item 4")}"), [approved("4")])
  expect_read(long.meeting("Per staff item 5 approved 5-0."), ["5 Approved, 5–0"])
  notes = carried("to approve per diem rates")
  expect reading_of(Meeting { agenda: "1. Per diem rates", notes }) == [approved("1")]
}
