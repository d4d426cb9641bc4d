// Two figures decide a motion only where nothing suggests that they mean something else.
import ../../testing/agendas { short }
import ../../testing/drawing { made_up }
import ../../testing/read_back { expect_read }
import ../../testing/sentences { moved }

test "figures that aren't a passing vote don't approve the item" {
  expect_read(short.meeting("{moved} Motion does not pass, 3-2."), [
    "3 Motion failed, Chen / Diaz, 3–2",
  ])
  doubtful = each(
    "Straw poll, 3-2.",
    "Vote 3-2, four needed.",
    "Ordinance 27-03.",
    "Vote 2-2. Mayor broke the tie in favor.",
  )

  expect_read(short.meeting("{moved} {doubtful}"), [])
}

test "a count with no verdict decides nothing after words that the page doesn't know" (
  letters: List<u8>,
) {
  word = made_up(letters)
  lead = each("Motion {word}ed,", "{word} poll,", "The roof did not {word},", "Motion {word}ed")
  expect_read(short.meeting("{moved} {lead} ({each("3-2", "2-3")})."), [])
}

test "nor does one that may have needed more than a majority, or a tie that was broken" {
  (count, more) = each(
    ("3-2", each("four needed", "two-thirds required", "short of a supermajority")),
    ("2-2", each("mayor broke the tie", "chair's casting vote in favor", "tie broken by Lee")),
  )

  told = "{moved} Vote {count}{each(",", ".", ";")} {more}."
  expect_read(short.meeting(told), [])
  expect_read(short.meeting("{told} Motion failed."), [
    "3 Motion failed, Chen / Diaz, {count.replace("-", "–")}",
  ])
}

test "a count still decides beside talk of the vote, the item or its voters" {
  vote = each(
    "After debate, 4-1.",
    "Roof, 4-1.",
    "4-1, Ford dissenting.",
    "On a voice vote, 4-1.",
    "There being no further discussion, 4-1.",
    "Vote 4-1. Permit needed first.",
  )
  expect_read(short.meeting("{moved} {vote}"), ["3 Approved, Chen / Diaz, 4–1"])
}

test "a resolution's number is never a count" (year: u8, serial: u8) {
  number = "{10 + year % 90}-{serial % 100}"
  name = "{each("Resolution", "Ordinance No.", "Res.")} {number}"
  expect_read(short.meeting("{moved} {name}."), [])
  expect_read(short.meeting("{moved} Carried. {name}."), ["3 Approved, Chen / Diaz"])
  expect_read(short.meeting("Chen moved to approve item 3 by {name}, carried."), [
    "3 Approved, Chen",
  ])
  expect_read(short.meeting("{moved} Vote on the ordinance 12-3."), [
    "3 Approved, Chen / Diaz, 12–3",
  ])
}
