import ../../rules/division { Count }
import ../words/words { words_of, written }

fn result_of(text: Str, from: Size = 0) -> Result? { find_result(words_of(text), from)?.result }
fn verdict_of(text: Str, from: Size = 0) -> Verdict? { result_of(text, from)?.verdict }

test "a count is read however it's written" {
  for text in ["Carried 4-1", "4 to 1", "Vote: Ayes 4, Nays 1", "4 in favor, 1 against, carried"] {
    expect result_of(text)?.tally?.margin == :figures("4–1", Count { ayes: 4, noes: 1 })
  }

  expect result_of("Passed 4-0-1 (Ford abstained)")?.tally?.margin
    == :figures("4–0–1", Count { ayes: 4, noes: 0, abstentions: 1 })
  expect result_of("Unanimously approved")?.tally?.margin == :unanimous
  expect result_of("Carried 5-none")?.tally?.margin == :figures("5–none", none)
  expect result_of("Vote 3-3")?.tally?.has_majority == false
  expect result_of("Items 3-5 approved")?.tally is none
}

test "verdicts" {
  expect verdict_of("Motion carries") == :carried
  expect verdict_of("The motion did not pass") == :failed
  expect verdict_of("Failed for lack of a second") == :died
  expect verdict_of("Council approved the budget") == :became(:approved)
  expect verdict_of("Item 7 carried over to May") == :became(:postponed)
  expect verdict_of("Hearing continued to May 4") == :became(:postponed)
  expect verdict_of("Postponed indefinitely") == :became(:dropped)
}

test "talk about a decision isn't one" {
  for text in [
    "Staff said the pump failed",
    "The failed pump needs work",
    "Planning commission approved it 5-0",
    "It will be approved in May",
    "The grant was approved by the state",
    "Discussion continued",
    "Chen noted the cost",
    "Ford agreed that it's costly",
    "The pool is open 9-5 on weekdays",
  ] {
    expect result_of(text) is none
  }
}

test "a result says which motion it's about" {
  for text in [
    "Amendment carried",
    "Amendment to the main motion carried",
    "Amendment as amended passed",
    "Carried 4-1 on the amendment",
    "Ford withdrew his amendment",
  ] {
    expect result_of(text)?.about == :amendment
  }

  for text in [
    "Main motion carried",
    "Amended motion passed",
    "Motion with the amendment carried",
  ] {
    expect result_of(text)?.about == :main
  }

  expect result_of("Carried")?.about is none
}

test "a motion's own words aren't its result" {
  for text in ["Moved to fix the pump that failed", "Moved to use the plan adopted in 2019"] {
    expect result_of(text, from: 2) is none
  }

  found = find_result(words_of("Moved to fix the failed pump, motion carried 5-0"), 2)
  expect found?.result.verdict == :carried
  expect found.map(it => written(it.rest)) == "Moved to fix the failed pump"
}
