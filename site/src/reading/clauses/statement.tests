import ../words/words { words_of, written }

fn read(text: Str) -> Statement { read_statement(Place { line: 0, clause: 0 }, words_of(text)) }

// The mover, the seconder and the wording.
fn motion(text: Str) -> Text? {
  statement = read(text)
  "{statement.mover}|{statement.seconder else "?"}|{written((try statement.proposal).words)}"
}

test "the ways that clerks write a motion" {
  for text in [
    "Chen moved to buy a van, Diaz seconded",
    "Chen moved to buy a van, Diaz 2nd, carried 5-0",
    "Chen moved and Diaz seconded to buy a van",
    "Moved by Chen, seconded by Diaz, to buy a van",
    "Motion by Chen, second Diaz, to buy a van (5-0)",
    "Motion to buy a van by Chen, 2nd by Diaz",
    "Chen made a motion to buy a van, seconded by Diaz",
    "Proposed Chen, seconded Diaz, to buy a van",
    "Chen/Diaz to buy a van",
    "M/S Chen/Diaz to buy a van",
    "MSC (Chen/Diaz) to buy a van",
    "Motion to buy a van (Chen/Diaz)",
  ] {
    expect (text, motion(text)) == (text, some("Chen|Diaz|to buy a van"))
  }

  expect motion("Mayor Peña moved approval") == "Mayor Peña|?|approval"
  expect motion("chen moved approval, diaz seconded") == "chen|diaz|approval"
  expect motion("Chen moved the second reading") == "Chen|?|the second reading"
}

test "a decision with no mover is a motion that carried" {
  for text in [
    "Council voted 4-1 to buy a van",
    "It was agreed to buy a van",
    "RESOLVED to buy a van",
  ] {
    expect motion(text) == "|?|to buy a van"
    expect read(text).result?.verdict == :carried
  }

  expect motion("Council directed staff to get bids") == "|?|directed staff to get bids"
}

test "these aren't motions" {
  for text in [
    "Moved on to item 7",
    "Item 7 moved up",
    "She said she moved to town in May",
    "Discussion on the motion to approve",
    "Motion carried",
    "Motion: carried",
    "Main motion as amended carried 5-0",
    "Chen withdrew her motion to approve",
    "The proposed budget is balanced",
    "Proposed budget",
    "Parks/Recreation",
    "Ford agreed to look into it",
  ] {
    expect (text, motion(text)) == (text, none)
  }
}

test "any talk of an amendment may be one" {
  expect read("Ford wants an amendment on cost").proposal?.is_amendment == true
  expect read("Amendment by Ford to cap the cost").proposal?.is_amendment == true
  expect motion("Amendment by Ford to cap the cost") == "Ford|?|to cap the cost"
}

test "what comes before a motion is its topic" {
  expect written(read("Item 7, roof: Chen moved approval").topic) == "Item 7, roof"
}
