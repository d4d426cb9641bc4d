import ./words { words_of }

fn intent(text: Str) -> Intent { intent_of(words_of(text)) }

test "a motion's verb says what it would do" {
  expect intent("to approve the picnic table") == Intent { purpose: :main }
  expect intent("not to approve it") == Intent { purpose: :main, aim: :denied }
  expect intent("that the application be refused") == Intent { purpose: :main, aim: :denied }
  expect intent("to table item 7") == Intent { purpose: :delay, aim: :tabled }
  expect intent("to table it indefinitely") == Intent { purpose: :delay, aim: :dropped }
  expect intent("to continue the rezoning to May") == Intent { purpose: :delay, aim: :postponed }
  expect intent("to take item 7 from the table").purpose == :reopening
  expect intent("to strike the last line").purpose == :amendment
  expect intent("to amend the agenda").purpose == :procedure
  expect intent("to close the public hearing").purpose == :procedure
}

test "any other verb makes a motion that isn't plain" {
  expect intent("to buy a picnic table") == Intent { purpose: :main, is_plain: false }
  for text in ["to continue funding the shelter", "to close Elm Street", "to hold a fair"] {
    expect intent(text)
      == Intent { purpose: :main, aim: :resolved, is_plain: false, is_vague: true }
  }
}
