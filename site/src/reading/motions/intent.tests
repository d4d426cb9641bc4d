import ../words/words { words_of }

fn intent(text: Str) -> Intent { intent_of(words_of(text)) }

test "a motion's verb says what it would do" {
  expect intent("to approve the picnic table") == Intent { purpose: :main }
  expect intent("not to approve it") == Intent { purpose: :main, aim: :denied }
  expect intent("that the application be refused") == Intent { purpose: :main, aim: :denied }
  expect intent("to table item 7") == Intent { purpose: :delay, aim: :tabled }
  expect intent("to table it indefinitely") == Intent { purpose: :delay, aim: :dropped }
  expect intent("to continue the rezoning to May") == Intent { purpose: :delay, aim: :postponed }
  expect intent("to take item 7 from the table").purpose == :reopening
  expect intent("to strike the last line").purpose == :amendment
  expect intent("to amend the agenda").purpose == :procedure
  expect intent("to close the public hearing").purpose == :procedure
}

test "any other verb makes a motion that isn't plain" {
  expect intent("to buy a picnic table") == Intent { purpose: :main, is_plain: false }
  for text in ["to continue funding the shelter", "to close Elm Street", "to hold a fair"] {
    expect intent(text)
      == Intent { purpose: :main, aim: :resolved, is_plain: false, is_vague: true }
  }
}

test "an approval is still one, whatever else it goes on to say" {
  approval = each("to approve it", "to award it to Apex", "to hire Apex", "that Apex be hired")
  rider = each(
    "and hear an update at the next meeting",
    "with a report at a future meeting",
    "and that the cost not be over $40,000",
    "and put the gutters on hold",
  )

  read = intent("{approval} {rider}")
  expect (approval, rider, read.purpose, read.aim) == (approval, rider, :main, :approved)
}

test "a refusal denies the item only if it's a refusal to approve it" {
  (verb, done) = each(("approve", "approved"), ("grant", "granted"), ("award", "awarded"))
  expect intent(each("not to {verb} it", "that it not be {done}")).aim == :denied

  (other, undone) = each(("postpone", "postponed"), ("table", "tabled"), ("refer", "referred"))
  expect intent(each("not to {other} it", "that it not be {undone}")).purpose == :procedure
  expect intent("not to rethink it").is_vague
  expect intent("to {each("adopt", "enact")} a rule that dogs not be allowed").aim == :approved
}

test "to lay something is to table it only if it's laid on the table" {
  expect intent(each("to lay it on the table", "to lay the roof aside")).aim == :tabled
  expect intent(each("to lay a new roof", "to lay off two workers")).is_vague
  expect intent("to fix it at a later date").aim == :postponed
}
