import ../agenda/agenda { read_agenda }

const pasted = """
  1. Budget
  2. Consent calendar
     a. Minutes
     b. Bills and claims
     c. Tree trimming contract
  3. New business
     a. Library roof
     b. Dog park fence
  """

fn named(text: Str, current: Int? = none) -> Naming {
  Index(read_agenda(pasted).items).named(words_of(text), current)
}

test "items are named by number or by title" {
  expect named("Item 3a") == :these([4], true)
  expect named("the library roof") == :these([4], false)
  expect named("Item 3, the fence") == :these([5], true)
  expect named("the minutes and the bills and claims") == :these([1, 2], false)
  expect named("approve 3a with funds from item 1") == :these([4], true)
  expect named("a stop sign") == :nothing
}

test "the consent bundle" {
  for text in ["the consent calendar", "Consent", "Item 2", "consent as listed"] {
    expect named(text) == :consent_bundle([1, 2, 3])
  }

  expect named("consent item 2c") == :these([3], true)
  expect named("consent items 2a and 2b") == :these([1, 2], true)
  expect named("the remaining items") == :the_rest([1, 2, 3])
  expect named("to grant planning consent") == :nothing
  expect named("to transfer the fund balance") == :nothing
}

test "a doubt isn't settled by guessing" {
  expect named("Item 9") == :doubtful(none)
  expect named("Item 3") == :doubtful(4)
  expect named("Item 3", current: 5) == :these([5], true)
  expect named("Item 1, library roof") == :doubtful(0)
}

test "a clerk's own numbering gives way to the title" {
  expect named("1. Library roof") == :these([4], false)
}
