const titles: List<Text> = [
  "Minutes of December 8",
  "Minutes of December 15",
  "Library roof replacement",
  "Ordinance 2027-03: Mill Road speed limit",
  "Call to order",
  "Roll call",
  "Adjournment",
]

fn described(text: Str) -> List<Int> {
  known = titles.map(title => Title(Item { key: title, title }))
  best_titles(known, List.filled_by(known.size, at => at), words_of(text))
}

test "a title is found by its own words, in any form" {
  expect described("to replace the roof") == [2]
  expect described("the roof") == [2]
  expect described("Called to order at 7:02 pm") == [4]
  expect described("Roll call") == [5]
  expect described("Meeting adjourned") == [6]
  expect described("adopt 2027-03 with signs, paint and cameras") == [3]
}

test "a word or two in common isn't enough" {
  expect described("to buy library books") == []
  expect described("the Mill Road pothole repairs") == []
  expect described("to approve as presented") == []
}

test "a date tells two like titles apart, and otherwise both are given" {
  expect described("the minutes of December 15") == [1]
  expect described("the minutes") == [0, 1]
}
