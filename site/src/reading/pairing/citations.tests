import ../words/words { words_of }

const labels: List<Text> = ["1", "2", "3", "4a", "4b", "4c", "4d", "5a", "5b", "6.1"]

// A number that could mean several items gives them with slashes between.
fn cited(text: Str, nearby: [Int] = []) -> List<Text> {
  numbers = labels.map(label => parts_of(label))
  citations(words_of(text), numbers, nearby).map(it => it.items.map(item => labels[item]).join("/"))
}

test "a number is found however it's written" {
  for text in ["4b", "Item 4(b)", "on 4.B, the bills", "#4b", "4-b"] {
    expect cited(text) == ["4b"]
  }

  for text in ["3. Roof", "3 Roof", "took up item 3 early", "to postpone 3 until May"] {
    expect cited(text) == ["3"]
  }
}

test "lists and ranges" {
  expect cited("items 1, 2 and 4d") == ["1", "2", "4d"]
  expect cited("items 1-3") == ["1", "2", "3"]
  for text in ["4a-4c", "4a – 4c as listed", "4a-c", "4a through 4c", "4a, b and c"] {
    expect cited("approve {text}") == ["4a", "4b", "4c"]
  }
}

test "counts, sums and votes aren't items" {
  for text in [
    "carried 3-2", "3 residents spoke", "approve 2 vans", "6.1 percent", "$3", "at 1:30",
  ] {
    expect cited(text) == []
  }
}

test "a heading or a lone letter may mean several items, and an unknown number means none" {
  expect cited("item 5") == ["5a/5b"]
  expect cited("item b") == ["4b/5b"]
  expect cited("item b", nearby: [3, 4, 5, 6]) == ["4b"]
  expect cited("item 12") == [""]
}
