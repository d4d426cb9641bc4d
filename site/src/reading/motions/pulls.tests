import ../words/words { words_of, written }

fn split(text: Str) -> (Text, Text)? {
  pull = try find_pull(words_of(text))
  (written(pull.kept), written(pull.named))
}

test "a pull is parted from the rest of its clause" {
  expect split("to approve consent except 4c and 4d") == ("to approve consent", "except 4c and 4d")
  expect split("to approve 4a-4e with 4c removed") == ("to approve 4a-4e with", "4c removed")
  expect split("Consent (4a-4e): 4c pulled by Diaz") == ("Consent (4a-4e)", "4c pulled by Diaz")
  expect split("to pull 4c and approve the rest") == ("to approve the rest", "pull 4c and")
}

test "some pulls take nothing out" {
  expect split("No items were pulled") is none
  expect find_pull(words_of("Police pulled over 40 drivers"))?.is_firm == false
  expect find_pull(words_of("to remove the oak"))?.is_firm == false
  expect find_pull(words_of("Diaz pulled one"))?.is_firm == true
}
