// Makes words from the values that a test draws.

pub fn pick(choices: [Str], number: Int) -> Text { choices[number % choices.size] }

// A word that no list can have.
pub fn made_up(letters: [u8]) -> Text {
  "zq{letters.first_items(6).map(letter => "{Char('a' + letter % 26)}").join("")}"
}
