import ../../rules/meeting { Meeting }
import ../../rules/review { Review }
import ../../rules/summary { next_agenda }
import ../../testing/agendas { top }
import ../../testing/read_back { reading_of }
import ../words/words { words_of }
import ./agenda { read_agenda }

// Of seven members.
fn ayes(text: Str) -> Int? { find_need(words_of(text), 7)?.0.ayes }

test ayes {
  "Roof (needs 4 votes)"                             => 4
  "Requires at least five affirmative votes."        => 5
  "Roof - 6 votes required"                          => 6
  "Two-thirds vote required"                         => 5
  "This requires a two thirds majority."             => 5
  "Roof (4/5 vote)"                                  => 6
  "3/4ths vote needed"                               => 6
  "Roof (two-thirds required)"                       => 5
  "Needs two-thirds of all members"                  => 5
  "Unanimous vote required"                          => 7
  "Sell two-thirds of the lot"                       => none
  "It needs 2/3 of the funding"                      => none
  "Needs 4 trucks"                                   => none
  "It got 4 votes in May"                            => none
  "Ordinance to require a two-thirds vote for taxes" => none
}

fn needs(agenda: Str) -> List<Int> {
  read_agenda(agenda).items.map(item => item.need?.ayes else 0)
}

test "a need is in an item's title, its details or its heading, and is never an item" {
  roof = each(
    "1. Roof (needs 4 votes)",
    "1. Roof\nFour-fifths vote required.",
    "1. Roof\n{each("Needs 4 votes", "4 votes required", "- Two-thirds vote required")}",
    "1. Bonds (needs 4 votes)\n   a. Roof (needs 3 votes)",
  )

  expect needs("{top}\n{roof}\n2. Vans") == [4, 0]
  expect needs("1. Roof (needs 4 votes)\n2. Vans") == [0, 0]
}

test "an item's whole title is still its heading without the need" {
  agenda = "{top}\n1. Vans\n2. Roof (two-thirds vote required)"
  notes = "Item 1.\nRoof.\nChen moved approval. Carried 5-0."
  expect reading_of(Meeting { agenda, notes }) == ["2 Approved, Chen, 5–0"]
}

test "the next agenda keeps the members, the quorum and what each item needs" {
  agenda = "{top}\nQuorum: 4\n1. Roof\nFour-fifths vote required.\n2. Vans (needs 5 votes)\n3. Dogs"
  next = next_agenda(Review(Meeting { agenda }))
  expect read_agenda(next).roster == read_agenda(agenda).roster
  expect needs(next) == [0, 0, 4, 5, 0, 0, 0]
  expect needs(next_agenda(Review(Meeting { agenda: next }))).filter(it => it > 0) == [4, 5]
  expect needs(next.replace("Sam Moss", "Sam Moss, Jo Kim, Al Roy"))[2..4] == [6, 5]
}
