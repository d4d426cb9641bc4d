// "Public comment" and "Staff report" may be items of their own, or stages of another.
import ../../rules/meeting { Meeting }
import ../../testing/read_back { reading_of }
import ../../testing/sentences { approved, vote }

const agenda = "1. Public comment\n2. Library roof\n3. Staff report\n4. Presentation"

fn read(notes: Str) -> List<Text> { reading_of(Meeting { agenda, notes }) }

test "public comment on the roof doesn't get the roof's vote" {
  expect read("Public comment: none.\nItem 2.\nPublic comment: three speakers.\n{vote}")
    == ["1 Noted", approved("2")]
}

test "a stage of an item never gets that item's vote" {
  (stage, number) = each(("Public comment", "1"), ("Staff report", "3"), ("Presentation", "4"))
  told = each("{stage}.", "{stage}: long talk.", "{stage} - none.")
  business = each("{told}\n{vote}", "Chen moved approval, Diaz seconded.\n{told}\nCarried 4-1.")

  // If it has been heard as an item, it can only be a stage. Otherwise the clerk is asked.
  heard = read("Item {number}.\nItem 2.\n{business}")
  expect heard.sorted() == ["{number} Noted", approved("2")].sorted()
  expect read("Item 2.\n{business}") == ["2 or {number}?"]
}

test "it's an item of its own by its number, or once the item before has its outcome" {
  expect read("Item 2.\n{each("Item 3.", "3. Staff report.")}\n{vote}") == [approved("3")]
  expect read("Item 2 tabled.\nStaff report.\n{vote}") == ["2 Tabled", approved("3")]
  expect read("Item 2.\nStaff report.") == ["3 Noted"]
}
