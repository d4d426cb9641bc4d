// Only the body that's meeting decides its items.
import ../meeting { Meeting }
import ./council { agenda }
import ./town { reading_of }

fn read(notes: Str, top: Str = "") -> List<Text> {
  reading_of(Meeting { agenda: "{top}\n{agenda}", notes })
}

test "the Library Board's vote approves nothing, unless it's the Library Board's meeting" {
  told = "Item 3. The Library Board approved, 5-0."
  expect read(told) == []
  expect read("{told}\nChen moved to postpone, Diaz seconded. Carried 4-1.")
    == ["3 Postponed, Chen / Diaz, 4–1"]
  expect read(told, top: "Alder Creek Library Board") == ["3 Approved, 5–0"]
}
