// "Public comment" and "Staff report" may be items of their own, or stages of another.
import ../meeting { Meeting }
import ./town { approved, reading_of, vote }

const agenda = "1. Public comment\n2. Library roof\n3. Staff report\n4. Presentation"

fn read(notes: Str) -> List<Text> { reading_of(Meeting { agenda, notes }) }

test "public comment on the roof doesn't get the roof's vote" {
  expect read("Public comment: none.\nItem 2.\nPublic comment: three speakers.\n{vote}")
    == ["1 Noted", approved("2")]
}
