// A label before a list's names, such as "COUNCILMEMBERS:", is no one's name.
import ./creek { expect_read, roof, voters, with_members }

test "COUNCILMEMBERS isn't a voter" {
  meeting = with_members("""
    {roof}
    Motion carried by the following vote:
    AYES: COUNCILMEMBERS: Chen, Diaz, Ford, Lind
    NOES: COUNCILMEMBERS: None
    ABSENT: COUNCILMEMBERS: Moss
    """)
  expect_read(meeting, ["1 Noted", "4 Approved, Lind / Ford, 4–0"])
  expect voters(meeting, "4") == "Ayes: Chen, Diaz, Ford, Lind. Absent: Moss."
}
