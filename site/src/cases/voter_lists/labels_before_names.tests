// A label before a list's names, such as "COUNCILMEMBERS:", is no one's name.
import ../../rules/review { Review }
import ../../rules/summary { summary_text }
import ../../testing/agendas { with_comment }
import ../../testing/read_back { expect_read, reading_of, voters }
import ../../testing/sentences { roof }

test "COUNCILMEMBERS isn't a voter" {
  meeting = with_comment.with_members("""
    {roof}
    Motion carried by the following vote:
    AYES: COUNCILMEMBERS: Chen, Diaz, Ford, Lind
    NOES: COUNCILMEMBERS: None
    ABSENT: COUNCILMEMBERS: Moss
    """)
  expect_read(meeting, ["1 Noted", "4 Approved, Lind / Ford, 4–0"])
  expect voters(meeting, "4") == "Ayes: Chen, Diaz, Ford, Lind. Absent: Moss."
}

test "any list is read the same with a label as without it" {
  label = each(
    "COUNCILMEMBERS: ",
    "Council Members: ",
    "Trustees - ",
    "Agency Directors: ",
    "\nCOUNCILMEMBERS: ",
    "\nSelectmen: ",
    "\nCouncilmembers:\n",
  )

  notes = each(
    "{roof} Carried by the following vote:\nAYES: ~Chen, Diaz, Ford\nNOES: ~Lind\nABSTAIN: ~Moss",
    "{roof} Roll call: Ayes: ~Chen, Diaz, Ford; Noes: ~Lind, Moss; Absent: ~None",
    "Present: ~Chen, Diaz, Ford, Lind\nAbsent: ~Moss\n{roof} Carried 3-1. Noes: ~Ford.",
  )

  is_listed = each(true, false)
  [labeled, plain] = [label, label.replace(label.trim(), "")].map(text => {
    written = notes.replace("~", text)
    meeting = if is_listed {
      with_comment.with_members(written)
    } else {
      with_comment.meeting(written)
    }

    summary_text(Review(meeting))
  }) else panic("there are two")

  expect (notes, label, labeled) == (notes, label, plain)
}

test "a label on a line of its own is no heading, with or without a Members line" {
  notes = "Item 4.\nApologies from\nCOUNCILMEMBERS:\nMoss\nChen moved approval. Carried."
  rows = reading_of(each(with_comment.with_members(notes), with_comment.meeting(notes)))
  expect rows.last() == "4 Approved, Chen"
}

fn roof_voters(lists: Str) -> Text {
  voters(with_comment.with_members("{roof} Carried.\n{lists}"), "4")
}

const moss_no = "Ayes: Chen, Diaz, Ford, Lind. Noes: Moss."

test roof_voters {
  "AYES: MEMBERS: Diaz, Ford, Lind\nMAYOR: Chen\nNOES: Moss\nABSENT: MAYOR: None" => moss_no
  "Ayes: Chen, Diaz, Ford, Lind\nNoes: City council members: Moss"                => moss_no
  "Mayor: Yes, Diaz: Yes, Ford: Yes, Lind: Yes, Moss: No"                         => moss_no
  "Ayes: Chen, Diaz, Ford, Lind\nNoes: Moss\nABSTAIN: COUNCILMEMBERS:."           => moss_no
  "AYES: COUNCILMEMBERS: Chen, Diaz, Frod"                                        => ""
}
