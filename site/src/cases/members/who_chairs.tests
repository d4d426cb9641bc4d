// Whoever chairs the meeting is present, though the list of those present leaves her off.
import ../../rules/meeting { Meeting }
import ../../rules/review { Review }
import ../../rules/summary { actions }
import ../../sample { sample }
import ../../testing/agendas { short, two_chens }
import ../../testing/drawing { pick }
import ../../testing/read_back { attendance_in, reading_of, row, row_in }
import ../../testing/sentences { moved }

const everyone = "Present: Chen, Diaz, Ford, Lind, Moss."

test "the mayor is at her own meeting" {
  opening = each(
    "Mayor Chen called the meeting to order at 7:00.\nCouncil members present: Diaz, Ford, Lind, Moss.",
    "Meeting called to order by Mayor Chen at 7:00 with Diaz, Ford, Lind and Moss present.",
    "Presiding: Mayor Chen\nPresent: Diaz, Ford, Lind, Moss",
    "Present: Cllrs Diaz, Ford, Lind, Moss\nCllr Chen in the chair.",
    "Mayor Chen called the meeting to order.",
  )

  notes = "{opening}\n{moved} Carried unanimously."
  expect attendance_in(notes) == everyone
  expect row(notes, "3") == "Approved | 5–0 | Ayes: Chen, Diaz, Ford, Lind, Moss."
}

test "whoever presides in her absence is present, and she isn't" {
  notes = """
    In Mayor Chen's absence, Diaz presided.
    Present: Ford, Lind, Moss.
    Item 3. Ford moved approval, Lind seconded. Carried unanimously.
    """
  expect row(notes, "3") == "Approved | 4–0 | Ayes: Diaz, Ford, Lind, Moss. Absent: Chen."
}

test "the sample keeps its votes if the mayor only calls it to order" {
  notes = sample.notes.replace(
    "Called to order 7:02. Present: Chen, ",
    "Mayor Chen called the meeting to order. Council members present: ",
  )

  expect notes != sample.notes
  expect actions(Review(Meeting { ..sample, notes })) == actions(Review(sample))
}

const without_chen = "Present: Diaz, Ford, Lind, Moss. Absent: Chen."
const without_moss = "Present: Chen, Diaz, Ford, Lind. Absent: Moss."

test attendance_in {
  "Chen (Chair)\nPresent: Diaz, Ford, Lind, Moss"                   => everyone
  "Present:\nDiaz\nChen, presiding\nFord\nLind"                     => without_moss
  "Presiding: Chen, Moss absent."                                   => without_moss
  "Absent: Moss, presiding: Chen."                                  => without_moss
  "Chen in the chair, Diaz present."                                => everyone
  "Apologies:\nChen (Chair)"                                        => without_chen
  "Acting Mayor Diaz presided for Mayor Chen. Present: Ford, Lind, Moss." => without_chen
  "Chen absent and called to order 7:00."                           => without_chen
  "Chen presided and left at 8:10.\nPresent: Diaz, Ford, Lind, Moss." => "Present: Chen (left 8:10), Diaz, Ford, Lind, Moss."
  "Chen left. Chen returned at 8:10 and took the chair."            => "Present: Chen (left, returned 8:10), Diaz, Ford, Lind, Moss."
  "Chen presided. Roof approved.\nPresent: Diaz, Ford, Lind, Moss." => "Present: Chen (absent later), Diaz, Ford, Lind, Moss."
}

test "talk of chairing something else brings nobody in" {
  talk = each(
    "Moss chaired the parks committee.",
    "Moss presided at the last meeting.",
    "Moss presided in December.",
    "Moss will preside.",
    "Next meeting February 2, Moss presiding.",
    "Parks committee chair: Moss.",
    "Minutes approved.\nParks committee:\n{each("Chair: Moss", "Moss, Chair", "Chaired by Moss")}",
    "Diaz named Ford and Moss as chair.",
    "Diaz asked whether Moss presided.",
    "Moss called to order the new chairs.",
    "Called to order 7:00. Letter by Moss.",
    "Called to order by Clerk Moss.",
    "Called to order 7:00, waiting for Moss.",
  )

  expect (talk, attendance_in("Present: Chen, Diaz, Ford, Lind.\n{talk}")) == (talk, without_moss)
}

test "chairing isn't taking the roll, and still takes up the call to order" {
  var meeting = short.with_members("Mayor Chen called the meeting to order.")
  meeting.agenda.add("\n5. Call to order")
  expect reading_of(meeting) == ["5 Noted"]
}

test "a heading for the chair isn't taken for a name on the list above it" {
  notes = "Presiding:\nApproved\nPresent:\nPresiding:\nKim moved to take it from the table"
  expect Review(short.with_members(notes)).unlisted == Review(short.meeting(notes)).unlisted
}

test "a chair whose name fits two holds up a vote only if one of them is missing" {
  vote = "Chen presided. Item 3. Diaz moved approval. Carried unanimously."
  expect row_in(two_chens(vote), "3") == "Approved | 3–0 | Ayes: Ana Chen, Bo Chen, Diaz."
  expect row_in(two_chens("Present: Ana Chen, Diaz. {vote}"), "3")
    == "Unresolved | Its vote depends on whether “Chen” is Ana Chen or Bo Chen."
}

const names: List<Text> = ["Chen", "Diaz", "Ford", "Lind", "Moss"]

type Member = Int where 0 <= it < 5

// Each has NAME for the chair.
const chairings: List<Text> = [
  "NAME called the meeting to order",
  "At 7:00 NAME called the January 5, 2027 regular meeting to order",
  "NAME called to order 7:02",
  "NAME welcomed everyone and called the meeting to order",
  "NAME opened the meeting",
  "Called to order by NAME",
  "The meeting was called to order at 7:00 p.m. by NAME",
  "Meeting called to order at 7:00 in the Town Hall by NAME",
  "Call to order: NAME",
  "Call to order 7:00 (NAME)",
  "NAME (Chair) called the meeting to order",
  "NAME, at 7:00, called the meeting to order",
  "NAME presided",
  "NAME presided over the regular meeting",
  "NAME chairs the meeting",
  "NAME, presiding",
  "NAME (presiding)",
  "Regular meeting of January 5, NAME presiding",
  "Presiding: NAME",
  "Presiding officer - NAME",
  "Presiding:\nNAME",
  "NAME was in the chair",
  "NAME took the chair at 7:00",
  "NAME chaired the meeting",
  "In the chair: NAME",
  "Chair: NAME",
  "Chaired by NAME",
]

test "the attendance is the same whether the chair is on the list or is said to chair" (
  chair: Member,
  is_away: [Bool; 5],
  style: [u8; 5],
) {
  all = [0, 1, 2, 3, 4]
  others = all.filter(it => it != chair and not is_away[it]).map(it => copy names[it])
  away = all.filter(it => it != chair and is_away[it]).map(it => copy names[it]).join(", ")
  title = pick(["", "Cllr ", "Council Member "], style[0])
  chairing = chairings[style[1] % chairings.size].replace("NAME", "{title}{names[chair]}")
  var parts: List<Text> = []
  if others.size > 1 {
    parts.push(pick(["Present: {others.join(", ")}", "{others.join(" and ")} present"], style[2]))
  }

  if away != "" { parts.push("Apologies: {away}") }
  parts.insert(style[3] % (parts.size + 1), chairing)
  notes = parts.join(pick(["\n", ". ", ".\n"], style[4]))

  present = all.filter(it => it == chair or not is_away[it]).map(it => copy names[it]).join(", ")
  expect (notes, attendance_in(notes))
    == (notes, "Present: {present}.{if away == "" { "" } else { " Absent: {away}." }}")
}
