// Whoever chairs the meeting is present, though the list of those present leaves her off.
import ../meeting { Meeting }
import ../review { Review }
import ../sample { sample }
import ../summary { actions, attendance_lines }
import ./council { moved }
import ./voters { meeting_of, row }

const everyone = "Present: Chen, Diaz, Ford, Lind, Moss."

fn attendance(notes: Str) -> Text { attendance_lines(Review(meeting_of(notes))).join(" ") }

test "the mayor is at her own meeting" {
  opening = each(
    "Mayor Chen called the meeting to order at 7:00.\nCouncil members present: Diaz, Ford, Lind, Moss.",
    "Meeting called to order by Mayor Chen at 7:00 with Diaz, Ford, Lind and Moss present.",
    "Presiding: Mayor Chen\nPresent: Diaz, Ford, Lind, Moss",
    "Present: Cllrs Diaz, Ford, Lind, Moss\nCllr Chen in the chair.",
    "Mayor Chen called the meeting to order.",
  )

  notes = "{opening}\n{moved} Carried unanimously."
  expect attendance(notes) == everyone
  expect row(notes, "3") == "Approved | 5–0 | Ayes: Chen, Diaz, Ford, Lind, Moss."
}

test "whoever presides in her absence is present, and she isn't" {
  notes = """
    In Mayor Chen's absence, Diaz presided.
    Present: Ford, Lind, Moss.
    Item 3. Ford moved approval, Lind seconded. Carried unanimously.
    """
  expect row(notes, "3") == "Approved | 4–0 | Ayes: Diaz, Ford, Lind, Moss. Absent: Chen."
}

test "the sample keeps its votes if the mayor only calls it to order" {
  notes = sample.notes.replace(
    "Called to order 7:02. Present: Chen, ",
    "Mayor Chen called the meeting to order. Council members present: ",
  )

  expect notes != sample.notes
  expect actions(Review(Meeting { ..sample, notes })) == actions(Review(sample))
}

const names: List<Text> = ["Chen", "Diaz", "Ford", "Lind", "Moss"]

type Member = Int where 0 <= it < 5

// Each has NAME for the chair.
const chairings: List<Text> = [
  "NAME called the meeting to order",
  "At 7:00 NAME called the January 5, 2027 regular meeting to order",
  "NAME called to order 7:02",
  "NAME welcomed everyone and called the meeting to order",
  "NAME opened the meeting",
  "Called to order by NAME",
  "The meeting was called to order at 7:00 p.m. by NAME",
  "Meeting called to order at 7:00 in the Town Hall by NAME",
  "Call to order: NAME",
  "NAME presided",
  "NAME, presiding",
  "NAME (presiding)",
  "Regular meeting of January 5, NAME presiding",
  "Presiding: NAME",
  "Presiding officer - NAME",
  "Presiding:\nNAME",
  "NAME was in the chair",
  "NAME took the chair at 7:00",
  "NAME chaired the meeting",
  "In the chair: NAME",
  "Chair: NAME",
  "Chaired by NAME",
]

test "the attendance is the same whether the chair is on the list or is said to chair" (
  chair: Member,
  is_away: [Bool; 5],
  style: [u8; 5],
) {
  all = [0, 1, 2, 3, 4]
  others = all.filter(it => it != chair and not is_away[it]).map(it => copy names[it])
  away = all.filter(it => it != chair and is_away[it]).map(it => copy names[it]).join(", ")
  title = council.pick(["", "Cllr ", "Council Member "], style[0])
  chairing = chairings[style[1] % chairings.size].replace("NAME", "{title}{names[chair]}")
  var parts: List<Text> = []
  if others.size > 1 {
    parts.push(
      council.pick(["Present: {others.join(", ")}", "{others.join(" and ")} present"], style[2])
    )
  }

  if away != "" { parts.push("Apologies: {away}") }
  parts.insert(style[3] % (parts.size + 1), chairing)
  notes = parts.join(council.pick(["\n", ". ", ".\n"], style[4]))

  present = all.filter(it => it == chair or not is_away[it]).map(it => copy names[it]).join(", ")
  expect (notes, attendance(notes))
    == (notes, "Present: {present}.{if away == "" { "" } else { " Absent: {away}." }}")
}
