// Who was there and how each member voted, from the notes to the summary's rows.
import ../../rules/meeting { Meeting, Ruling }
import ../../rules/review { Review }
import ../../rules/summary { attendance_lines, next_agenda, summary_text }
import ../../testing/agendas { short, top, two_chens }
import ../../testing/read_back { row, row_in }
import ../../testing/sentences { moved, thin_meeting }

test "a member who arrives late votes from then on" {
  notes = """
    Present: Chen, Diaz, Ford, Lind, Clerk Okafor.
    Consent approved unanimously.
    Moss arrived 7:15.
    {moved} Carried 3-1-1, Ford no, Lind abstained.
    """
  expect row(notes, "1") == "Noted"
  expect row(notes, each("2a", "2b", "2c"))
    == "Approved | 4–0 | Ayes: Chen, Diaz, Ford, Lind. Absent: Moss."
  voters = "Ayes: Chen, Diaz, Moss. Noes: Ford. Abstained: Lind."
  expect row(notes, "3") == "Approved | 3–1–1 | {voters}"

  review = Review(short.with_members(notes))
  expect attendance_lines(review) == ["Present: Chen, Diaz, Ford, Lind, Moss (from 7:15)."]
  expect summary_text(review).contains("Chen / Diaz. Vote: 3–1–1.\n    {voters}\n")
  for moment in review.log {
    expect review.council.present_at(moment.place).size == if moment.place.line < 2 { 4 } else { 5 }
  }

  expect summary_text(Review(Meeting { agenda: "Alder Creek Town Council\n{short.text}", notes }))
    == """
      Alder Creek Town Council
      ACTION SUMMARY
      Draft, with 2 questions still open

      1 Roll call: Unresolved
          The notes never mention it.

      2a Minutes: Approved
          In a bundle. Vote: unanimous.

      2b Bills: Approved
          In a bundle. Vote: unanimous.

      2c Tree contract: Approved
          In a bundle. Vote: unanimous.

      3 Library roof: Approved
          Moved approval. Chen / Diaz. Vote: 3–1–1.

      4 Dog park fence: Unresolved
          The notes never mention it.

      CARRIED OVER
      - Roll call: Unresolved
      - Dog park fence: Unresolved

      """
}

fn after_amendment(line: Str) -> Text {
  amendment = "Ford moved to amend to add a warranty, Lind seconded. Ayes: Ford, Lind, Moss. Noes: Chen, Diaz. Carried."
  row("{moved} {amendment}\n{line}", "3")
}

test after_amendment {
  "Main motion as amended. Roll call: Chen Y, Diaz N, Ford Y, Lind Y, Moss Y. Passed." =>
    "Approved as amended | 4–1 | Ayes: Chen, Ford, Lind, Moss. Noes: Diaz."
  "Main motion as amended carried 4-1."          =>
    "Approved as amended | 4–1 | Not recorded: Chen, Diaz, Ford, Lind, Moss."
  "Main motion as amended carried 3-2, Diaz no." =>
    "Approved as amended | 3–2 | Noes: Diaz. Not recorded: Chen, Ford, Lind, Moss."
  "Main motion as amended failed 1-4, Chen yes." =>
    "Motion failed | 1–4 | Ayes: Chen. Noes: Diaz, Ford, Lind, Moss."
}

test "in a bundle, a recusal or an abstention changes only its own item" {
  pull = each("", "Diaz pulled 2c.\n")
  abstention = each(", Moss abstaining on 2a", " except Moss abstained on the minutes")
  notes = "{pull}Ford recused from 2c.\nConsent approved 5-0{abstention}."
  expect row(notes, "2a") == "Approved | 4–0–1 | Ayes: Chen, Diaz, Ford, Lind. Abstained: Moss."
  expect row(notes, "2b") == "Approved | 5–0 | Ayes: Chen, Diaz, Ford, Lind, Moss."
  expect row(notes, "2c")
    == if pull == "" {
      "Approved | 4–0 | Ayes: Chen, Diaz, Lind, Moss. Recused: Ford."
    } else {
      "Unresolved | It was pulled from the bundle, so the bundle's vote doesn't count for it."
    }

  expect Review(short.with_members(notes)).questions.all(question => question is :no_outcome(_))
}

test "a vote with no quorum decides nothing" {
  expect row(thin_meeting, "3")
    == "Unresolved | Its vote had no quorum: 2 members counted toward a quorum of 3."
  expect Review(short.with_members(thin_meeting)).carried_over().has(4)
  expect row(thin_meeting, "4") == "Approved | 3–0 | Ayes: Chen, Diaz, Lind. Absent: Ford, Moss."
  expect row_in(Meeting { agenda: "{top}\nQuorum: 4\n{short.text}", notes: thin_meeting }, "4")
    == "Unresolved | Its vote had no quorum: 3 members counted toward a quorum of 4."
}

fn without_moss(vote: Str) -> Text { row("Moss absent.\n{moved} {vote}", "3") }

test without_moss {
  "Carried 5-0."                                 => "Unresolved | Its count has 5 votes, and only 4 could vote."
  "Carried 3-1 (Moss no)."                       => "Unresolved | Its vote names Moss, who was absent."
  "Carried 3-1 (Frod no)."                       => "Unresolved | Its vote names Frod, who isn't a member."
  "Carried 4-0, Ford no."                        =>
    "Unresolved | Its count, 4–0, doesn't fit its names: 0 for, 1 against and 3 other voters."
  "Carried 3-0."                                 => "Approved | 3–0 | Absent: Moss. Not recorded: Chen, Diaz, Ford, Lind."
  "Moss arrived. Carried 5-0."                   => "Approved | 5–0 | Ayes: Chen, Diaz, Ford, Lind, Moss."
  "Carried, Ford and Lind opposed."              =>
    "Unresolved | It couldn't have carried, with at most 2 ayes to 2 noes."
  "Carried unanimously, Ford no."                => "Unresolved | Its vote is called unanimous, but Ford voted no."
  "Carried unanimously except Ford."             =>
    "Approved | 3–1 | Ayes: Chen, Diaz, Lind. Noes: Ford. Absent: Moss."
  "Carried unanimously with one abstention."     =>
    "Approved | unanimous | Absent: Moss. Not recorded: Chen, Diaz, Ford, Lind."
  "Ayes: Chen, Diaz, Ford. Noes: Ford. Carried." => "Unresolved | Its vote names Ford on two sides."
  "Lind recused. Carried 2-1, Lind no."          => "Unresolved | Its vote names Lind, who was recused."
  "Carried, Ford opposed, Lind unsure."          =>
    "Approved | Noes: Ford. Absent: Moss. Not recorded: Chen, Diaz, Lind."
  "No second."                                   => "No second"
}

test "a count's third figure may include those who couldn't vote" {
  four_ayes = "Approved | 4–0 | Ayes: Chen, Diaz, Ford, Lind. Absent: Moss."
  expect without_moss("Carried 4-0-1.") == four_ayes
  expect row("{moved} Carried 4-0-1 (Moss absent).", "3") == four_ayes
  expect without_moss("Carried 3-0-2, Lind abstained.")
    == "Approved | 3–0–1 | Ayes: Chen, Diaz, Ford. Abstained: Lind. Absent: Moss."
  expect row("{moved} Carried 4-0-1 (Ford recused).", "3")
    == "Approved | 4–0 | Ayes: Chen, Diaz, Lind, Moss. Recused: Ford."

  expect without_moss("Carried 3-0-1.")
    == "Approved | 3–0–1 | Absent: Moss. Not recorded: Chen, Diaz, Ford, Lind."
  expect without_moss("Carried {each("5-0-1", "4-0-2")}.")
    == "Unresolved | Its count has 6 votes, and only 4 could vote."
  expect without_moss("Carried 4-0-1 (Moss abstained).")
    == "Unresolved | Its vote names Moss, who was absent."
}

fn needing_four(notes: Str) -> Meeting {
  Meeting { agenda: short.with_top().replace("roof", "roof\nFour-fifths vote required."), notes }
}

fn roof_after(notes: Str) -> Text { row_in(needing_four(notes), "3") }

const unnamed = "Not recorded: Chen, Diaz, Ford, Lind, Moss."

test roof_after {
  "{moved} Carried 3-2."                                => "Unresolved | It had 3 ayes and needs 4."
  "{moved} 3-2"                                         => "Unresolved | It had 3 ayes and needs 4."
  "{moved} Carried."                                    => "Unresolved | The notes don't show how many ayes it had, and it needs 4."
  "{moved} Carried 4-1."                                => "Approved | 4–1 | {unnamed}"
  "{moved} Carried, Ford opposed."                      => "Approved | 4–1 | Ayes: Chen, Diaz, Lind, Moss. Noes: Ford."
  "{moved} Failed 3-2."                                 => "Motion failed | 3–2 | {unnamed}"
  "Item 3. Chen moved to postpone, Diaz seconded. Carried 3-2." => "Postponed | 3–2 | {unnamed}"
  "Item 3. Chen moved to deny. Carried 3-2."            => "Denied | 3–2 | {unnamed}"
  "Item 3. Chen moved to cancel the roof. Carried 3-2." => "Unresolved | It had 3 ayes and needs 4."
  "{moved} Ford moved to amend. Carried 3-2. Carried 4-1." => "Approved as amended | 4–1 | {unnamed}"
}

test "an item that's carried over still needs its votes" {
  review = Review(needing_four("Item 3. Chen moved to postpone, Diaz seconded. Carried 3-2."))
  notes = "Library roof. Chen moved approval, Diaz seconded. Carried 3-2."
  next = Meeting { agenda: next_agenda(review), notes }
  expect Review(next).council.roster == review.council.roster
  expect row_in(next, "3.5") == "Unresolved | It had 3 ayes and needs 4."
}

test "each item of a bundle is judged by itself" {
  recusal = each("", "Ford recused from 2b.\n")
  meeting = Meeting {
    agenda: short.with_top().replace("Bills", "Bills (two-thirds vote required)"),
    notes: "Apologies from Moss.\n{recusal}Consent approved 4-0.",
  }

  approved = "Approved | 4–0 | Ayes: Chen, Diaz, Ford, Lind. Absent: Moss."
  expect row_in(meeting, "2a") == approved and row_in(meeting, "2c") == approved
  expect row_in(meeting, "2b")
    == if recusal == "" { approved } else { "Unresolved | It had 3 ayes and needs 4." }
}

test "two members who share a surname go by their whole names" {
  expect row_in(two_chens("Item 3. Diaz moved approval. Carried 2-1 (Bo Chen no)."), "3")
    == "Approved | 2–1 | Ayes: Ana Chen, Diaz. Noes: Bo Chen."
  notes = each(
    "Item 3. Diaz moved approval. Carried 2-1 (Chen no).",
    "Item 3. Chen {each("left", "recused", "absent")}. Diaz moved approval. Carried unanimously.",
  )

  expect row_in(two_chens(notes), "3")
    == "Unresolved | Its vote depends on whether “Chen” is Ana Chen or Bo Chen."
}

test "adjourning needs no quorum, and other votes aren't checked" {
  var meeting =
    short.with_members("Present: Chen, Diaz.\nItem 5. Chen moved approval. Carried 2-0.")
  meeting.agenda.add("\n5. Adjournment")
  expect row_in(meeting, "5") == "Approved | 2–0 | Ayes: Chen, Diaz. Absent: Ford, Lind, Moss."
  meeting.agenda.add(" rules")
  expect row_in(meeting, "5").contains("no quorum")

  expect row("{moved} Ford moved to amend. Carried 9-0 (Frod no). Carried 4-1.", "3")
    == "Approved as amended | 4–1 | {unnamed}"
  expect row("Moss absent.\nRoof approved 5-0.\nRoof approved 4-0.", "3").starts_with("Approved")
}

test "an outcome that she records stands, and names no voters" {
  var meeting = short.with_members(thin_meeting)
  for item in [4, 5] {
    review = Review(meeting)
    over = review.standing(item).outcome()
    meeting.rule(Ruling { item_key: review.items[item].key, outcome: :approved, over })
  }

  expect row_in(meeting, "3") == "Approved" and row_in(meeting, "4") == "Approved"
}

const ford_no = "Approved | 4–1 | Ayes: Chen, Diaz, Lind, Moss. Noes: Ford."

test "a roll call may join each name to its vote with a hyphen or a dash" {
  roll = "Chen-yes, Diaz-yes, Ford-no, Lind-yes, Moss-yes".replace("-", each("-", "–", "—", "--"))
  expect row("{moved} Roll call: {roll}. Carried.", "3") == ford_no
  expect row("{moved} Roll call: Chen-Y,Diaz-Y,Ford-N,Lind-Y,Moss-Y. Carried.", "3") == ford_no
}

test "whatever follows a name is read the same after a hyphen as after a space" {
  told = each(
    "{moved} Roll call: Chen~Y, Diaz~Y, Ford~N, Lind~Y, Moss~Y.",
    "{moved} Roll call: Chen~yes Diaz~yes Ford~no. Passed.",
    "{moved} Vote: Mayor Chen~Aye; Diaz~in favor; Frod~opposed.",
    "{moved}\nRoll call:\nChen~yes\nDiaz (Ward 2)~yes\nFord~not voting\nLind~recused\nMoss~absent",
    "{moved} Carried 4-1 (Ford~no).",
    "Roll call: Chen~here, Diaz~present, Ford~here, Moss~excused.\n{moved} Carried 3-0.",
    "Consent approved, Ford~no on 2a.",
  )

  listed = "{each(top, "")}\n{short.text}"
  texts = ["-", " "].map(joint => {
    summary_text(Review(Meeting { agenda: listed, notes: told.replace("~", joint) }))
  })

  expect (told, texts[0]) == (told, texts[1])
}

test "other words keep their hyphens" {
  wording = each("to put the yes-no question", "to back the Vote-no drive", "to fund Measure-Y")
  listed = "{each(top, "")}\n1. Measure-Y\n2. Drive"
  review = Review(Meeting { agenda: listed, notes: "Chen moved {wording}. Carried." })
  expect summary_text(review).contains("Moved {wording}.")
}
