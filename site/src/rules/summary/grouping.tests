import ../../testing/agendas { top, without_fence }
import ../../testing/sentences { usual_notes }
import ../meeting { Meeting, Ruling }

const voters = "    Ayes: Chen, Diaz, Ford, Lind. Absent: Moss.\n"
const list = "    - 2a Minutes\n    - 2b Bills\n    - 2c Tree contract\n"

fn grouped(text: Str, notes: Str) -> Text {
  summary_text(Review(Meeting { agenda: text, notes }), is_grouped: true)
}

test "the calendar's entry takes the place of its items' rows" {
  text = summary_text(Review(without_fence.with_members(usual_notes)))
  rows = ["2a Minutes", "2b Bills", "2c Tree contract"]
    .map(name => "{name}: Approved\n    In a bundle. Chen / Diaz. Vote: 4–0.\n{voters}")
    .join("\n")
  entry = "2 Consent calendar: Approved\n    Chen / Diaz. Vote: 4–0.\n{voters}{list}"
  expect text.contains("\n1 Roll call: Noted\n\n{rows}\n3 Library roof: Approved\n")
  expect grouped(without_fence.with_top(), usual_notes) == text.replace(rows, entry)
}

test "with no Members line, the entry has no voters" {
  expect grouped("Alder Creek Town Council\n{without_fence.text}", usual_notes)
    .contains("\n\n2 Consent calendar: Approved\n    Chen / Diaz. Vote: 4–0.\n{list}\n3 Library")
}

test "a postponed calendar has one entry, and its items are carried over one by one" {
  postponed =
    usual_notes.replace("Chen moved approval", "Chen moved to postpone the consent calendar")
  facts = "    Moved to postpone the consent calendar. Chen / Diaz. Vote: 4–0.\n"
  text = grouped(without_fence.with_top(), postponed)
  expect text.contains("\n\n2 Consent calendar: Postponed\n{facts}{voters}{list}\n3 Library")
  expect text.ends_with(
    "CARRIED OVER\n- Minutes: Postponed\n- Bills: Postponed\n- Tree contract: Postponed\n"
  )
  next = next_agenda(Review(without_fence.with_members(postponed)))
  expect ["3.1. Minutes\n", "3.2. Bills\n", "3.3. Tree contract\n"].all(it => next.contains(it))
}

test "a calendar with no number has none in its entry" {
  expect grouped(
    "Alder Creek Town Council\nCONSENT AGENDA\n1. Minutes\n2. Bills\nNEW BUSINESS\n3. Library roof",
    "Consent agenda. Chen moved approval, Diaz seconded. Carried 5-0.",
  ) == """
    Alder Creek Town Council
    ACTION SUMMARY
    Draft, with 1 question still open

    CONSENT AGENDA: Approved
        Chen / Diaz. Vote: 5–0.
        - 1 Minutes
        - 2 Bills

    3 Library roof: Unresolved
        The notes never mention it.

    CARRIED OVER
    - Library roof: Unresolved

    """
}

test "items with no numbers are listed by title" {
  expect grouped("- Consent\n  - Bills\n  - Trees\n- Roof", "Consent approved.")
    .contains("\nConsent: Approved\n    - Bills\n    - Trees\n\nRoof: Unresolved")
}

test "twenty items take 23 lines, and name the voters once" {
  letters = List.filled_by(20, at => "{Char('a' + u8(at))}")
  items = letters.map(letter => "   {letter}. Permit {letter}{letter}\n").join("")
  text = grouped("{top}\n1. Roll call\n2. Consent calendar\n{items}3. Library roof", usual_notes)
  entry = text.split_text("\n\n").first_where(it => it.starts_with("2 Consent")) else ""
  expect entry.lines().size == 23 and text.split_text(voters).size == 2
  expect entry.ends_with(
    letters.map(letter => "\n    - 2{letter} Permit {letter}{letter}").join("")
  )
}

test "with one consent item or none, there's nothing to group" {
  second = each("2. Consent calendar\n   a. Minutes", "2. Minutes", "2. Consent calendar")
  review =
    Review(Meeting { agenda: "{top}\n1. Roll call\n{second}\n3. Library roof", notes: usual_notes })

  expect entries(review, true) == actions(review)
}

// As in "2 Approved 4–0 (2a 2b); 2c Unresolved". It leaves out the roll call and the roof.
fn shown(meeting: Meeting) -> Text {
  entries(Review(meeting), true)
    .filter(entry => entry.title is not "Roll call" | "Library roof")
    .map(entry => brief(entry))
    .join("; ")
}

fn brief(entry: Action) -> Text {
  numbers = entry.listed.map(it => copy it.number).join(" ")
  [entry.number, entry.outcome, entry.vote, if numbers == "" { "" } else { "({numbers})" }]
    .filter(part => part != "")
    .join(" ")
}

// In the notes below, "~" stands for this, so that every motion has the same second and count.
const passes = ", Diaz seconded. Carried 5-0."

fn shown_for(notes: Str) -> Text {
  shown(without_fence.with_members(notes.replace("~", passes)))
}

test "an item that was pulled keeps its row, whatever becomes of it" {
  expect shown_for("Diaz pulled 2c. Chen moved the consent calendar~")
    == "2 Approved 5–0 (2a 2b); 2c Unresolved"
  expect shown_for("Chen moved the consent calendar~ Diaz pulled 2b.")
    == "2 Approved 5–0 (2a 2c); 2b Unresolved"
  expect shown_for("Diaz pulled 2a. Chen moved the rest~ 2a: Chen moved approval~")
    == "2 Approved 5–0 (2b 2c); 2a Approved 5–0"
  expect shown_for("Diaz pulled 2a and 2b. Chen moved the rest~ Chen moved 2a and 2b~")
    == "2 Approved 5–0 (2c); 2a Approved 5–0; 2b Approved 5–0"
  expect shown_for("Diaz pulled 2b and 2c. Chen moved to postpone 2b and 2c~")
    == "2a Unresolved; 2b Postponed 5–0; 2c Postponed 5–0"
  expect shown_for("Chen moved 2a~ Chen moved 2b~ Chen moved 2c~")
    == "2a Approved 5–0; 2b Approved 5–0; 2c Approved 5–0"
}

test "a motion to put off the calendar lists just the items that it put off" {
  expect shown_for("Diaz pulled 2c. Chen moved to postpone the consent calendar~")
    == "2 Postponed 5–0 (2a 2b 2c)"
  expect shown_for("Chen moved to postpone the consent calendar except 2c~")
    == "2 Postponed 5–0 (2a 2b); 2c Unresolved"
}

test "an item that's in doubt, or that another vote decided, keeps its row" {
  expect shown_for("Diaz flagged 2b. Chen moved the consent calendar~")
    == "2 Approved 5–0 (2a 2c); 2b Unresolved"
  expect shown_for("Chen moved to approve 2a and 2b~ Chen moved to approve 2c and 3~")
    == "2 Approved 5–0 (2a 2b); 2c Approved 5–0"
  again = "Ford moved to reconsider 2b and 2c~ Ford moved to postpone 2b and 2c~"
  expect shown_for("Chen moved the consent calendar~ {again}")
    == "2 Approved 5–0 (2a); 2b Postponed 5–0; 2c Postponed 5–0"
  expect shown(Meeting {
    agenda: without_fence.with_top().replace("Bills", "Bills (needs 5 votes)"),
    notes: usual_notes,
  }) == "2 Approved 4–0 (2a 2c); 2b Unresolved"
}

test "an item that a member stood apart from keeps its own count and voters" {
  expect shown_for("Ford recused from 2a and 2b. Chen moved the consent calendar~")
    == "2 Approved 5–0 (2c); 2a Approved 4–0; 2b Approved 4–0"
  expect shown_for("Chen moved the consent calendar. Carried 5-0, Moss abstaining on 2a.")
    == "2 Approved 5–0 (2b 2c); 2a Approved 4–0–1"
  expect shown_for("Ford recused from 2a. Moss recused from 2b and 2c. Consent approved 5-0.")
    == "2 Approved 4–0 (2b 2c); 2a Approved 4–0"
}

test "with no vote, the entry has what most of the items share" {
  expect shown_for("") == "2 Unresolved (2a 2b 2c)"
  expect shown_for("Consent calendar not reached.") == "2 Not reached (2a 2b 2c)"
  expect shown_for("Chen moved 2a~") == "2 Unresolved (2b 2c); 2a Approved 5–0"
  longer = without_fence.with_top().replace("3. Library", "   d. Dog tags\n   e. Rents\n3. Library")
  expect shown(Meeting { agenda: longer, notes: "Chen moved to postpone 2a and 2b. Carried." })
    == "2 Unresolved (2c 2d 2e); 2a Postponed; 2b Postponed"
}

fn recorded(notes: Str, items: [Int], outcome: outcome.Outcome) -> Text {
  var meeting = without_fence.with_members(notes)
  review = Review(meeting)
  for item in items {
    over = review.standing(item).outcome()
    meeting.rule(Ruling { item_key: review.items[item].key, outcome, over })
  }

  shown(meeting)
}

test "an outcome that the clerk records never joins the calendar's vote" {
  expect recorded(usual_notes, [2], :approved) == "2 Approved 4–0 (2a 2c); 2b Approved"
  expect recorded(usual_notes, [1, 2], :tabled) == "2 Approved 4–0 (2c); 2a Tabled; 2b Tabled"
  expect recorded("", [1, 2, 3], :approved) == "2 Approved (2a 2b 2c)"
  expect recorded("Diaz pulled 2c.", [1, 2, 3], :approved) == "2 Approved (2a 2b); 2c Approved"
}

test "an amendment to the calendar's motion stays in its entry" {
  amended = "Consent calendar. Chen moved approval. Ford moved to amend to correct the date."
  expect grouped(without_fence.text, "{amended} Carried. Main motion carried 5-0.").contains(
    "2 Consent calendar: Approved\n    Amendment: to correct the date. Chen. Vote: 5–0.\n"
  )
}

test "each calendar has its own entry" {
  two = "1. Consent\na. Minutes\nb. Bills\n2. Library roof\n3. Housing consent\na. Rents\nb. Keys"
  expect shown(Meeting { agenda: two, notes: "1a and 1b approved 5-0.\n3a and 3b approved 4-1." })
    == "1 Approved 5–0 (1a 1b); 3 Approved 4–1 (3a 3b)"
}

type Turn = stays | has_recusal | is_flagged | is_pulled | passes_alone | is_postponed
type Turns = List<Turn> where 2 <= it.size <= 8

test "whatever happens to its other items, the entry lists just those that had the whole vote" (
  turns: Turns,
) {
  var lines = "", before = "", after = "", stayed = List<Text>(), own_rows = List<Text>()
  for at, turn in turns {
    letter = Char('a' + u8(at))
    number = "2{letter}"
    lines.add("\n   {letter}. Permit z{letter}")
    before.add(match turn {
      :stays => ""
      :has_recusal => "Ford recused from {number}.\n"
      :is_flagged => "Diaz flagged {number}.\n"
      :is_pulled | :passes_alone | :is_postponed => "Diaz pulled {number}.\n"
    })

    if turn == :passes_alone { after.add("\n{number}: Chen moved approval~") }
    if turn == :is_postponed { after.add("\n{number}: Chen moved to postpone~") }
    match turn {
      :stays => stayed.push(number)
      :has_recusal => own_rows.push("{number} Approved 4–0")
      :is_flagged | :is_pulled => own_rows.push("{number} Unresolved")
      :passes_alone => own_rows.push("{number} Approved 5–0")
      :is_postponed => own_rows.push("{number} Postponed 5–0")
    }
  }

  if stayed.is_empty() { return }
  notes = "Consent calendar.\n{before}Chen moved the consent calendar~{after}".replace("~", passes)
  expected = (["2 Approved 5–0 ({stayed.join(" ")})"] + own_rows).join("; ")
  expect (notes, shown(Meeting { agenda: "{top}\n2. Consent calendar{lines}", notes }))
    == (notes, expected)
}
