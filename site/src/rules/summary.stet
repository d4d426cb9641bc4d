// The action summary, and the business that's carried over to the next meeting.
import fields
import ../display/narration { member_names, reason_for }
import ../reading/agenda/agenda { Calendar }
import ../reading/members/attendance { Change }
import ../reading/words/words { Phrases, capitalized, words_of, written }
import ./division { Division, Margin }
import ./floor { Moment, Motion, Place, Vote }
import ./outcome { Outcome }
import ./review { Review }
import ./standing { decides, decision_at }

part summary/grouping

const in_a_bundle = "In a bundle."

const amending = Phrases("""
  to amend, to amend it, to amend the motion, to amend the amendment, an amendment,
  a friendly amendment, amended, motion amended, motion was amended, main motion amended
  """)

pub data Listed { key item: Int, number: Text, title: Text }

// One item's row, or else a consent calendar's entry, whose `item` is the first that it lists.
pub data Action {
  key item: Int,
  number: Text,
  title: Text,
  outcome: Text,
  detail: Text,
  movers: Text,
  vote: Text,
  voters: Text,
  listed: List<Listed> = [],
}

pub Listed is fields.Fields
pub Action is fields.Fields

// An item's name for the record, which says if it wasn't on the agenda.
fn title_of(review: Review, item: Int) -> Text {
  title = review.items[item].title
  if review.is_unlisted(item) { "{title} (not on the agenda)" } else { title }
}

pub fn actions(review: Review) -> List<Action> {
  // Every item has one row, in the agenda's order.
  claim result.size == review.items.size
  claim every item, action in result { is_row_of(review, item, action) }

  // A row never says Approved unless the clerk recorded that, or a motion to approve it carried.
  claim every item, action in result {
    if action.outcome is "Approved" | "Approved as amended" { was_approved(review, item) }
  }

  List.filled_by(review.items.size, item => action_on(review, item))
}

// The number, title and outcome are the item's own, and the movers and count are those of the vote
// that gave it that outcome.
spec fn is_row_of(review: Review, item: Int, action: Action) -> Bool {
  action.item == item
    and action.listed.is_empty()
    and action.number == review.items[item].number
    and action.title.starts_with(review.items[item].title)
    and is_label_of(review, item, action.outcome)
    and match review.fates[item] {
      :by_notes(_, at) if review.log[at].event is :ended(motion, vote) =>
        action.movers == movers_of(motion) and has_vote(review, item, vote, action)
      :by_notes(_, _) | :unresolved(_) => action.movers == "" and action.vote == ""
      :by_clerk(_, _) => action.vote == ""
    }
    and (review.fates[item] is :by_notes(_, _) or action.voters == "")
}

// If the vote was checked, the names and any figures are those that were found for this item.
spec fn has_vote(review: Review, item: Int, vote: Vote, action: Action) -> Bool {
  match review.findings[item] {
    some(:stands(division)) => action.voters == voters_text(review, division)
      and match division.count {
        some(count) => action.vote == count.text()
        none => action.vote == if vote.margin.count() is none { vote.margin.text() } else { "" }
      }
    else => action.voters == "" and action.vote == vote.margin.text()
  }
}

// "Approved as amended" needs an amendment that carried. Where the notes give the approval, it's
// said just when the motion that passed had one.
spec fn is_label_of(review: Review, item: Int, label: Str) -> Bool {
  match review.fates[item] {
    :unresolved(_) => label == "Unresolved"
    :by_notes(:approved, at) => {
      is_amended = review.log[at].event is :ended(motion, _) and was_amended(review.log, motion)
      label == if is_amended { "Approved as amended" } else { "Approved" }
    }
    :by_clerk(:approved, _) => label == "Approved"
      or (label == "Approved as amended" and any moment in review.log {
        moment.event is :ended(motion, _)
          and motion.items.has(item)
          and was_amended(review.log, motion)
      })
    :by_notes(outcome, _) | :by_clerk(outcome, _) => label == outcome.label
  }
}

spec fn was_approved(review: Review, item: Int) -> Bool {
  review.fates[item] is :by_clerk(:approved, _) or any moment in review.log {
    moment.passes_main_motion()
      and moment.event is :ended(motion, _)
      and motion.aim == :approved
      and motion.items.has(item)
  }
}

spec fn was_amended(log: [Moment], motion: Motion) -> Bool {
  motion.purpose == :main and any moment in log {
    moment.event is :ended(amendment, vote)
      and amendment.purpose == :amendment
      and amendment.amends == motion.id
      and vote.ending == :carried
  }
}

fn action_on(review: Review, item: Int) -> Action {
  claim is_row_of(review, item, result)
  claim if result.outcome is "Approved" | "Approved as amended" { was_approved(review, item) }

  decision = decision_on(review, item)
  division = division_on(review, item)
  Action {
    item,
    number: review.items[item].number,
    title: title_of(review, item),
    outcome: outcome_label(review, item),
    detail: detail_of(review, item),
    movers: decision.map(((motion, _)) => movers_of(motion)) else "",
    vote: decision.map(((_, vote)) => count_text(division, vote.margin)) else "",
    voters: division.map(it => voters_text(review, it)) else "",
  }
}

// An outcome that the clerk records names no voters.
fn division_on(review: Review, item: Int) -> Division? {
  is_by_notes = review.fates[item] is :by_notes(_, _)
  if is_by_notes and review.findings[item] is some(:stands(division)) { division } else { none }
}

// A bundle's figures aren't shown for an item whose own are unknown.
fn count_text(division: Division?, margin: Margin) -> Text {
  known = division else return margin.text()
  known.count?.text() else if margin.count() is none { margin.text() } else { "" }
}

fn voters_text(review: Review, division: Division) -> Text {
  division.lists()
    .map(((side, members)) => "{side.label}: {member_names(review, members)}.")
    .join(" ")
}

// The motion and the vote that gave the item its outcome.
fn decision_on(review: Review, item: Int) -> (Motion, Vote)? {
  match review.fates[item] {
    :by_notes(_, at) => if review.log[at].event is :ended(motion, vote) {
      (motion, vote)
    } else {
      none
    }
    :by_clerk(outcome, _) =>
      (try motion_supplied(review, item, outcome), Vote { ending: :unrecorded })
    :unresolved(_) => none
  }
}

// The main motion whose vote the notes lack, if the clerk's outcome is a result of that vote.
fn motion_supplied(review: Review, item: Int, outcome: Outcome) -> Motion? {
  last = try review.log.last_where(moment => {
    moment.event is :ended(motion, _)
      and motion.purpose == :main
      and motion.items.has(item)
      and not review.forks.has(motion.place)
  })

  :ended(motion, vote) = last.event else return none
  is_its_result = outcome == motion.aim or outcome == :failed
  if vote.ending is :unrecorded | :unclear and is_its_result { motion } else { none }
}

pub fn outcome_label(review: Review, item: Int) -> Text {
  claim is_label_of(review, item, result)

  outcome = review.fates[item].outcome() else return "Unresolved"
  is_amended = decision_on(review, item) is some((motion, _))
    and motion.purpose == :main
    and not amendments_to(review, motion).is_empty()
  if is_amended and outcome == :approved { "Approved as amended" } else { outcome.label }
}

pub fn movers_of(motion: Motion) -> Text {
  claim result
    == if motion.mover == "" or motion.seconder == "" {
      "{motion.mover}{motion.seconder}"
    } else {
      "{motion.mover} / {motion.seconder}"
    }

  [motion.mover, motion.seconder].filter(name => name != "").join(" / ")
}

fn detail_of(review: Review, item: Int) -> Text {
  match review.fates[item] {
    :unresolved(gap) => reason_for(review, item, gap)
    :by_clerk(_, note) => {
      moved = decision_on(review, item).map(((motion, _)) => describe(review, motion)) else ""
      [moved, sentence(note), "Recorded by the clerk."].filter(part => part != "").join(" ")
    }
    :by_notes(_, at) => {
      motions_in_force(review, item, at).map(motion => describe(review, motion)).join(" ").trim()
    }
  }
}

// The motion that decided the item, and any others on it that passed and haven't been reopened.
fn motions_in_force(review: Review, item: Int, decided_at: Int) -> List<Motion> {
  proved require decision_at(review.log, decided_at, item) is not none

  // A bundle is among them only if its vote counted for the item.
  claim every motion in result {
    motion.purpose is not :bundle | :regrouped or any at in 0..review.log.size {
      review.log[at].event is :ended(ended, _)
        and ended == motion
        and decision_at(review.log, at, item) is not none
    }
  }

  var motions = List<Motion>()
  for at, moment in review.log {
    :ended(motion, _) = moment.event else continue
    if not review.items_at(at).has(item) or review.forks.has(motion.place) { continue }
    if moment.is_passage() and motion.purpose == :reopening { motions.clear() }
    if at == decided_at or (moment.passes_main_motion() and decides(review.log, at, item)) {
      motions.push(motion)
    }
  }

  motions
}

fn describe(review: Review, motion: Motion) -> Text {
  opening = if motion.purpose == :bundle and not motion.is_vague {
    Text(in_a_bundle)
  } else if motion.is_implied or motion.wording == "" {
    sentence(motion.wording)
  } else {
    sentence("moved {motion.wording}")
  }

  "{opening}{describe_amendments(review, motion, "Amendment")}"
}

fn describe_amendments(review: Review, motion: Motion, name: Str) -> Text {
  described = amendments_to(review, motion).map(amendment => {
    change = without_amend(amendment.wording)
    own = sentence(if change == "" { "{name} carried" } else { "{name}: {change}" })
    " {own}{describe_amendments(review, amendment, "Amendment to that")}"
  })

  described.join("")
}

// Leaves the change itself, as "to add a cap" is in "to amend the motion to add a cap".
fn without_amend(wording: Str) -> Text {
  words = words_of(wording)
  written(words[amending.end_at(words, 0) else 0..]).trim_prefix("by ")
}

// Those that passed.
fn amendments_to(review: Review, amended: Motion) -> List<Motion> {
  review.log.filter_map(moment => match moment.event {
    :ended(motion, _)
      if moment.is_passage() and motion.purpose == :amendment and motion.amends == amended.id =>
        some(motion)
    else => none
  })
}

fn sentence(text: Str) -> Text {
  trimmed = text.trim().trim_suffix(".")
  if trimmed == "" { "" } else { "{capitalized(trimmed)}." }
}

pub data Carried { key item: Int, title: Text, status: Text, detail: Text }

pub fn carried_business(review: Review) -> List<Carried> {
  claim result.map(it => it.item) == review.carried_over()
  claim every business in result {
    business.title == review.items[business.item].title
      and business.status == outcome_label(review, business.item)
  }

  review.carried_over().map(item => Carried {
    item,
    title: review.items[item].title,
    status: outcome_label(review, item),
    detail: detail_of(review, item),
  })
}

pub fn title(review: Review) -> Text { review.heading.first() else "Untitled meeting" }
pub fn subtitle(review: Review) -> Text { review.heading[min(1, review.heading.size)..].join(", ") }

// Those who came, with any times, and those who didn't. It's empty if the agenda lists no members.
pub fn attendance_lines(review: Review) -> List<Text> {
  var present = List<Text>(), absent = List<Text>()
  for member, presence in review.council.attendance {
    name = review.council.roster.members[member].name
    times = presence.changes.map(change => change_text(change)).join(", ")
    edit list = if presence.is_ever_there() { present } else { absent }
    list.push(if times == "" { name } else { "{name} ({times})" })
  }

  [("Present", present), ("Absent", absent)]
    .filter(((_, names)) => not names.is_empty())
    .map(((label, names)) => "{label}: {names.join(", ")}.")
}

fn change_text(change: Change) -> Text {
  match change.act {
    :arrived if change.time != "" => "from {change.time}"
    :arrived => "arrived late"
    :left | :returned => "{change.act.name} {change.time}".trim()
    else => if change.is_there { "present later" } else { "absent later" }
  }
}

// The whole summary, to paste into an email or the minutes.
pub fn summary_text(review: Review, is_grouped: Bool = false) -> Text {
  // After its heading, it has each entry of the summary and then just what's carried over.
  spec carried = carried_business(review)
  claim result.bytes
    == heading_text(review).bytes
      + entries(review, is_grouped)
        .flat_map(row => "\n{row_name(row)}: {row.outcome}\n{details_text(row)}".bytes)
      + (if carried.is_empty() { "\nCARRIED OVER\nNothing.\n" } else { "\nCARRIED OVER\n" }).bytes
      + carried.flat_map(business => "- {business.title}: {business.status}\n".bytes)

  var text = heading_text(review)
  for row in entries(review, is_grouped) {
    text.add("\n{row_name(row)}: {row.outcome}\n{details_text(row)}")
  }

  prove text.bytes
    == heading_text(review).bytes + entries(review, is_grouped)
      .flat_map(row => "\n{row_name(row)}: {row.outcome}\n{details_text(row)}".bytes)

  left = carried_business(review)
  text.add(if left.is_empty() { "\nCARRIED OVER\nNothing.\n" } else { "\nCARRIED OVER\n" })
  for business in left { text.add("- {business.title}: {business.status}\n") }
  text
}

fn heading_text(review: Review) -> Text {
  var lines = review.heading + ["ACTION SUMMARY"]
  open = review.questions.size
  if open > 0 {
    lines.push("Draft, with {open.with_noun("question", "questions")} still open")
  }

  if review.council.has_members() { lines.push("\n{attendance_lines(review).join("\n")}") }
  "{lines.join("\n")}\n"
}

fn row_name(row: Action) -> Text { "{row.number} {row.title}".trim() }

fn details_text(row: Action) -> Text {
  facts = [row.detail, sentence(row.movers), if row.vote == "" { "" } else { "Vote: {row.vote}." }]
  details = facts.filter(fact => fact != "").join(" ")
  names = row.listed.map(it => "- {"{it.number} {it.title}".trim()}")
  ([details, row.voters] + names).filter(line => line != "").map(line => "    {line}\n").join("")
}

const agenda_opening = """
  1. Call to order
  2. Approval of the minutes
  3. Unfinished business
  """

// A first draft of the next meeting's agenda, which this page can read in its turn.
pub fn next_agenda(review: Review) -> Text {
  // Its unfinished business is just what's carried over, in order and under the same titles.
  spec carried = review.carried_over()
  claim result.bytes
    == "{title(review)}\nDraft agenda\n{roster_text(review)}\n{agenda_opening}\n".bytes
      + range_list(0, carried.size).flat_map(at => {
        "   3.{at + 1}. {review.items[carried[at]].title}\n        ({outcome_label(review, carried[at])} last time)\n{need_text(review, carried[at])}".bytes
      })
      + "4. New business\n5. Adjournment\n".bytes

  var text = "{title(review)}\nDraft agenda\n{roster_text(review)}\n{agenda_opening}\n"
  for at, business in carried_business(review) {
    text.add("   3.{at + 1}. {business.title}\n        ({business.status} last time)\n")
    text.add(need_text(review, business.item))
  }

  "{text}4. New business\n5. Adjournment\n"
}

fn roster_text(review: Review) -> Text {
  review.council.roster.lines.map(line => "{line}\n").join("")
}

// A fraction stays one, since the next meeting may have other members.
fn need_text(review: Review, item: Int) -> Text {
  need = review.items[item].need else return ""
  if review.items[item].title.contains(need.wording) { "" } else { "        ({need.wording})\n" }
}
