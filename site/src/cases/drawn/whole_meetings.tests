// Draws a whole meeting, writes it down in many wordings, and reads back all that the clerk gets.
import random
import ../../rules/meeting { Meeting }
import ../../rules/review { Review, fork_at }
import ../../rules/summary { actions, carried_business, next_agenda }
import ../../testing/agendas { long }
import ../../testing/read_back { brief }
import ../../testing/vote_wordings { Worded, are_plainly_two, wordings }

// What happened.

type Aside = amendment(passes: Bool) | lost_delay | question_called
type Delay = postponed | tabled | referred
type Finish = passes | is_lost | has_no_vote | is_put_off(Delay)

// What the council does about an approval, later on.
type Sequel = nothing | keeps_it | reconsiders(Finish) | contradicts_it

type Asides = List<Aside> where it.size <= 3
data Business { turn: u8, asides: Asides, finish: Finish, sequel: Sequel, is_sequel_last: Bool }

// When an item leaves the consent calendar. The first is under the agenda's approval.
type Leaving = moved_out | before_motion | in_motion | before_vote | after_vote

// `turn` orders the business. A consent item has its own only if it left the calendar.
data Happened { leavings: [Leaving?; 3], business: [Business?; 6] }

const numbers: List<Text> = ["3a", "3b", "3c", "4", "5", "6"]

const titles: List<Text> = [
  "Minutes", "Bills", "Tree contract", "Library roof", "Dog park fence", "Budget amendment",
]

// How it's written down.

// `rows` has the summary's row for each of `numbers`, and `asked` those that may have been pulled.
type Pen {
  dice: random.Rng,
  notes: Text = "",
  last_vote: Worded? = none,
  rows: List<Text> = numbers.map(number => "{number} Unresolved"),
  asked: List<Text> = [],
}

fn Pen.pick(edit self, choices: [Str]) -> Text { choices[@dice.below(choices.size)] }

fn Pen.write(edit self, choices: [Str]) {
  @notes.add(@pick([" ", "\n"]))
  @notes.add(@pick(choices))
  @last_vote = none
}

fn Pen.start_line(edit self, choices: [Str]) {
  @notes.add("\n")
  @write(choices)
}

// Returns the count that the summary should show.
fn Pen.vote(edit self, passes: Bool) -> Text {
  choices = wordings(passes)
  var worded = choices[@dice.below(choices.size)]
  if @last_vote is some(last) and not are_plainly_two(last, worded) {
    (verdict, tally) = if passes { ("carried", "5–2") } else { ("failed", "2–5") }
    worded = Worded { text: "Main motion {verdict} {tally}.", tally }
  }

  @write([worded.text])
  @last_vote = worded
  worded.tally
}

fn Pen.record(edit self, item: Int, outcome: Str, movers: Str = "", tally: Str = "") {
  parts = ["{numbers[item]} {outcome}", Text(movers), Text(tally)]
  @rows[item] = parts.filter(part => part != "").join(", ")
}

fn Pen.open_meeting(edit self, leavings: [Leaving?]) {
  @start_line(["Item 2.", "Approval of the agenda."])
  for item, leaving in leavings {
    if leaving != :moved_out { continue }
    name = @pick([titles[item], "Item {numbers[item]}"])
    @write(["{name} moved to new business.", "{name} to be heard last.", "{name} moved up."])
    @asked.push(numbers[item])
  }

  @write(["Lind moved approval.", "Lind moved to approve with item 5 moved up."])
  _ = @vote(true)
}

fn Pen.pull(edit self, leavings: [Leaving?], time: Leaving) {
  for item, leaving in leavings {
    if leaving != time { continue }
    name = @pick([numbers[item], "the {titles[item].lower_ascii()}"])
    @write([
      "Ford pulled {name}.",
      "Ford asked to pull {name}.",
      "Ford removed {numbers[item]} from consent.",
    ])
  }
}

fn Pen.consent(edit self, leavings: [Leaving?]) {
  @start_line(["Consent calendar.", "Item 3."])
  @pull(leavings, :before_motion)
  left_out = [0, 1, 2].filter(item => leavings[item] == :in_motion).map(item => copy numbers[item])
  cue = @pick(["except", "excl.", "not incl.", "w/o"])
  exception = if left_out.is_empty() { "" } else { " {cue} {left_out.join(" and ")}" }
  @write(["Kim moved to approve the consent calendar{exception}, Lind seconded."])
  @pull(leavings, :before_vote)
  tally = @vote(true)
  @pull(leavings, :after_vote)
  for item, leaving in leavings {
    if leaving is none { @record(item, "Approved", "Kim / Lind", tally) }
  }
}

fn Pen.head(edit self, item: Int) {
  (number, title) = (numbers[item], titles[item])
  @start_line(["Item {number}.", "{title}.", "{number}. {title}.", "Back to item {number}."])
}

fn Pen.talk(edit self) {
  @write(["Long discussion.", "Recess for 10 minutes.", "Diaz asked whether this affects item 7."])
}

fn Pen.take_up(edit self, item: Int, business: Business) -> Bool {
  @head(item)
  if @dice.below(2) == 0 { @talk() }
  if @dice.below(4) == 0 { @write(["Staff report by Jones.", "As in item 7."]) }
  @write([
    "Chen moved approval, Diaz seconded.",
    "Motion by Chen to adopt, seconded by Diaz.",
    "Chen/Diaz to approve.",
    "Chen moved to approve per the staff report, Diaz seconded.",
    "Chen moved to approve subject to item 8 passing, Diaz seconded.",
  ])

  for aside in business.asides {
    @write(match aside {
      :amendment(_) => [
        "Ford moved to amend.",
        "Kim moved to halve the cost.",
        "Amendment by Lind.",
      ]
      :lost_delay => ["Kim moved to table.", "Kim moved to postpone.", "Kim moved to refer it."]
      :question_called => [
        "Kim moved to call the question.",
        "Kim moved to close debate.",
        "Kim moved to recess.",
      ]
    })

    _ = @vote(aside is :amendment(true) | :question_called)
  }

  @finish(item, business, business.finish)
  business.finish == :passes
}

// The main motion is pending.
fn Pen.finish(edit self, item: Int, business: Business, finish: Finish) {
  match finish {
    :passes => {
      is_amended = business.asides.has(:amendment(true))
      outcome = if is_amended { "Approved as amended" } else { "Approved" }
      @record(item, outcome, "Chen / Diaz", @vote(true))
    }
    :is_lost => @record(item, "Motion failed", "Chen / Diaz", @vote(false))
    :has_no_vote => {
      @talk()
      @record(item, "Unresolved")
    }
    :is_put_off(delay) => {
      (wording, outcome) = match delay {
        :postponed => (@pick(["to postpone to May", "to continue the item"]), "Postponed")
        :tabled => (@pick(["to table", "to lay it on the table"]), "Tabled")
        :referred => (@pick(["to refer it to staff", "to send it back to staff"]), "Referred")
      }

      @write(["Park moved {wording}, Kim seconded."])
      @record(item, outcome, "Park / Kim", @vote(true))
    }
  }
}

fn Pen.come_back(edit self, item: Int, business: Business) {
  if business.sequel == :nothing { return }
  is_headed = business.is_sequel_last or business.sequel == :contradicts_it
  if is_headed { @head(item) }
  if business.sequel == :contradicts_it {
    is_denied = @dice.below(2) == 0
    @write([if is_denied { "Ford moved to deny." } else { "Ford moved approval." }])
    _ = @vote(is_denied)
    return @record(item, "Unresolved")
  }

  @write([
    "Ford moved to reconsider, Lind seconded.",
    "Ford moved to reconsider item {numbers[item]}.",
  ])
  _ = @vote(business.sequel != :keeps_it)
  if business.sequel is :reconsiders(finish) { @finish(item, business, finish) }
}

fn write_down(happened: Happened, seed: Int) -> Pen {
  var pen = Pen { dice: random.new(seed) }, approved_early = List<(Int, Business)>()
  pen.open_meeting(happened.leavings)
  pen.consent(happened.leavings)
  for item in [0, 1, 2, 3, 4, 5].sorted_by(it => happened.business[it]?.turn else 0) {
    business = happened.business[item] else continue
    if item < 3 and happened.leavings[item] is none { continue }
    pen.asked.retain(number => number != numbers[item])
    if not pen.take_up(item, business) { continue }
    if business.is_sequel_last {
      approved_early.push((item, business))
    } else {
      pen.come_back(item, business)
    }
  }

  for (item, business) in approved_early { pen.come_back(item, business) }
  pen
}

// What the clerk gets.

// Wherever a mention raises the question, she says that the motion stayed on its item.
fn with_answers(notes: Str) -> Review {
  var meeting = long.meeting(notes)
  for _ in numbers {
    review = Review(meeting)
    some(:which_item(at)) = review.questions.first() else return review
    fork = fork_at(review.log, at) else panic("there's no fork")
    meeting.mark(fork.place, :motion_on(fork.discussed.map(item => copy review.items[item].key)))
  }

  Review(meeting)
}

fn expect_read_back(happened: Happened, seed: Int) {
  pen = write_down(happened, seed)
  review = with_answers("Roll call.{pen.notes}\nItem 7.\nAdjourned 9:40.")
  rows = actions(review).filter(row => numbers.has(row.number)).map(row => brief(row))
  expect "{pen.notes}\n{rows.join("\n")}" == "{pen.notes}\n{pen.rows.join("\n")}"

  questions = review.questions.filter_map(question => match question {
    :no_outcome(_) => none
    :was_it_pulled(item) => some(copy review.items[item].number)
    else => some("{question}")
  })

  expect "{pen.notes}\n{questions}" == "{pen.notes}\n{pen.asked}"

  left = [0, 1, 2, 3, 4, 5]
    .filter(
      item => not pen.rows[item].contains("Approved") and not pen.rows[item].contains("failed")
    )
    .map(item => copy titles[item])
  next = Review(Meeting { agenda: next_agenda(review) })
  expect carried_business(review).map(it => it.title) == left
  expect next.items.filter(it => it.section == "Unfinished business").map(it => it.title) == left
}

test "a whole meeting reads back as it happened, however it's worded" (
  happened: Happened,
  seed: u16,
) {
  set_time_limit(120s)
  for wording in 0..8 { expect_read_back(happened, Int(seed) * 8 + wording) }
}
