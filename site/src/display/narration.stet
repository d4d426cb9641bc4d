// Puts the moments of the meeting into words, and beside the lines that they came from.
import ../rules/division { Flaw, Side, number_on }
import ../rules/floor { Moment, Motion, Place, Remark, Vote }
import ../rules/review { Review }
import ../rules/standing { Gap }

// `pending` tells an amendment to the main motion from an amendment to an amendment.
pub fn motion_name(motion: Motion, pending: [Motion]) -> Text {
  amends_amendment = pending.any(it => it.id == motion.amends and it.purpose == :amendment)
  match (motion.purpose, motion.aim) {
    (:amendment, _) if amends_amendment => "Amendment to the amendment"
    (:delay, :tabled) => "Motion to table"
    (:delay, :referred) => "Motion to refer"
    (:delay, _) => "Motion to postpone"
    (:main, :denied) => "Motion to deny"
    else => motion.purpose.label
  }
}

pub fn caption(review: Review, moment: Moment) -> Text {
  match moment.event {
    :moved(motion) => {
      name = motion_name(motion, moment.pending)
      if motion.purpose is :amendment | :bundle | :regrouped { "{name} moved" } else { name }
    }
    :ended(motion, vote) => "{motion_name(motion, moment.pending)} {result_of(vote)}"
    :remark(remark) => remark_caption(review, moment.place, remark)
  }
}

fn result_of(vote: Vote) -> Text {
  margin = if vote.margin == :unanimous { "unanimously" } else { vote.margin.text() }
  "{vote.ending.label} {margin}".trim()
}

fn remark_caption(review: Review, place: Place, remark: Remark) -> Text {
  match remark {
    :discussion => "Discussion"
    :taken_up(_) => "Taken up"
    :settled(_, outcome) => outcome.label
    :pulled(item) => "{short_name(review, item)} pulled"
    :singled_out(item) => "{short_name(review, item)} singled out"
    :vetoed(item) => "{short_name(review, item)} vetoed"
    :attendance => attendance_caption(review, place)
    :in_question(_) => "Which item?"
    :pulled_unknown => "Something pulled"
    :stray(_) => "Vote with no motion"
  }
}

fn attendance_caption(review: Review, place: Place) -> Text {
  told = review.council.deeds.filter(it => it.place == place).filter_map(it => {
    :member(member) = it.deed.who else return none
    name = review.council.roster.members[member].name
    match it.deed.act {
      :recused if it.items is [item] => some("{name} recused from {short_name(review, item)}")
      :presided | :absent | :arrived | :left | :returned | :recused =>
        some("{name} {it.deed.act.name}")
      else => none
    }
  })

  if told.is_empty() { "Attendance" } else { told.join(", ") }
}

// Who's in the room at a moment, and whether they're a quorum for what's pending.
pub fn room_at(review: Review, at: Int) -> (Text, Bool) {
  (council, place, items) = (review.council, review.log[at].place, review.items_on_floor(at))
  names = council.present_at(place).map(member => {
    mark = if council.stands_aside(member, items) { " (recused)" } else { "" }
    "{council.roster.members[member].name}{mark}"
  })

  (if names.is_empty() { "Nobody" } else { names.join(", ") }, council.has_quorum(place, items))
}

// Why the item has no outcome, with the figures if its vote can't stand.
pub fn reason_for(review: Review, item: Int, gap: Gap) -> Text {
  if gap == :vote_falls and review.findings[item] is some(:falls(flaw)) {
    flaw_text(review, flaw)
  } else {
    gap.reason
  }
}

fn flaw_text(review: Review, flaw: Flaw) -> Text {
  members = review.council.roster.members
  match flaw {
    :no_quorum(counted, quorum) => "Its vote had no quorum: {counted.with_noun("member", "members")} counted toward a quorum of {quorum}."
    :too_many(votes, voters) =>
      "Its count has {votes.with_noun("vote", "votes")}, and only {voters} could vote."
    :could_not_vote(member, side) => "Its vote names {members[member].name}, who was {side.name}."
    :against_count(count, sides) =>
      "Its count, {count.text()}, doesn't fit its names: {sides_text(sides)}."
    :not_unanimous(member) => "Its vote is called unanimous, but {members[member].name} voted no."
    :could_not_carry(ayes, noes) => "It couldn't have carried, with at most {ayes.with_noun("aye", "ayes")} to {noes.with_noun("no", "noes")}."
    :too_few(ayes, needed) => "It had {ayes.with_noun("aye", "ayes")} and needs {needed}."
    :ayes_unknown(needed) => "The notes don't show how many ayes it had, and it needs {needed}."
    :absent_movers(mover, seconder) => [(mover, "moved"), (seconder, "seconded")]
      .filter(part => not part.0.is_empty())
      .map(
        ((
          meant,
          verb,
        )) => "The notes say that {member_names(review, meant, " or ")} {verb} it and was absent."
      )
      .join(" ")
    :not_a_member(name) => "Its vote names {name}, who isn't a member."
    :fits_several(name, fitting) =>
      "Its vote depends on whether “{name}” is {member_names(review, fitting, " or ")}."
    :both_ways(member) => "Its vote names {members[member].name} on two sides."
  }
}

fn sides_text(sides: [Side]) -> Text {
  (ayes, noes) = (number_on(sides, :aye), number_on(sides, :no))
  (abstained, others) = (number_on(sides, :abstained), number_on(sides, :unrecorded))
  named = "{ayes} for, {noes} against{if abstained > 0 { ", {abstained} abstaining" } else { "" }}"
  "{named} and {others.with_noun("other voter", "other voters")}"
}

pub fn member_names(review: Review, members: [Int], joint: Str = ", ") -> Text {
  members.map(member => copy review.council.roster.members[member].name).join(joint)
}

// An item's number, or its title if it has none.
pub fn short_name(review: Review, item: Int) -> Text {
  if review.items[item].number == "" { review.items[item].title } else { review.items[item].number }
}

pub fn names_of(review: Review, items: [Int]) -> Text {
  if items is [item] { return review.items[item].name() }
  names = runs_of(items).map(run => name_of_run(review, run)).join(", ")
  sections = Set.of(items.map(item => copy review.items[item].section)).keys()
  if sections is [section] and section != "" { "{section}: {names}" } else { names }
}

// Parts the items where they stop being neighbors on the agenda.
fn runs_of(items: [Int]) -> List<List<Int>> {
  var runs = List<List<Int>>()
  for item in items {
    if runs.last()?.last() != item - 1 { runs.push([]) }
    runs[runs.size - 1].push(item)
  }

  runs
}

fn name_of_run(review: Review, run: [Int]) -> Text {
  names = run.map(item => short_name(review, item))
  if names is [first, _, _, ..] { "{first} to {names[names.size - 1]}" } else { names.join(", ") }
}

// A motion that's pending during a line. Together, these draw a bar down the margin.
pub data Bar { motion: Motion, begins: Bool, ends: Bool }

pub data Line {
  key number: Int,
  text: Text,
  moments: List<Int>,
  leading_moment: Int,
  // The items that the meeting is on, and whether the line before was on others.
  items: List<Int>,
  is_new_topic: Bool,
  bars: List<Bar>,
}

// The items that the meeting is on at each moment. Discussion stays with what came before it.
pub fn topics(review: Review) -> List<List<Int>> {
  var found = List<List<Int>>()
  for at in 0..review.log.size {
    items = review.items_at(at)
    found.push(if items.is_empty() { found.last() else [] } else { items })
  }

  found
}

pub fn lines_of(review: Review, notes: Str) -> List<Line> {
  all_topics = topics(review)
  by_line = List.filled_by(review.log.size, at => at).group_by(at => review.log[at].place.line)
  texts = notes.lines()
  var lines = List<Line>()
  for number, moments in by_line {
    leading_moment = leading_of(review, moments)
    items = all_topics[leading_moment]
    lines.push(Line {
      number,
      text: texts[number].trim(),
      moments,
      leading_moment,
      items,
      is_new_topic: lines.last()?.items != items,
      bars: bars_of(review, moments),
    })
  }

  lines
}

pub fn lines_about(review: Review, lines: [Line], item: Int) -> List<Line> {
  lines.filter(
    line => line.items.has(item) or line.moments.any(at => review.items_at(at).has(item))
  )
}

// A line is filed under what it moves, or else under what it begins with.
fn leading_of(review: Review, moments: [Int]) -> Int {
  moments.first_where(at => review.log[at].event is :moved(_)) else moments[0]
}

fn bars_of(review: Review, moments: [Int]) -> List<Bar> {
  before = if moments[0] > 0 { review.log[moments[0] - 1].pending[..] } else { [] }
  after = review.log[moments[moments.size - 1]].pending
  var motions = before.list()
  for at in moments {
    for depth, motion in review.log[at].pending {
      if depth < motions.size { motions[depth] = motion } else { motions.push(motion) }
    }
  }

  motions.map(motion => Bar { motion, begins: not before.has(motion), ends: not after.has(motion) })
}
