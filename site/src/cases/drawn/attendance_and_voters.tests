// Draws who was there and how each voted, writes that down in many wordings, and reads back the
// rows.
import random
import ../../rules/meeting { Meeting }
import ../../testing/agendas { top }
import ../../testing/read_back { row_in }

const names: List<Text> = ["Chen", "Diaz", "Ford", "Lind", "Moss"]

type Stance = aye | no | abstains | is_recused
type Style = roll_call | lists | announced | exceptions | count_only

// Before the item is taken up, each of `movers` leaves if he's there and comes in if he isn't.
type Member = Int where 0 <= it < 5
type Movers = List<Member> where it.size <= 2

data Business {
  movers: Movers,
  stances: [Stance?; 5],
  needs_four: Bool,
  is_amended: Bool,
  // The clerk's third figure has everyone who voted neither way.
  counts_everyone: Bool,
  style: Style,
}

type Sitting = List<Business> where it.size <= 4

type Pen { dice: random.Rng, notes: Text = "" }

fn Pen.pick(edit self, choices: [Str]) -> Text { choices[@dice.below(choices.size)] }

fn Pen.write(edit self, choices: [Str]) {
  @notes.add(@pick([" ", "\n"]))
  @notes.add(@pick(choices))
}

// `sides` has each member's place in the row.
fn on(sides: [Text], side: Str) -> List<Text> {
  [0, 1, 2, 3, 4].filter(member => sides[member] == side).map(member => copy names[member])
}

fn Pen.vote(edit self, sides: [Text], verdict: Str, count: Str, style: Style) {
  (ayes, noes, abstained) = (on(sides, "Ayes"), on(sides, "Noes"), on(sides, "Abstained"))
  match style {
    :roll_call => {
      joint = @pick([" ", " ", " - ", ": ", "-", "–", "—", "--", "- ", " -", "‑"])
      ballots = ayes.map(it => "{it}{joint}aye")
        + noes.map(it => "{it}{joint}nay")
        + abstained.map(it => "{it}{joint}abstain")
      roll = "Roll call: {ballots.sorted().join(@pick([", ", "; ", "\n"]))}."
      @write(["{roll} {verdict}.", "{verdict}. {roll}"])
    }
    :lists => {
      lists = [("Ayes", ayes), ("Noes", noes), ("Abstain", abstained)]
        .map(
          ((
            label,
            some_names,
          )) => "{label}: {if some_names.is_empty() { "none" } else { some_names.join(", ") }}."
        )
        .join(@pick([" ", "\n"]))
      @write(["{lists} {verdict}.", "{verdict} {count}.\n{lists}"])
    }
    :announced => {
      lists = [
        ("AYES", ayes),
        ("NOES", noes),
        ("ABSTAIN", abstained),
        ("ABSENT", on(sides, "Absent")),
      ]
        .map(list => "{list.0}: {if list.1.is_empty() { "None" } else { list.1.join(", ") }}")
        .join(@pick(["\n", "\n\n", "; ", ". ", " "]))
      how = @pick([
        "by the following vote",
        "on the following roll call vote",
        "upon the following votes",
      ])
      @write(["Motion {verdict.lower_ascii()} {how}:{@pick([" ", "\n"])}{lists}."])
    }
    :exceptions => {
      parts = [
        (noes, @pick(["no", "opposed", "voting against"])),
        (abstained, @pick(["abstained", "abstaining"])),
      ]
        .filter(part => not part.0.is_empty())
        .map(((some_names, cue)) => "{some_names.join(" and ")} {cue}")
        .join(", ")
      told = if parts == "" {
        ""
      } else {
        @pick([", {parts}", " ({parts})", ". {parts}", " with {parts}"])
      }

      @write(["{verdict} {count}{told}."])
    }
    :count_only => @write(["{verdict} {count}."])
  }
}

// Writes the item's business, and returns the row that it should get, or the start of that.
fn Pen.business(edit self, number: Int, business: Business, is_there: [Bool]) -> Text {
  @notes.add("\nItem {number}.")
  var sides = List<Text>()
  for member, name in names {
    stance = business.stances[member] else Stance.aye
    if is_there[member] and stance == :is_recused {
      @write(["{name} recused.", "{name} recused from item {number}.", "Recused: {name}."])
    }

    sides.push(match stance {
      _ if not is_there[member] => "Absent"
      :aye => "Ayes"
      :no => "Noes"
      :abstains => "Abstained"
      :is_recused => "Recused"
    })
  }

  @write(["Motion to approve."])
  if business.is_amended {
    @write([
      "Motion to amend. Ayes: Ford. Noes: Chen, Diaz. Failed.",
      "Motion to amend. Failed 1-2 (Lind yes).",
      "Motion to amend. Failed by the following vote:\nAYES: Ford\nNOES: Chen, Diaz.",
    ])
    @write(["On the main motion:"])
  }

  (ayes, noes, abstained) =
    (on(sides, "Ayes").size, on(sides, "Noes").size, on(sides, "Abstained").size)
  count = if abstained > 0 { "{ayes}–{noes}–{abstained}" } else { "{ayes}–{noes}" }
  rest = names.size - ayes - noes
  written = if business.counts_everyone and rest > 0 { "{ayes}-{noes}-{rest}" } else { count }
  @vote(sides, if ayes > noes { "Carried" } else { "Failed" }, written, business.style)

  voters = ayes + noes + abstained
  if voters < 3 {
    return "Unresolved | Its vote had no quorum: {voters} member"
  }

  if ayes > noes and business.needs_four and ayes < 4 { return "Unresolved | It had {ayes} aye" }
  if business.style == :count_only and not [ayes, noes, abstained].has(voters) {
    sides = sides.map(side => if side is "Absent" | "Recused" { side } else { "Not recorded" })
  }

  lists = ["Ayes", "Noes", "Abstained", "Recused", "Absent", "Not recorded"]
    .filter(side => sides.has(side))
    .map(side => "{side}: {on(sides, side).join(", ")}.")
  "{if ayes > noes { "Approved" } else { "Motion failed" }} | {count} | {lists.join(" ")}"
}

test "a sitting that's written down reads back as it happened" (
  sitting: Sitting,
  late: Member?,
  seed: u32,
) {
  var pen = Pen { dice: random.new(seed) }, is_there = [true; 5], has_come = [true; 5]
  if late is some(member) {
    (is_there[member], has_come[member]) = (false, false)
    others = names.filter(name => name != names[member]).join(", ")
    pen.write(["Absent: {names[member]}.", "Present: {others}.", "Apologies from {names[member]}."])
  }

  var agenda = Text(top), rows = List<Text>()
  for at, business in sitting {
    agenda.add(
      "\n{at + 1}. Matter {at + 1}{if business.needs_four { " (two-thirds vote required)" } else { "" }}"
    )
    for member in business.movers {
      verb = if is_there[member] {
        "left"
      } else if has_come[member] {
        "returned"
      } else {
        "arrived"
      }

      pen.write(["{names[member]} {verb}.", "Councillor {names[member]} {verb} at 8:{at}0."])
      (is_there[member], has_come[member]) = (not is_there[member], true)
    }

    rows.push(pen.business(at + 1, business, is_there))
  }

  meeting = Meeting { agenda, notes: pen.notes }
  for at, expected in rows {
    row = row_in(meeting, "{at + 1}")
    expect (
      meeting.notes,
      if expected.starts_with("Unresolved") { row.first_bytes(expected.size) } else { row },
    ) == (meeting.notes, expected)
  }
}
