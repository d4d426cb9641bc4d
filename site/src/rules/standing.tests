import ./floor { Ending, Floor, Place, Purpose }

const here = Place { line: 0, clause: 0 }

// Every motion is on items 0 and 1 if it's on several, and otherwise on item 0.
type Step = move(Purpose, Outcome) | vote(Ending) | say(Remark) | adjourn

const approve = Step.move(:main, :approved)
const amend = Step.move(:amendment, :approved)
const bundle = Step.move(:bundle, :approved)
const regroup = Step.move(:regrouped, :approved)
const reopen = Step.move(:reopening, :approved)
const carry = Step.vote(:carried)
const defeat = Step.vote(:failed)
const pull = Step.say(:pulled(0))

type Fate = got(Outcome) | lacks(Gap)

fn fate(steps: [Step], item: Int = 0) -> Fate {
  var floor = Floor()
  for id, step in steps {
    match step {
      :move(purpose, aim) => {
        items: List<Int> = if purpose is :bundle | :regrouped { [0, 1] } else { [0] }
        floor.move(Motion { id, purpose, aim, items })
      }
      :vote(ending) => _ = floor.vote(here, Vote { ending })
      :say(remark) => floor.remark(here, remark)
      :adjourn => floor.clear(:unrecorded)
    }
  }

  match standing_of(floor.log, item) {
    :decided(outcome, _) => :got(outcome)
    :open(gap) => :lacks(gap)
  }
}

test "a main motion decides its item" {
  expect fate([]) == :lacks(:unmentioned)
  expect fate([:say(:taken_up([0]))]) == :lacks(:undecided)
  expect fate([approve, carry]) == :got(:approved)
  expect fate([approve, carry], item: 1) == :lacks(:unmentioned)
  expect fate([approve, defeat]) == :got(:failed)
  expect fate([approve, :vote(:died)]) == :got(:died)
  expect fate([approve, :vote(:withdrawn)]) == :lacks(:undecided)
  expect fate([approve, :vote(:unclear)]) == :lacks(:unclear_vote)
}

test "a motion to deny that fails approves nothing" {
  expect fate([:move(:main, :denied), carry]) == :got(:denied)
  expect fate([:move(:main, :denied), defeat]) == :lacks(:undecided)
}

test "an amendment that passes leaves the item open until the main motion is voted on" {
  expect fate([approve, amend, carry]) == :lacks(:only_amended)
  expect fate([approve, amend, carry, :adjourn]) == :lacks(:no_vote)
  expect fate([approve, amend, carry, defeat]) == :got(:failed)
  expect fate([approve, amend, defeat, carry]) == :got(:approved)
}

test "a pulled item gets nothing from the bundle, whenever it's pulled" {
  for steps in [[pull, bundle, carry], [bundle, pull, carry], [bundle, carry, pull]] {
    expect fate(steps) == :lacks(:pulled)
    expect fate(steps, item: 1) == :got(:approved)
  }

  expect fate([bundle, carry, pull, approve, defeat]) == :got(:failed)
}

test "pulled items can be approved together, unless one is pulled again" {
  expect fate([pull, regroup, carry]) == :got(:approved)
  expect fate([pull, regroup, pull, carry]) == :lacks(:pulled)
}

test "a pull that names no item puts the whole bundle in doubt" {
  expect fate([pull, regroup, :say(:pulled_unknown), carry]) == :lacks(:maybe_pulled)
  expect fate([:say(:pulled_unknown), bundle, carry], item: 1) == :lacks(:maybe_pulled)
}

test "a second decision conflicts with a final one, unless the item was reopened" {
  postpone = Step.move(:delay, :postponed)
  expect fate([approve, carry, postpone, carry]) == :lacks(:conflict)
  expect fate([approve, carry, :move(:main, :denied), carry, approve, carry]) == :lacks(:conflict)
  expect fate([approve, carry, reopen, carry]) == :lacks(:reopened)
  expect fate([approve, carry, reopen, defeat]) == :got(:approved)
  expect fate([approve, carry, reopen, carry, postpone, carry]) == :got(:postponed)
  expect fate([approve, defeat, approve, carry]) == :got(:approved)
  expect fate([postpone, carry, :say(:settled(0, :no_action))]) == :got(:postponed)
}

test "a vote that's missing or unclear doesn't clear the way for a second decision" {
  deny = Step.move(:main, :denied)
  gap = each(Step.adjourn, Step.vote(:unclear))
  expect fate([approve, carry, deny, gap]) == :lacks(:moved_again)
  expect fate([approve, carry, deny, gap, deny, carry]) == :lacks(:moved_again)
  expect fate([approve, carry, deny, carry, approve, gap, approve, carry]) == :lacks(:conflict)
  expect fate([approve, carry, deny, gap, reopen, carry, deny, carry]) == :got(:denied)
}

test "a motion that wasn't understood doesn't let an approval past a cancellation" {
  var floor = Floor()
  for (aim, is_vague) in [
    (Outcome.resolved, false),
    (Outcome.resolved, true),
    (Outcome.approved, false),
  ] {
    floor.move(Motion { id: floor.log.size, purpose: :main, aim, is_vague, items: [0] })
    _ = floor.vote(here, Vote { ending: :carried })
  }

  expect standing_of(floor.log, 0) == :open(:conflict)
}

test "a bundle that fails decides nothing, but conflicts with an approval" {
  expect fate([bundle, defeat]) == :lacks(:undecided)
  expect fate([bundle, defeat, bundle, carry]) == :got(:approved)
  expect fate([bundle, carry, bundle, defeat]) == :lacks(:conflict)
  expect fate([bundle, carry, :move(:bundle, :denied), defeat]) == :got(:approved)
  expect fate([pull, approve, carry, bundle, defeat]) == :got(:approved)
}

test "noting an item doesn't hide a missing vote" {
  expect fate([approve, :adjourn, :say(:settled(0, :noted))]) == :lacks(:no_vote)
  expect fate([:move(:main, :noted), amend, carry, carry]) == :got(:noted)
}
