const here = Place { line: 0, clause: 0 }
const carried = Vote { ending: :carried }

fn floor_with(purposes: [Purpose]) -> Floor {
  var floor = Floor()
  for id, purpose in purposes { floor.move(Motion { id, purpose }) }
  floor
}

fn endings(floor: Floor) -> List<(Int, Ending)> {
  floor.log.filter_map(moment => match moment.event {
    :ended(motion, vote) => some((motion.id, vote.ending))
    else => none
  })
}

test "votes go to the latest motion first" {
  var floor = floor_with([:main, :amendment, :amendment])
  expect floor.vote(here, carried)?.id == 2
  expect floor.vote(here, Vote { ending: :failed })?.id == 1
  expect floor.pending.map(motion => motion.id) == [0]
  expect floor.log.map(moment => moment.pending.size) == [1, 2, 3, 2, 1]
}

test "a vote on an amendment that nobody moved leaves the main motion pending" {
  var floor = floor_with([:main])
  vote = Vote { ending: :carried, about: :amendment }
  expect floor.vote(here, vote) is none
  expect floor.pending.size == 1
  expect floor.log.last()?.event == :remark(:stray(vote))
}

test "a vote on the main motion doesn't pass an amendment that's still pending" {
  var floor = floor_with([:bundle, :amendment])
  _ = floor.vote(here, Vote { ending: :carried, about: :main })
  expect endings(floor) == [(1, :unrecorded), (0, :carried)]
}

test "a new main motion leaves the last one without a vote" {
  floor = floor_with([:main, :amendment, :main])
  expect endings(floor) == [(1, :unrecorded), (0, :unrecorded)]
  expect floor.pending.map(motion => motion.id) == [2]
}
