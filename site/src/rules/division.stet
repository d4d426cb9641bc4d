// How each member voted on one item, and whether that vote can stand.

pub table Side | label: Str {
  aye          | "Ayes"
  no           | "Noes"
  abstained    | "Abstained"
  recused      | "Recused"
  absent       | "Absent"
  unrecorded   | "Not recorded"
}

pub type Way = Side where it is :aye | :no | :abstained

// What the notes say of one member.
pub data Seat { is_there: Bool = true, is_recused: Bool = false, way: Way? = none }

// A count in two figures doesn't say how many abstained.
pub data Count { ayes: Int, noes: Int, abstentions: Int? = none }

// What the notes say of how a vote divided. Figures are shown as they're written, and give no count
// if a side is a word, as in "5–none".
pub type Margin = unstated | unanimous | figures(written: Text, count: Count?)

// A vote as the notes give it, for one of the items that it's on. `whole` differs from `seats` if a
// member is recused from, or abstains on, just this item of a bundle.
pub data Taken {
  seats: List<Seat>,
  whole: List<Seat>,
  is_carried: Bool,
  count: Count? = none,
  is_unanimous: Bool = false,
  // Someone with no name voted no or abstained.
  has_unnamed: Bool = false,
  // Each is 0 if the vote needs none.
  quorum: Int = 0,
  needed: Int = 0,
} where seats.size == whole.size

// `sides` has each member's, in order.
pub data Division { sides: List<Side>, count: Count? }

pub type Flaw =
  | no_quorum(counted: Int, quorum: Int)
  | too_many(votes: Int, voters: Int)
  | could_not_vote(member: Int, Side)
  | against_count(Count, sides: List<Side>)
  | not_unanimous(member: Int)
  | could_not_carry(ayes: Int, noes: Int)
  | too_few(ayes: Int, needed: Int)
  | ayes_unknown(needed: Int)
  // The rest keep a vote from being judged at all. Here each list has whom that name could mean,
  // and is empty if he was there.
  | absent_movers(mover: List<Int>, seconder: List<Int>)
  | not_a_member(name: Text)
  | fits_several(name: Text, members: List<Int>)
  | both_ways(member: Int)

pub type Finding = stands(Division) | falls(Flaw)

pub fn Count.text(self) -> Text {
  if @abstentions is some(third) { "{@ayes}–{@noes}–{third}" } else { "{@ayes}–{@noes}" }
}

pub fn Margin.of_sides(ayes: Int, noes: Int) -> Margin {
  count = Count { ayes, noes }
  :figures(count.text(), count)
}

pub fn Margin.count(self) -> Count? {
  if self is :figures(_, count) { count } else { none }
}

pub fn Margin.text(self) -> Text {
  match self {
    :unstated => ""
    :unanimous => "unanimous"
    :figures(written, _) => written
  }
}

// Each member has one side. He's Recused or Absent just if he was, and otherwise on any side that
// the notes name.
pub spec fn is_true_to(seats: [Seat], sides: [Side]) -> Bool {
  sides.size == seats.size and every member, seat in seats {
    (sides[member] == :recused) == seat.is_recused
      and (sides[member] == :absent) == (not seat.is_there and not seat.is_recused)
      and (if seat.is_there and not seat.is_recused and seat.way is some(way) {
        sides[member] == way
      })
  }
}

// No side has more names than the count gives it, and those who aren't recorded could make up the
// rest. There's a count if every voter is placed.
pub spec fn agrees_with_count(division: Division) -> Bool {
  unrecorded = division.sides.count(it => it == :unrecorded)
  count = division.count else return unrecorded > 0
  abstained = division.sides.count(it => it == :abstained)
  ayes_left = count.ayes - division.sides.count(it => it == :aye)
  noes_left = count.noes - division.sides.count(it => it == :no)
  others_left = (count.abstentions else abstained) - abstained
  min(ayes_left, min(noes_left, others_left)) >= 0
    and ayes_left + noes_left + others_left <= unrecorded
}

// The row names this many ayes, or else its count gives them.
pub spec fn has_ayes(division: Division, needed: Int) -> Bool {
  division.sides.count(it => it == :aye) >= needed
    or (division.count is some(count) and count.ayes >= needed)
}

pub spec fn votes_in(count: Count) -> Int { count.ayes + count.noes + (count.abstentions else 0) }

pub fn judge(taken: Taken) -> Finding {
  spec counted = taken.seats.count(seat => seat.is_there and not seat.is_recused)
  spec on_whole = taken.whole.count(seat => seat.is_there and not seat.is_recused)
  claim (result is :falls(:no_quorum(_, _))) == (counted < taken.quorum)
  claim if result is :stands(division) {
    is_true_to(taken.seats, division.sides)
      and agrees_with_count(division)
      and (if taken.is_carried { has_ayes(division, taken.needed) })
      and every seat in taken.seats { seat.way is none or (seat.is_there and not seat.is_recused) }
  }

  // A count is too large only if it has more ayes and noes than voters, or more votes than members.
  claim if result is :falls(:too_many(_, _)) {
    taken.count is some(count)
      and (count.ayes + count.noes > on_whole or votes_in(count) > taken.whole.size)
  }

  // If it's too large as it's written, the row has its ayes and noes, and those who abstained.
  claim if result is :stands(division)
      and taken.seats == taken.whole
      and taken.count is some(written)
      and votes_in(written) > counted {
    division.count is some(count)
      and (count.ayes, count.noes) == (written.ayes, written.noes)
      and votes_in(count) == counted
      and count.abstentions != 0
  }

  // No item's count has more votes than it had voters.
  claim if result is :stands(division) and division.count is some(count) {
    votes_in(count) <= counted
  }

  voters = taken.seats.count(seat => seat.is_there and not seat.is_recused)
  if voters < taken.quorum { return :falls(:no_quorum(voters, taken.quorum)) }
  if taken.seats.find_where(seat => seat.way is not none and not seat.can_vote()) is some(member) {
    return :falls(:could_not_vote(member, taken.seats[member].side()))
  }

  divide(Taken { ..taken, count: taken.count.map(count => of_voters(count, taken.whole)) })
}

// A third figure that's too large has members who were absent or recused, as many as it takes. It's
// left as it's written if that can't make it fit.
fn of_voters(count: Count, seats: [Seat]) -> Count {
  third = count.abstentions else return count
  abstained = seats.count(seat => seat.can_vote()) - count.ayes - count.noes
  if not 0 <= abstained < third or count.ayes + count.noes + third > seats.size { return count }
  Count { ..count, abstentions: if abstained > 0 { abstained } else { none } }
}

fn divide(taken: Taken) -> Finding {
  claim if result is :falls(:too_many(_, _)) {
    taken.count is some(count) and votes_in(count) > taken.whole.count(seat => seat.can_vote())
  }

  claim if result is :stands(division) and division.count is some(count) {
    votes_in(count) <= taken.seats.count(seat => seat.can_vote())
  }

  claim if result is :stands(division)
      and taken.seats == taken.whole
      and taken.count is some(given)
      and votes_in(given) == taken.seats.count(seat => seat.can_vote()) {
    division.count == given
  }

  // A bundle's count may already allow for those who stood apart from this item.
  is_own = taken.count is some(count) and is_whole_count(count, sides_of(taken.seats))
  counted_sides = sides_of(if is_own { taken.seats } else { taken.whole })
  if flaw_in_names(taken, counted_sides) is some(flaw) { return :falls(flaw) }

  placed = with_rest(counted_sides, rest_of(taken, counted_sides))
  sides = for_item(taken, placed)
  prove if taken.seats == taken.whole and taken.count is not none { sides == placed }
  division = Division { sides, count: count_for_item(taken, placed, sides) }
  if flaw_in_result(taken, division) is some(flaw) { :falls(flaw) } else { :stands(division) }
}

fn Seat.can_vote(self) -> Bool { @is_there and not @is_recused }

fn Seat.side(self) -> Side {
  if @is_recused { :recused } else if not @is_there { :absent } else { @way else :unrecorded }
}

fn sides_of(seats: [Seat]) -> List<Side> { seats.map(seat => seat.side()) }
pub fn number_on(sides: [Side], side: Side) -> Int { sides.count(it => it == side) }

// How many of the count's ayes, noes and abstentions have no name.
fn unnamed_in(count: Count, sides: [Side]) -> (Int, Int, Int) {
  abstained = number_on(sides, :abstained)
  (
    count.ayes - number_on(sides, :aye),
    count.noes - number_on(sides, :no),
    (count.abstentions else abstained) - abstained,
  )
}

fn fits(count: Count, sides: [Side]) -> Bool {
  (ayes, noes, others) = unnamed_in(count, sides)
  ayes >= 0 and noes >= 0 and others >= 0 and ayes + noes + others <= number_on(sides, :unrecorded)
}

// It accounts for every voter.
fn is_whole_count(count: Count, sides: [Side]) -> Bool {
  (ayes, noes, others) = unnamed_in(count, sides)
  fits(count, sides) and ayes + noes + others == number_on(sides, :unrecorded)
}

fn flaw_in_names(taken: Taken, sides: [Side]) -> Flaw? {
  claim result is not some(:no_quorum(_, _))

  count = taken.count
    else return if taken.is_unanimous and taken.is_carried {
      :not_unanimous(try sides.find(:no))
    } else {
      none
    }

  votes = count.ayes + count.noes + (count.abstentions else 0)
  voters = sides.count(side => side is not :recused | :absent)
  if votes > voters { return :too_many(votes, voters) }
  if fits(count, sides) { none } else { :against_count(count, sides) }
}

// The side of the voters whom the notes don't name, if there's only one that they can be on.
fn rest_of(taken: Taken, sides: [Side]) -> Way? {
  count = taken.count else {
    has_exceptions = not sides.has(:aye) and (sides.has(:no) or sides.has(:abstained))
    are_ayes = taken.is_carried and not taken.has_unnamed and (taken.is_unanimous or has_exceptions)
    return if are_ayes { some(:aye) } else { none }
  }

  // "Failed 5-0" may give the winning side first.
  has_enough = count.ayes > count.noes and count.ayes >= taken.needed
  if not taken.is_carried and has_enough and not sides.has(:no) { return none }

  (ayes, noes, others) = unnamed_in(count, sides)
  rest = number_on(sides, :unrecorded)
  if ayes == rest {
    :aye
  } else if noes == rest {
    :no
  } else if others == rest {
    :abstained
  } else {
    none
  }
}

fn with_rest(sides: [Side], rest: Way?) -> List<Side> {
  spec unrecorded = number_on(sides, :unrecorded)
  claim number_on(result, :aye)
    == number_on(sides, :aye) + (if rest == :aye { unrecorded } else { 0 })
  claim number_on(result, :no) == number_on(sides, :no) + (if rest == :no { unrecorded } else { 0 })
  claim number_on(result, :abstained)
    == number_on(sides, :abstained) + (if rest == :abstained { unrecorded } else { 0 })
  claim number_on(result, :unrecorded) == (if rest is none { unrecorded } else { 0 })

  sides.map(side => if side == :unrecorded and rest is some(way) { way } else { side })
}

// `placed` has the sides in the vote as a whole.
fn for_item(taken: Taken, placed: [Side]) -> List<Side> {
  require placed.size == taken.seats.size
  claim is_true_to(taken.seats, result)

  sides = List.filled_by(placed.size, member => {
    own = taken.seats[member].side()
    if own == :unrecorded and placed[member] is :aye | :no | :abstained {
      placed[member]
    } else {
      own
    }
  })

  with_rest(sides, if taken.count is none { rest_of(taken, sides) } else { none })
}

fn count_for_item(taken: Taken, placed: [Side], sides: [Side]) -> Count? {
  claim if result is some(count) { fits(count, sides) } else { number_on(sides, :unrecorded) > 0 }

  (ayes, noes, abstained) =
    (number_on(sides, :aye), number_on(sides, :no), number_on(sides, :abstained))
  has_third = taken.count?.abstentions is not none
  if number_on(sides, :unrecorded) == 0 {
    return Count {
      ayes,
      noes,
      abstentions: if has_third or abstained > 0 { abstained } else { none },
    }
  }

  // A member who stood apart takes his vote with him.
  whole = try taken.count
  count = Count {
    ayes: whole.ayes + ayes - number_on(placed, :aye),
    noes: whole.noes + noes - number_on(placed, :no),
    abstentions: whole.abstentions.map(it => it + abstained - number_on(placed, :abstained)),
  }

  // If the notes don't say how he voted on the whole, he may be one of its ayes.
  in_doubt = number_on(placed, :unrecorded) - number_on(sides, :unrecorded)
  is_sure = in_doubt == 0 or (count == whole and max(count.ayes - in_doubt, 0) >= taken.needed)
  if is_sure and fits(count, sides) { count } else { none }
}

fn flaw_in_result(taken: Taken, division: Division) -> Flaw? {
  claim result is not some(:no_quorum(_, _))
  claim if result is none and taken.is_carried { has_ayes(division, taken.needed) }

  if not taken.is_carried { return none }
  named = number_on(division.sides, :aye)
  most = division.count?.ayes else named + number_on(division.sides, :unrecorded)
  noes = division.count?.noes else number_on(division.sides, :no)
  if most <= noes { return :could_not_carry(most, noes) }
  if (division.count?.ayes else named) >= taken.needed { return none }
  if division.count is none { :ayes_unknown(taken.needed) } else { :too_few(most, taken.needed) }
}

// The sides that have anyone on them, each with its members in order.
pub fn Division.lists(self) -> List<(Side, List<Int>)> {
  claim every side in @sides { result.any(list => list.0 == side) }
  claim every at in 1..result.size { Int(result[at - 1].0) < Int(result[at].0) }
  claim every list in result { not list.1.is_empty() and lists_just(@sides, list.0, list.1) }

  var lists = List<(Side, List<Int>)>()
  for side in Side.all {
    members = members_on(@sides, side)
    if not members.is_empty() { lists.push((side, members)) }
  }

  lists
}

spec fn lists_just(sides: [Side], side: Side, members: [Int]) -> Bool {
  (every member in 0..sides.size { members.has(member) == (sides[member] == side) })
    and (every member in members { 0 <= member < sides.size })
    and every at in 1..members.size { members[at - 1] < members[at] }
}

fn members_on(sides: [Side], side: Side) -> List<Int> {
  claim lists_just(sides, side, result)

  var members = List<Int>()
  for member, it in sides {
    if it == side { members.push(member) }
  }

  members
}
