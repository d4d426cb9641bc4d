// Gathers what the notes say of the vote that would decide an item, and has it judged.
import ../reading/agenda/agenda { Item, adjournment }
import ../reading/agenda/roster { Roster }
import ../reading/members/attendance { Presence }
import ../reading/members/deeds { Who, members_meant }
import ../reading/members/placing { Placed }
import ../reading/words/words { words_of }
import ./division { Division, Finding, Flaw, Seat, Taken, Way, agrees_with_count, has_ayes, judge }
import ./floor { Moment, Place }
import ./outcome { Outcome }
import ./standing { is_pulled_from }

// The members, and what the notes say that they did. There are none if the agenda lists none.
pub data Council { roster: Roster, deeds: List<Placed>, attendance: List<Presence> }
  where attendance.size == roster.members.size

pub fn Council.has_members(self) -> Bool { not @roster.members.is_empty() }

// The members who are in the room at a clause of the notes.
pub fn Council.present_at(self, place: Place) -> List<Int> {
  List.filled_by(@attendance.size, member => member).filter(it => @attendance[it].is_there(place))
}

// Whether he's recused from all of the items, if there are any.
pub fn Council.stands_aside(self, member: Int, items: [Int]) -> Bool {
  not items.is_empty() and items.all(item => @is_recused(member, item))
}

// At a clause of the notes, for a motion on the items. They're empty if there's no such motion.
pub fn Council.has_quorum(self, place: Place, items: [Int]) -> Bool {
  // A member counts toward it just if he could vote on some of the business.
  claim result
    == (range_list(0, @attendance.size).count(member => {
      if items.is_empty() {
        @attendance[member].is_there(place)
      } else {
        items.any(item => could_vote(self, member, item, place))
      }
    }) >= @roster.quorum)

  @present_at(place).count(member => not @stands_aside(member, items)) >= @roster.quorum
}

// Those who are said to have come, gone, stood aside, moved or seconded.
pub fn Council.named_outside_votes(self, log: [Moment]) -> List<(Place, Who)> {
  if not @has_members() { return [] }
  var named = @deeds.filter(it => not it.deed.act.is_vote()).map(it => (it.place, it.deed.who))
  var seen = Set<Int>()
  for moment in log {
    :moved(motion) = moment.event else continue
    if seen.has(motion.id) { continue }
    seen.add(motion.id)
    for name in [motion.mover, motion.seconder] {
      (members, _) = @roster.named_at(words_of(name), 0) else continue
      if members.size > 1 { named.push((moment.place, :either(name, members))) }
    }
  }

  named
}

fn Council.is_recused(self, member: Int, item: Int) -> Bool {
  @deeds.any(
    it => it.deed.act == :recused and it.deed.who == :member(member) and it.items.has(item)
  )
}

spec fn could_vote(council: Council, member: Int, item: Int, place: Place) -> Bool {
  council.attendance[member].is_there(place) and not any it in council.deeds {
    it.deed.act == :recused and it.deed.who == :member(member) and it.items.has(item)
  }
}

// The vote at `place` had a quorum for the item, which is `listed`, and any ayes that it needs. The
// division has each member once, among the voters just if he could vote, and agrees with its count.
pub spec fn is_sound(
  council: Council,
  item: Int,
  listed: Item,
  place: Place,
  outcome: Outcome,
  division: Division,
) -> Bool {
  members = council.roster.members.size
  counted = range_list(0, members).count(member => could_vote(council, member, item, place))
  (counted >= council.roster.quorum or listed.is_just(adjournment))
    and (if outcome is :approved | :resolved and listed.need is some(need) {
      has_ayes(division, need.ayes)
    })
    and agrees_with_count(division)
    and division.sides.size == members
    and every member, side in division.sides {
      (side is not :recused | :absent) == could_vote(council, member, item, place)
    }
}

// The motion's mover and seconder were there when they spoke. The division of its vote has
// either as Absent only if he left in between.
pub spec fn has_its_movers(council: Council, moment: Moment, division: Division) -> Bool {
  if moment.event is :ended(motion, _) {
    could_speak(council, motion.mover, motion.moved_at, moment.place, division)
      and could_speak(council, motion.seconder, motion.seconded_at, moment.place, division)
  }
}

spec fn could_speak(
  council: Council,
  name: Str,
  spoke: Place,
  vote: Place,
  division: Division,
) -> Bool {
  every member, presence in council.attendance {
    if members_meant(name, council.roster) is [only] and only == member {
      presence.is_there_to_speak(spoke)
        and (if division.sides.get(member) == :absent {
          any change in presence.changes {
            change.act == :left and change.follows(spoke) and not vote.is_before(change.place)
          }
        })
    }
  }
}

// For the moment `at`, which gives the item its outcome. It's none if that's no vote.
pub fn Council.finding(
  self,
  log: [Moment],
  at: Size,
  item: Int,
  listed: Item,
  outcome: Outcome,
) -> Finding? {
  claim (result is not none)
    == (@has_members() and log[at].is_vote() and log[at].event is :ended(_, _))
  claim if result is some(:stands(division))
      and (outcome is not :approved | :resolved or log[at].is_passage()) {
    is_sound(self, item, listed, log[at].place, outcome, division)
  }

  claim if result is some(:stands(division)) { has_its_movers(self, log[at], division) }

  :ended(motion, vote) = log[at].event else return none
  if not @has_members() or not log[at].is_vote() { return none }
  place = log[at].place
  ballots = @deeds.filter(it => is_ballot(it, place, item))
  if @doubt_about(ballots, place, item) is some(flaw) { return :falls(flaw) }
  mover = @absent_speaker(motion.mover, motion.moved_at, place, item)
  seconder = @absent_speaker(motion.seconder, motion.seconded_at, place, item)
  if not (mover.is_empty() and seconder.is_empty()) {
    return :falls(:absent_movers(mover, seconder))
  }

  bundle = motion.items.filter(other => not is_pulled_from(log, at, motion, other))
  (seats, whole) = @seats_at(place, item, bundle, ballots)

  // A motion that failed is told from one that fell short by what it would have needed.
  aim = if vote.ending == :failed and outcome == :failed { motion.aim } else { outcome }
  judge(Taken {
    seats,
    whole,
    is_carried: vote.ending == :carried,
    count: vote.margin.count(),
    is_unanimous: vote.margin == :unanimous and not ballots.any(it => it.deed.is_exception),
    has_unnamed: ballots.any(it => it.deed.who == :unnamed),
    quorum: if listed.is_just(adjournment) { 0 } else { @roster.quorum },
    needed: if aim is :approved | :resolved { listed.need?.ayes else 0 } else { 0 },
  })
}

// Each member's part in the vote at `place`, on the item and on its whole bundle.
fn Council.seats_at(
  self,
  place: Place,
  item: Int,
  bundle: [Int],
  ballots: [Placed],
) -> (List<Seat>, List<Seat>) {
  claim result.0.size == @attendance.size and result.1.size == @attendance.size
  claim every member, seat in result.0 {
    seat.is_there == @attendance[member].is_there(place)
      and seat.is_recused == @is_recused(member, item)
  }

  claim result.0.count(seat => seat.is_there and not seat.is_recused)
    == range_list(0, @attendance.size).count(member => could_vote(self, member, item, place))

  shared = ballots.filter(it => it.items.is_empty() or bundle.all(other => it.items.has(other)))
  seats = List.filled_by(@attendance.size, member => {
    is_recused = @is_recused(member, item)
    is_apart = is_recused and not bundle.all(other => @is_recused(member, other))
    way = way_of(member, ballots.filter(it => not shared.has(it)))
      else if is_apart { none } else { way_of(member, shared) }
    Seat { is_there: @attendance[member].is_there(place), is_recused, way }
  })

  whole = List.filled_by(seats.size, member => Seat {
    is_there: seats[member].is_there,
    is_recused: bundle.all(other => @is_recused(member, other)),
    way: way_of(member, shared),
  })

  (seats, whole)
}

// Whom the name could mean, if none of them was there to move or second. Nor was one who'd be
// listed as Absent from the vote, unless the notes have him leave in between.
fn Council.absent_speaker(self, name: Str, spoke: Place, vote: Place, item: Int) -> List<Int> {
  members = members_meant(name, @roster)
  is_possible = members.any(member => {
    presence = @attendance[member]
    has_left = presence.changes.any(
      change => change.act == :left and change.follows(spoke) and not vote.is_before(change.place)
    )

    presence.is_there_to_speak(spoke)
      and (presence.is_there(vote) or has_left or @is_recused(member, item))
  })

  if is_possible { [] } else { members }
}

// A member's vote that's told with no result is on whichever vote decides its item.
fn is_ballot(it: Placed, vote: Place, item: Int) -> Bool {
  it.deed.act.is_vote()
    and if it.items.is_empty() {
      it.vote == vote
    } else {
      it.items.has(item) and (it.vote else vote) == vote
    }
}

// "Ford opposed. Ford abstained." is an abstention.
fn way_of(member: Int, ballots: [Placed]) -> Way? {
  own = ballots.filter(it => it.deed.who == :member(member))
  match (try own.min_by(it => it.deed.is_view)).deed.act {
    :aye => :aye
    :no => :no
    else => :abstained
  }
}

// A name that leaves it unknown who voted, or who could have.
fn Council.doubt_about(self, ballots: [Placed], vote: Place, item: Int) -> Flaw? {
  for it in ballots + @deeds.filter(it => @bears_on(it, vote, item)) {
    match it.deed.who {
      :stranger(name) => return :not_a_member(name)
      :either(name, members) => return :fits_several(name, members)
      :member(member) if ballots.any(other => is_against(other, it)) => return :both_ways(member)
      :member(_) | :unnamed => {}
    }
  }

  none
}

fn Council.bears_on(self, it: Placed, vote: Place, item: Int) -> Bool {
  it.deed.who is :either(_, members) and match it.deed.act {
    :presided => members.any(member => not @attendance[member].is_there(vote))
    :listed | :answered | :absent | :arrived => true
    :left | :returned => not vote.is_before(it.place)
    :recused => it.items.has(item)
    :present | :aye | :no | :abstained => false
  }
}

fn is_against(one: Placed, other: Placed) -> Bool {
  (one.deed.who, one.deed.is_view, one.items) == (other.deed.who, other.deed.is_view, other.items)
    and one.deed.act != other.deed.act
}
