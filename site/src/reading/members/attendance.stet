// Who's in the room at each moment of the meeting.
import ../../rules/floor { Moment, Place }
import ./cues { Act }
import ./placing { Placed }

// From `place` on, the member is there or isn't. `act` is what the notes say of him.
pub data Change {
  place: Place,
  is_there: Bool,
  act: Act,
  time: Text = "",
  has_spoken: Bool = false,
}

// Whether it comes after a motion or a second of his at `spoke`, even in the same clause.
pub fn Change.follows(self, spoke: Place) -> Bool {
  spoke.is_before(@place) or (spoke == @place and @has_spoken)
}

// One member's part in the meeting. The changes are in order.
pub data Presence { is_at_start: Bool = true, changes: List<Change> = [] }

pub fn Presence.is_there(self, place: Place) -> Bool {
  @changes.last_where(change => not place.is_before(change.place))?.is_there else @is_at_start
}

// When he moved or seconded.
pub fn Presence.is_there_to_speak(self, spoke: Place) -> Bool {
  @changes.last_where(change => not change.follows(spoke))?.is_there else @is_at_start
}

pub fn Presence.is_ever_there(self) -> Bool { @is_at_start or not @changes.is_empty() }

// `members` is how many there are.
pub fn attendance_of(members: Size, deeds: [Placed], log: [Moment]) -> List<Presence> {
  claim result.size == members

  told = deeds.filter(it => it.deed.act.is_attendance())
  votes = log.filter(moment => moment.is_vote()).map(moment => moment.place)
  List.filled_by(members, member => presence_of(member, told, votes))
}

fn presence_of(member: Int, told: [Placed], votes: [Place]) -> Presence {
  var presence = Presence {}, is_seen = false
  for it in told {
    act = act_of(member, it, told, votes) else continue
    place = if it.deed.is_later {
      Place { ..it.place, clause: it.place.clause + 1 }
    } else if act == :absent and it.vote is some(vote) and vote.is_before(it.place) {
      vote
    } else {
      it.place
    }

    is_there = presence.changes.last()?.is_there else presence.is_at_start
    is_first = presence.changes.is_empty()
    is_early = not votes.any(vote => vote.is_before(place))
    time = if it.deed.who == :member(member) { it.deed.time[..] } else { "" }
    change = Change {
      place,
      is_there: act is not :absent | :left,
      act,
      time,
      has_spoken: it.deed.has_spoken,
    }

    match act {
      :arrived if is_first => presence = Presence { is_at_start: false, changes: [change] }
      // "Carried 4-0 (Moss absent)" doesn't say that he missed the earlier votes.
      :absent if is_first and (is_early or not (is_seen or it.vote is not none)) =>
        presence.is_at_start = false
      _ if change.is_there != is_there => presence.changes.push(change)
      else => {}
    }

    is_seen = is_seen or change.is_there
  }

  presence
}

// What the deed says of this member. A list of those present calls him absent, unless he's named as
// present, or as the chair, between the same two votes.
fn act_of(member: Int, it: Placed, told: [Placed], votes: [Place]) -> Act? {
  if it.deed.who == :member(member) { return it.deed.act }
  if it.deed.act is not :listed | :answered { return none }
  votes_so_far = votes.count(vote => vote.is_before(it.place))
  named = told.filter(other => {
    is_named = match other.deed.act {
      :presided => other.deed.who == :member(member)
      :absent => false
      else => other.deed.act.is_present() or other.place == it.place
    }

    is_named and votes.count(vote => vote.is_before(other.place)) == votes_so_far
  })

  is_list = it.deed.act == :listed
    or named.any(other => other.deed.act == :answered and other.deed.who != it.deed.who)
  if is_list and not named.any(other => other.deed.who.may_be(member)) { :absent } else { none }
}
