// Says which vote, and which items, each thing that a member did belongs to.
import ../../rules/floor { Moment, Motion, Place }
import ../../rules/standing { is_pulled_from }
import ../clauses/statement { Statement }
import ../pairing/index { Index }
import ../votes/results { as_amended, main_words }
import ../words/keywords { keywords }
import ../words/words { Word, words_of }
import ./cues { names_nobody }
import ./deeds { Deed }

pub data Placed {
  place: Place,
  deed: Deed,
  // Where the vote is that it's told with.
  vote: Place? = none,
  // The items that it's on. It's empty if it's on the whole of its vote, or on the meeting.
  items: List<Int> = [],
  // It says which item it's on, and the page can't find that.
  is_lost: Bool = false,
}

// Where the meeting was at a clause. The two differ if a mention has led away from `discussed`.
pub data Context { topic: List<Int>, discussed: List<Int> }

// A `link` may stand between a vote and its voters.
type Role = vote | business | link | talk

type Placer {
  statements: [Statement],
  roles: List<Role>,
  next_votes: [Place],
  log: [Moment],
  index: read Index,
}

// `contexts` has each clause that tells of a member. At each of `next_votes`, lists begin that
// aren't part of the vote before them.
pub fn place_deeds(
  statements: [Statement],
  contexts: Map<Place, Context>,
  next_votes: [Place],
  log: [Moment],
  index: Index,
) -> List<Placed> {
  if contexts.is_empty() { return [] }
  moments = log.group_by(moment => moment.place)
  roles = statements.map(statement => role_of(statement, moments.get(statement.place) else []))
  placer = Placer { statements, roles, next_votes, log, index }
  var placed = List<Placed>()
  for at, statement in statements {
    context = contexts.get(statement.place) else continue
    for deed in statement.deeds {
      // "Measure Y" is no voter.
      if deed.who is :stranger(name) and index.is_in_a_title(words_of(name)) { continue }
      placed.push(placer.place(at, deed, context))
    }
  }

  placed
}

fn role_of(statement: Statement, moments: [Moment]) -> Role {
  if moments.any(moment => moment.is_vote()) { return :vote }
  if moments.any(moment => moment.event is :moved(_) | :remark(:taken_up(_))) { return :business }
  if not statement.deeds.is_empty() { return :link }
  if moments.any(moment => moment.event is :ended(_, _) | :remark(:settled(_, _))) {
    return :business
  }

  if statement.poll is not none or names_nobody(statement.topic) { :link } else { :talk }
}

fn Placer.place(self, at: Size, deed: Deed, context: Context) -> Placed {
  place = @statements[at].place
  vote = @vote_of(at, deed).map(it => @statements[it].place)
  if deed.act.is_attendance() { return Placed { place, deed, vote } }

  cited = @items_named(at, deed, context)
  if not cited.is_empty() {
    is_on_vote = @log.any(moment => {
      moment.place == vote
        and moment.event is :ended(motion, _)
        and cited.any(item => motion.items.has(item))
    })

    return Placed { place, deed, vote: if is_on_vote { vote } else { none }, items: cited }
  }

  is_bare = keywords(deed.object.filter(word => word.text != "voting")).is_empty()
    and not deed.object.any(word => word.begins_with_digit())
  if not is_bare and not @may_describe(deed.object, context) {
    return Placed { place, deed, is_lost: deed.who is :member(_) | :either(_, _) }
  }

  is_on_item = deed.act == :recused or (deed.act == :abstained and vote is none)
  if not is_on_item { return Placed { place, deed, vote } }

  // An empty list, such as "Noes:", looks like a heading for other business.
  voted_on = if context.topic.is_empty() and vote is some(it) { @items_voted_on(it) } else { [] }
  items = if voted_on.is_empty() { @under_discussion(at, context) } else { voted_on }
  Placed { place, deed, vote, items }
}

fn Placer.items_voted_on(self, vote: Place) -> List<Int> {
  at = @log.find_where(moment => moment.place == vote and moment.is_vote()) else return []
  :ended(motion, _) = @log[at].event else return []
  motion.items.filter(item => not is_pulled_from(@log, at, motion, item))
}

// The items that follow "recused from", or that come before it as in "2c: Ford recused".
fn Placer.items_named(self, at: Size, deed: Deed, context: Context) -> List<Int> {
  current = if context.topic is [item] { some(item) } else { none }
  if deed.object.is_empty() {
    is_apart = @roles[at] != :vote
      and @statements[at].proposal is none
      and deed.act != :aye
      and deed.act != :no
    naming = @index.named(@statements[at].topic, current)
    return if is_apart and naming is :these(items, true) { items } else { [] }
  }

  mentioned = @index.mentioned(deed.object, @index.all())
  match @index.named(deed.object, current) {
    :consent_bundle(items) => items
    _ if not mentioned.is_empty() => mentioned
    :these(items, _) => items
    :nothing if @index.picked_out(deed.object, @index.all()) is [item] => [item]
    else => []
  }
}

// "The Apex deal" may be the item under discussion, if there's just one. "2d" isn't.
fn Placer.may_describe(self, object: [Word], context: Context) -> Bool {
  context.topic is [item]
    and not @index.items[item].is_routine
    and @index.named(object, none) == :nothing
    and not object.any(word => word.begins_with_digit())
}

// With no business open, a recusal is on whatever is moved next.
fn Placer.under_discussion(self, at: Size, context: Context) -> List<Int> {
  place = @statements[at].place
  (before, after) = (@log[..@moments_to(place)], @log[@moments_to(place)..])
  if before.last()?.pending.first() is some(motion) and context.topic.is_empty() {
    return motion.items
  }

  next = after.filter_map(moment => main_motion_at(moment)).first()
  if next?.items == context.topic { return context.topic }
  last_vote: read Moment? = before.last_where(moment => moment.is_vote())
  if last_vote?.place.line == place.line or before.last()?.pending.is_empty() == false {
    return context.topic
  }

  items = if context.discussed.is_empty() { context.topic } else { context.discussed }
  is_decided = last_vote?.event is some(:ended(motion, _)) and items.all(it => motion.items.has(it))
  is_idle =
    items.all(item => @index.items[item].is_routine) and not (is_decided and not items.is_empty())
  if next is some(motion) and (is_idle or (is_decided and motion.place.line == place.line)) {
    return motion.items
  }

  items
}

fn main_motion_at(moment: Moment) -> read Motion? {
  if moment.event is :moved(motion) and (motion.purpose.is_main or motion.purpose == :delay) {
    motion
  } else {
    none
  }
}

// How many moments there are up to the end of the clause.
fn Placer.moments_to(self, place: Place) -> Size {
  @log.partition_point(moment => not place.is_before(moment.place))
}

// The statement that has the vote. Voters may be named in it, before it or after it.
fn Placer.vote_of(self, at: Size, deed: Deed) -> Size? {
  if @roles[at] == :vote { return at }

  // A roll whose vote is at its start has all of its own voters.
  if @roles[..at].find_last_where(role => role is :vote | :business) is some(last)
      and @roles[last] == :vote
      and @statements[last].counted is some(counted)
      and at < counted.roll.end
      and deed.act.is_vote() {
    return last
  }

  (earlier, later) = (@earlier_vote(at, deed), @later_vote(at, deed))
  first = earlier else return later
  second = later else return earlier
  if @is_pending(at) and @goes_on_to(first, at, second) { later } else { earlier }
}

// It's plainly a member's vote, so it counts even if other talk parts it from the result.
fn is_firm(deed: Deed) -> Bool {
  deed.act.is_vote() and not deed.is_view and deed.who is :member(_) | :either(_, _)
}

fn Placer.earlier_vote(self, at: Size, deed: Deed) -> Size? {
  last = try @roles[..at + 1].find_last_where(role => role is :vote | :business)
  if @roles[last] != :vote or @begins_next_vote(last, at) { return none }
  is_beside = @line(last) == @line(at)

  // On a line of its own, "Absent: Moss" is of the meeting, unless it ends a list of voters.
  is_told_with = deed.act.is_vote()
    or is_beside
    or @announces_voters(last)
    or @has_voters(last + 1, at)
    or @opens_roll(last)
  if (@are_links(last, at) and is_told_with) or (is_beside and is_firm(deed)) { last } else { none }
}

fn Placer.later_vote(self, at: Size, deed: Deed) -> Size? {
  next = at + 1 + (try @roles[at + 1..].find_where(role => role is :vote | :business))
  if @roles[next] != :vote or (deed.is_view and deed.who is :stranger(_)) { return none }
  if @begins_next_vote(at, next) { return none }
  is_told_with = if @is_pending(at) {
    @are_links(at, next) or is_firm(deed)
  } else {
    @are_links(at, next) and (@line(next) == @line(at) or @statements[next].result?.is_bare == true)
  }

  if is_told_with and (deed.act.is_vote() or @has_voters(at, next) or @opens_roll(next)) {
    next
  } else {
    none
  }
}

// For voters between the vote on an amendment and the next one.
fn Placer.goes_on_to(self, first: Size, at: Size, second: Size) -> Bool {
  if not @are_links(at, second) { return false }
  so_far = @statements[first + 1..at + 1]
  if not @are_links(first, at) { return true }
  if so_far.any(it => main_words.are_in(it.words) or as_amended.are_in(it.words)) { return true }

  // The lists that a verdict announces are its own, until they name someone again.
  if @announces_voters(second) { return false }
  if @announces_voters(first) { return @names_voter_twice(first, at + 1) }

  // A clerk who gave the amendment's voters before its result does so again.
  start = @roles[..first].find_last_where(role => role != :link).map(it => it + 1) else 0
  if @has_ayes(start, first + 1) and @has_ayes(first + 1, at + 1) { return true }
  if (@line(first) == @line(at)) != (@line(at) == @line(second)) {
    return @line(at) == @line(second)
  }

  so_far.any(it => it.poll?.is_called == true)
    and @statements[second].result?.about is none
    and @statements.get(second + 1)?.poll is none
}

fn Placer.line(self, at: Size) -> Int { @statements[at].place.line }

fn Placer.is_pending(self, at: Size) -> Bool {
  @log[..@moments_to(@statements[at].place)].last()?.pending.is_empty() == false
}

// Whether there are only links between the two statements.
fn Placer.are_links(self, first: Size, second: Size) -> Bool {
  @roles[first + 1..second].all(role => role == :link)
}

// Whether the lists of another vote begin after `first`, and no later than `last`.
fn Placer.begins_next_vote(self, first: Size, last: Size) -> Bool {
  @statements[first + 1..last + 1].any(it => it.counted is not none and @next_votes.has(it.place))
}

fn Placer.opens_roll(self, at: Size) -> Bool { @statements[at].counted is not none }

fn Placer.has_voters(self, start: Size, end: Size) -> Bool {
  @statements[start..end].any(it => it.deeds.any(deed => deed.act.is_vote()))
}

fn Placer.has_ayes(self, start: Size, end: Size) -> Bool {
  @statements[start..end].any(it => it.deeds.any(deed => deed.act == :aye))
}

fn Placer.announces_voters(self, at: Size) -> Bool {
  @statements[at].result?.announces_voters == true
}

fn Placer.names_voter_twice(self, start: Size, end: Size) -> Bool {
  deeds = @statements[start..end].flat_map(it => it.deeds)
  voters = deeds.filter(deed => deed.act.is_vote() and deed.who is :member(_)).map(deed => deed.who)
  Set.of(voters).size < voters.size
}
