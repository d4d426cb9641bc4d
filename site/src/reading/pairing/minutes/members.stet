// What a clause that tells of a member does to the meeting.
part of minutes

const roll_calls = Phrases("roll call, roll-call, attendance")
const apologies = Phrases("apologies")

fn Reader.note_members(edit self, statement: Statement) {
  if statement.deeds.is_empty() { return }
  topic = @topic.items.filter(item => @topic.items.size == 1 or not @was_pulled(item))
  @contexts[@clause.place] = Context {
    topic,
    discussed: if @discussion.mentions.is_empty() { [] } else { @discussion.items },
  }

  acts = statement.deeds.map(deed => deed.act)
  if acts.any(act => not act.is_vote()) { @floor.remark(@clause.place, :attendance) }
  if acts.any(act => act.is_present() or act == :absent) { @note_heard(roll_calls) }
  if acts.has(:absent) { @note_heard(apologies) }
}

// The meeting stays on the item that it's on.
fn Reader.note_heard(edit self, things: Phrases) {
  item = @index.items.find_where(item => item.is_just(things)) else return
  if @standing_outcome(item) is none { @floor.remark(@clause.place, :settled(item, :noted)) }
}
