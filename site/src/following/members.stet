// What a clause that tells of a member does to the meeting.
part of minutes

fn Reader.note_members(edit self, statement: Statement) {
  if statement.deeds.is_empty() { return }
  topic = @topic.filter(item => @topic.size == 1 or not @was_pulled(item))
  @contexts[@place] = Context { topic, discussed: if @mentions.is_empty() { [] } else { @discussed } }
}
