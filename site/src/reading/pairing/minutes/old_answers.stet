// Keeps to her answers to questions about pulls that the page no longer asks. Those answers are
// saved as any other is, so they count at every reading, and upgrading/ doesn't convert them.
part of minutes

// Before form 6, she may have been asked about a pull that's now read, and said that the item
// stayed in.
fn Reader.not_kept_in(self, items: [Int], place: Place) -> List<Int> {
  items.filter(item => @answer_at(place, item) != false)
}

// She was asked whether "Ford recused from 2c" pulled it before form 3, and whether "Apex withdrew
// its bid for 2c" did before form 6.
fn Reader.note_earlier_answers(edit self, statement: Statement) {
  if not @clerk.answers.any(answer => answer.place == @clause.place) { return }
  for item in @index.all() {
    is_open = not statement.deeds.is_empty() or @is_waiting(item)
    if @answer_on(item) == true and is_open and not @is_left_out_here(item) {
      @floor.remark(@clause.place, :pulled(item))
    }
  }
}
