fn marked_lines(notes: Str, line: Int, change: fn(edit Meeting)) -> List<Int> {
  var meeting = Meeting { notes }
  meeting.mark(Place { line, clause: 0 }, :aside)
  change(edit meeting)
  meeting.marks.map(mark => mark.place.line)
}

test "a mark follows its line" {
  notes = "a\nCarried\nb\nCarried"
  expect marked_lines(notes, 3, it => it.set_notes("Carried\n{notes}")) == [4]
  expect marked_lines(notes, 1, it => it.set_notes("{notes}\nCarried")) == [1]
  expect marked_lines(notes, 2, it => it.set_notes("x\ny\nz\nb\nw")) == [3]
  expect marked_lines(notes, 3, it => it.rewrite_line(0, "")) == [2]
  expect marked_lines(notes, 3, it => it.rewrite_line(2, "b\nc")) == [4]
}

test "a mark goes when its line changes, or can't be told from another" {
  notes = "a\nCarried\nb\nCarried"
  expect marked_lines(notes, 2, it => it.rewrite_line(2, "c")) == []
  expect marked_lines(notes, 1, it => it.set_notes("x\nCarried\ny")) == []
}

test "a deleted line's mark doesn't move to an earlier line with the same words" {
  notes = "Item 4.\nCarried 5-0.\nNext.\nCarried 5-0."
  expect marked_lines(notes, 3, it => it.set_notes("Item 4.\nCarried 5-0.")) == []
}

test "an item has one ruling at most" {
  var meeting = Meeting {}
  meeting.rule(Ruling { item_key: "roof", outcome: :approved })
  meeting.rule(Ruling { item_key: "roof", outcome: :denied })
  expect meeting.rulings.map(ruling => ruling.outcome) == [:denied]
}

test "an answer about a pull follows its line, and goes when that line changes" {
  answer = Answer { place: Place { line: 1, clause: 0 }, item_key: "trees", was_pulled: false }
  var meeting = Meeting { notes: "a\nb", answers: [answer] }
  meeting.set_notes("c\na\nb")
  expect meeting.answers.map(it => it.place.line) == [2]
  meeting.rewrite_line(2, "d")
  expect meeting.answers == []
}
