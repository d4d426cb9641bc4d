// An approval that's vetoed isn't published.
import ../meeting { Meeting, Ruling }
import ../review { Review }
import ./council { agenda, moved }
import ./town { reading_of }

test "a veto leaves the item unresolved, until the clerk records its outcome" {
  var meeting = Meeting { agenda, notes: "{moved} Carried 4-1.\nMayor vetoed it." }
  review = Review(meeting)
  expect reading_of(meeting) == [] and review.questions.has(:no_outcome(4))
  expect review.carried_over().has(4)

  meeting.rule(Ruling { item_key: review.items[4].key, outcome: :approved })
  expect reading_of(meeting) == ["3 Approved"]
}
