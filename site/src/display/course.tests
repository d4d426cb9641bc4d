import ../rules/meeting { Meeting }

const agenda = "1. Consent\na. Bills\nb. Trees\nc. Parks\n2. Roof"

test "the bundle's run is shared among the items that stayed in it" {
  notes = "Roof tabled.\nPulled 1b.\nTalk.\nConsent approved."
  expect stretches(Review(Meeting { agenda, notes })) == [
    Stretch { item: 3, start: 0.0, end: 2.0, is_pull: false },
    Stretch { item: 1, start: 2.0, end: 4.0, is_pull: true },
    Stretch { item: 0, start: 4.0, end: 5.0, is_pull: false },
    Stretch { item: 2, start: 5.0, end: 6.0, is_pull: false },
  ]
}

test "an amendment sits on its main motion, and ends first" {
  review = Review(Meeting {
    agenda,
    notes: "Chen moved the roof.\nFord moved to amend.\nTalk.\nFailed.\nCarried.",
  })

  expect tenures(review).map(it => (it.depth, it.moved_at, it.ended_at, it.ending))
    == [(1, 1, 3, :failed), (0, 0, 4, :carried)]
  expect most_tangled(review) == 1
  expect last_word_on(review, 3) == 4 and last_word_on(review, 0) is none
}
