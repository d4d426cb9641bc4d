import ../sample { sample }
import ../testing/agendas { short }
import ./meeting { Meeting, Ruling }

fn row(action: Action) -> Text {
  "{action.outcome}|{action.detail}|{action.movers}|{action.vote}"
}

fn roof(notes: Str) -> Text {
  row(actions(Review(Meeting { agenda: "1. Roof", notes }))[0])
}

test "a row gives the deciding motion's own movers and vote" {
  rows = actions(Review(sample)).map(action => row(action))
  expect rows[2] == "Approved|In a bundle.|Chen / Ford|5–0"
  expect rows[4] == "Postponed|Moved to postpone to February 2.|Diaz / Lind|4–1"
  expect rows[6]
    == "Approved as amended|Moved to adopt a 25 mph limit. Amendment: to end it at the school. Amendment to that: to end it at the bridge.|Chen / Okafor|5–0"
  expect rows[8] == "Unresolved|It was moved, but the notes have no vote on the main motion.||"
  expect rows[9] == "Motion failed|Moved approval.|Ford / Diaz|2–3"
}

test "only an amendment that passed, to the motion that passed, is reported" {
  expect roof("Chen moved the roof. Ford moved to amend. Failed. Carried.")
    == "Approved|Moved the roof.|Chen|"
  first = "Chen moved the roof. Ford moved to amend. Carried. Failed."
  expect roof("{first} Kim moved approval. 3-2.") == "Approved|Moved approval.|Kim|3–2"
}

test "an amendment outlasts a spell on the table" {
  notes = """
    Chen moved the roof. Ford moved to amend by using slate. Carried. Tabled.
    Kim moved to take it from the table. Carried. Carried 4-1.
    """
  expect roof(notes) == "Approved as amended|Moved the roof. Amendment: using slate.|Chen|4–1"
}

test "a second motion on an item doesn't hide the first" {
  notes = "1: Chen moved to accept the bid. Carried.\n1: Kim moved to use reserves. Carried."
  expect roof(notes) == "Approved|Moved to accept the bid. Moved to use reserves.|Kim|"
}

test "the summary as text" {
  var meeting = Meeting {
    agenda: "Elm Council\n1. Roof\n2. Vans\n3. Dogs",
    notes: "Roof approved 4-1 (Chen/Diaz)",
  }

  meeting.rule(Ruling {
    item_key: Review(meeting).items[1].key,
    outcome: :tabled,
    note: "see tape",
  })

  expect summary_text(Review(meeting)) == """
    Elm Council
    ACTION SUMMARY
    Draft, with 1 question still open

    1 Roof: Approved
        Roof approved. Chen / Diaz. Vote: 4–1.

    2 Vans: Tabled
        See tape. Recorded by the clerk.

    3 Dogs: Unresolved
        The notes never mention it.

    CARRIED OVER
    - Vans: Tabled
    - Dogs: Unresolved

    """
}

test "the next agenda reads back with just the business that was carried over" {
  agenda = "Elm Council\n1. Committee reports\n2. Roof\n3. Public hearing\n4. Vans"
  for meeting in [sample, Meeting { agenda, notes: "Roof approved" }] {
    review = Review(meeting)
    next = Review(Meeting { agenda: next_agenda(review) })
    expect next.heading == [title(review), "Draft agenda"]
    unfinished = next.items.filter(item => item.section == "Unfinished business")
    expect unfinished.map(item => item.title) == carried_business(review).map(it => it.title)
  }
}

test "when the clerk supplies a missing vote, the motion is reported with it" {
  var meeting = sample
  item_key = Review(sample).items[8].key
  meeting.rule(Ruling { item_key, outcome: :approved })
  expect row(actions(Review(meeting))[8])
    == "Approved as amended|Moved to award the roof to Apex for $48,000. Amendment: to add a ten-year warranty. Recorded by the clerk.|Lind / Chen|"
  meeting.rule(Ruling { item_key, outcome: :tabled })
  expect row(actions(Review(meeting))[8]) == "Tabled|Recorded by the clerk.||"
}

const title_words: List<Text> = [
  "Consent", "agenda", "New", "business", "Public", "hearing", "Staff", "report", "Adjournment",
  "roof", "3.1.", "(continued)", "May", "4", "-", "a.", "Item", "MINUTES:",
]

test "whatever the items are called, the next agenda reads back with them" (
  drawn: List<(u8, List<u8>)>,
) {
  lines = drawn.map(((first, rest)) => {
    ([first] + rest.first_items(3)).map(word => copy title_words[word % title_words.size]).join(" ")
  })

  agenda = "Elm Council\n1. Vans\n{lines.map(line => "2. {line}").join("\n")}"
  review = Review(Meeting { agenda })
  next = Review(Meeting { agenda: next_agenda(review) })
  unfinished = next.items.filter(item => item.section == "Unfinished business")
  expect unfinished.map(item => item.title) == review.items.map(item => item.title)
}

test "an item with no title isn't lost from the next agenda" {
  next = Review(Meeting { agenda: next_agenda(Review(Meeting { agenda: "1. Vans\n2. -" })) })
  expect next.items.map(item => item.title)[2..4] == ["Vans", "Untitled item"]
}

test "a held item that its own motion postpones isn't said to be in a bundle" {
  notes = """
    Diaz asked to hold 2c for questions.
    Consent approved 5-0.
    Tree contract: Diaz moved to postpone, Lind seconded. Carried 3-2.
    """
  rows = actions(Review(short.meeting(notes))).map(action => row(action))
  expect rows[2..4]
    == ["Approved|In a bundle.||5–0", "Postponed|Moved to postpone.|Diaz / Lind|3–2"]
}
