import ../rules/clerk_answers { Answer, Choice, Mark }
import ../rules/floor { Place }
import ../rules/meeting { current_reading }
import ../rules/outcome { Outcome }
import ../rules/review { Fate }
import ../sample { sample }
import ../testing/agendas { with_comment, short }
import ../testing/jumbles { jumble }
import ../testing/read_back { expect_read, reading_of }
import ../testing/sentences { moved, passed, roof }

expect Change.all.map(change => change.form) == List.filled_by(current_form - 1, at => at + 2)

fn saved_in(form: Int, meeting: Meeting) -> Meeting { Meeting { ..meeting, form } }

// The item's fate once the meeting is opened. She `recorded` an outcome when the notes gave `over`.
fn fate_once_opened(take saved: Meeting, item: Int, recorded: Outcome, over: Outcome?) -> Fate {
  item_key = Review(saved).items[item].key
  saved.rule(Ruling { item_key, outcome: recorded, note: "Hers", over, reading: 6 })
  Review(opened(saved)).fates[item]
}

test "any jumble can be the top of the agenda, and upgrading adds no answer" (
  picks: List<(u8, u8)>,
) {
  text = jumble(picks)
  meeting = Meeting { agenda: "{text}\n{sample.agenda}", notes: text }
  expect Review(upgraded(meeting)).fates == Review(meeting).fates
}

// The sample's agenda over a jumble and a denial. She has recorded an outcome for every item and
// every unlisted motion, and has said something of some of the clauses.
fn answered_jumble(form: Int, picks: [(u8, u8)], said: [(u8, u8)], recorded: Outcome) -> Meeting {
  var meeting = Meeting { ..sample, notes: "{jumble(picks)}\nItem 5b denied.", form }
  review = Review(meeting)
  for (moment, kind) in said {
    if review.log.is_empty() { break }
    (place, item_key) =
      (review.log[moment % review.log.size].place, review.items[kind % review.items.size].key)
    choices: List<Choice> = [:item(item_key), :added, :aside]
    meeting.mark(place, choices[kind % 3])
    meeting.answers.push(Answer { place, item_key, was_pulled: moment % 2 == 0 })
  }

  reading = if form == 1 { 5 } else { 6 }
  meeting.rulings = review.items.map(item => Ruling {
    item_key: item.key,
    outcome: recorded,
    note: item.title,
    reading,
  })

  meeting
}

test "any jumble opens with her answers, whichever form it was saved in" (
  picks: List<(u8, u8)>,
  said: List<(u8, u8)>,
  recorded: Outcome,
  form_drawn: u8,
) {
  set_time_limit(120s)
  saved = answered_jumble(1 + form_drawn % (current_form - 1), picks, said, recorded)
  meeting = opened(saved)
  expect (meeting.agenda, meeting.notes, meeting.form) == (saved.agenda, saved.notes, current_form)
  expect opened(meeting) == meeting

  // No outcome is lost or changed, and those of the agenda's items stay with them.
  expect meeting.rulings.map(it => (it.outcome, copy it.note))
    == saved.rulings.map(it => (it.outcome, copy it.note))
  for item in read_agenda(saved.agenda).items {
    expect meeting.ruling_on(item.key)?.note == item.title
  }

  // What she said of a clause may move to an earlier one, which has taken its words.
  for answer in saved.answers {
    expect meeting.answers.any(it => {
      it == Answer { ..answer, place: it.place } and not answer.place.is_before(it.place)
    })
  }

  for mark in saved.marks {
    is_now_of_pull = saved.form == 1 and meeting.choice_at(mark.place, :pull) is not none
    expect meeting.marks.has(mark)
      or meeting.marks.any(it => it.place.is_before(mark.place))
      or is_now_of_pull
  }

  // Her outcome stands wherever the notes still give none, and her approval never outlasts a
  // denial.
  review = Review(meeting)
  for item in 0..read_agenda(saved.agenda).items.size {
    by_notes = review.standing(item).outcome()
    if by_notes is none { expect review.fates[item].outcome() == recorded }
    if by_notes == :denied { expect review.fates[item].outcome() != :approved }
  }
}

// Meetings that were saved in form 1.

fn marked_in_form_1(notes: Str, choice: Choice) -> Meeting {
  marks: List<Mark> = [Mark { place: Place { line: 0, clause: 0 }, choice }]
  upgraded(Meeting { agenda: short.text, notes, marks })
}

test "saying what a bundle's motion left out doesn't make the motion about that item" {
  meeting = marked_in_form_1(
    "Chen moved to approve 2a-2c, pulling one. Carried.",
    :item("tree contract\n0"),
  )
  expect reading_of(meeting) == ["2a Approved, Chen", "2b Approved, Chen"]
  expect Review(meeting).fates[3] == :unresolved(:pulled)
}

test "a saved answer that none was pulled stands, and outlasts another about the same clause" {
  var meeting =
    marked_in_form_1("Kim moved to buy a van with one pulled. Carried.\nConsent approved.", :aside)
  meeting.mark(Place { line: 0, clause: 0 }, :added)
  expect reading_of(meeting) == ["2a Approved", "2b Approved", "2c Approved", " Approved, Kim"]
}

test "a saved answer about anything else is kept as it is" {
  choice = each(Choice.aside, Choice.item("library roof\n0"))
  expect marked_in_form_1("Kim moved to buy a van. Carried.", choice).marks.map(it => it.choice)
    == [choice]
  expect reading_of(marked_in_form_1("Carried.", :aside)) == []
}

test "an answer that's given now isn't taken for a saved one" {
  var meeting = upgraded(short.meeting("Kim moved a van with one pulled."))
  meeting.mark(Place { line: 0, clause: 0 }, :aside)
  expect upgraded(meeting) == meeting
}

fn ruled(item_key: Str, outcome: Outcome) -> Ruling { Ruling { item_key, outcome, reading: 5 } }

test "an item gets the outcome that she gave its bullets, only if she gave it to them all" {
  agenda = "1. Parks\n- Fence\n- Budget\n2. Budget"
  for (second, rows) in [(Outcome.tabled, 2), (Outcome.denied, 1)] {
    rulings = [ruled("fence\n0", :tabled), ruled("budget\n0", second), ruled("budget\n1", :noted)]
    expect reading_of(upgraded(Meeting { agenda, rulings }))
      == ["1 Tabled", "2 Noted"].last_items(rows).map(row => Text(row))
  }
}

test "a bullet's outcome comes back when she numbers it" {
  var meeting = upgraded(Meeting {
    agenda: "1. Parks\n- Fence\n- Benches",
    rulings: [ruled("fence\n0", :tabled)],
  })

  meeting.set_agenda("1. Parks\na. Fence\nb. Benches")
  expect reading_of(meeting) == ["1a Tabled"]
}

test "a bullet that she said was pulled stands for its item" {
  place = Place { line: 0, clause: 0 }
  meeting = Meeting {
    agenda: "1. Consent\na. Bills\nb. Trees\n- Apex\n- Cost: $5,000",
    notes: "Diaz pulled two items.\nConsent approved.",
    marks: [Mark { place, choice: :aside }],
    answers: [Answer { place, item_key: "apex\n0", was_pulled: true }],
  }

  expect reading_of(upgraded(meeting)) == ["1a Approved"]
}

test "whatever outcome an earlier release gave to a mention, the clerk's correction stands" {
  notes = each(
    "Item 5a.\nFunded by item 5c.\nChen moved approval. Carried.",
    "Item 5a. Chen moved to approve subject to item 5c passing. Carried.",
    "Item 5a. Chen moved to deny per item 5c. Carried.\nItem 5c tabled.",
  )

  var meeting = Meeting { ..sample, notes }
  over = each(Outcome.all)
  meeting.rule(Ruling {
    item_key: "water rate study\n0",
    outcome: :referred,
    over,
    reading: each(1..current_reading),
  })

  expect Review(reread(meeting)).fates[10] == :by_clerk(:referred, "")
}

// Meetings that were saved in form 2.

test "her outcomes stand, though a Members line now changes what the notes give" {
  var meeting =
    saved_in(2, short.with_members("Moss absent.\nRoof approved 5-0.\nFence approved 5-0."))
  meeting.rulings = [
    Ruling { item_key: "roll call\n0", outcome: :no_action, reading: 6 },
    Ruling { item_key: "library roof\n0", outcome: :approved, over: :approved, reading: 6 },
    Ruling { item_key: "dog park fence\n0", outcome: :tabled, over: :approved, reading: 6 },
  ]

  expect reading_of(opened(meeting)) == ["1 No action", "3 Approved", "4 Tabled"]
}

test "an outcome that she was being asked about again is still asked about" {
  var meeting = each(saved_in(2, short.with_members("")), saved_in(2, short.meeting("")))
  meeting.notes = "Roof denied 5-0."
  meeting.rule(Ruling {
    item_key: "library roof\n0",
    outcome: :tabled,
    over: :approved,
    reading: 6,
  })

  expect Review(opened(meeting)).fates[4] == :unresolved(:notes_changed)
}

test "an item that she said a recusal pulled stays out of its bundle" {
  var meeting = saved_in(2, short.with_members("Ford recused from 2c.\nConsent approved."))
  place = Place { line: 0, clause: 0 }
  meeting.answers.push(Answer { place, item_key: "tree contract\n0", was_pulled: true })

  expect reading_of(upgraded(meeting)) == ["2a Approved", "2b Approved"]
}

// Meetings that were saved in form 3.

fn roof_from_form_3(notes: Str, recorded: Outcome, over: Outcome?) -> Fate {
  fate_once_opened(saved_in(3, short.with_members(notes)), 4, recorded, over)
}

test "her outcome stands, though a vote that the notes gave none by is now read" {
  notes = each(
    "Chen presided.\nPresent: Diaz, Ford, Lind, Moss.\nRoof approved 5-0.",
    "Chen (Chair), Diaz, Ford, Lind and Moss present.\nRoof approved 5-0.",
    "Moss absent.\nRoof approved 4-0-1.",
    "{moved} Roll call: Chen-yes, Diaz-yes, Ford-no, Lind-yes, Moss-yes.",
    "{moved} Carried by the following vote:\nAYES: Chen, Diaz, Ford",
  )

  recorded = each(Outcome.approved, Outcome.tabled, Outcome.failed)
  expect roof_from_form_3(notes, recorded, none) == :by_clerk(recorded, "Hers")
}

test "her outcome stands, though its vote now can't" {
  notes = "Ford left.\nItem 3. Ford moved approval. Carried."
  recorded = each(Outcome.approved, Outcome.tabled)
  expect roof_from_form_3(notes, recorded, :approved) == :by_clerk(recorded, "Hers")
}

test "she's asked about an approval that the notes contradict, and about notes that she changed" {
  failed = "{moved} Failed by the following vote:\nNOES: Chen, Diaz, Ford"
  expect roof_from_form_3(failed, :approved, none) == :unresolved(:notes_changed)
  changed = "Chen presided. Moss absent.\nRoof approved {each("4-0", "3-0-1")}."
  expect roof_from_form_3(changed, :not_reached, none) == :unresolved(:notes_changed)
}

test "her answers about a line stay with their clauses" {
  line =
    each("Present: Chen, Moss (arr. 7:15), Diaz, Ford, Lind.", "Roll call: Chen-Y, Diaz-Y, Ford-N.")

  var meeting = saved_in(3, short.with_members("{line} Lind moved to buy a van. Carried."))
  meeting.mark(Place { line: 0, clause: if line.contains("arr.") { 2 } else { 1 } }, :added)
  expect reading_of(upgraded(meeting)) == ["1 Noted", " Approved, Lind"]
}

// Meetings that were saved in form 4.

fn fate_from_form_4(notes: Str, item: Int, recorded: Outcome, over: Outcome?) -> Fate {
  fate_once_opened(saved_in(4, with_comment.with_members(notes)), item, recorded, over)
}

const lost_fence = "{roof} Failed 2-2.\nABSENT: Moss\n\nDOG PARK FENCE\n{passed}"

test "her outcome stands, though a heading, a list, a label or a formality is now read otherwise" {
  lists = "Ayes: Chen, Diaz\nNoes: Ford, Lind, Moss"
  (notes, item, over): (Text, Int, Outcome?) = each(
    (Text(lost_fence), 4, some(Outcome.approved)),
    (Text(lost_fence), 5, none),
    ("Roll Call\nLibrary Roof\n{passed}", 4, none),
    ("{roof}\n{lists}", 4, none),
    ("{roof} Chen moved to table.\n{lists}\nMain motion:\n{lists}\nFailed.", 4, none),
    ("{roof} Chen moved to table.\n{lists}\nCarried.", 4, some(Outcome.tabled)),
    ("{roof} Carried.\nAYES: COUNCILMEMBERS: Chen, Diaz, Ford", 4, none),
    (Text("Public comment.\nChen moved to refer it. Carried."), 1, some(Outcome.referred)),
  )

  recorded = each(Outcome.denied, Outcome.no_action)
  expect (notes, fate_from_form_4(notes, item, recorded, over))
    == (notes, :by_clerk(recorded, "Hers"))
}

test "she's still asked about an approval that such notes contradict, and about other changes" {
  expect fate_from_form_4(lost_fence, 4, :approved, :approved) == :unresolved(:notes_changed)
  changed = each(
    "Absent: Moss.\nLibrary Roof\n{passed}",
    "{roof} Carried.\nAyes: Chen, Diaz, Ford, Lind\nNoes: Moss",
    "Ford left.\nItem 4. Ford moved approval. Carried.",
  )

  expect fate_from_form_4(changed, 4, :not_reached, :tabled) == :unresolved(:notes_changed)
}

test "a motion that she paired or added under a lost heading stays so" {
  var meeting = saved_in(4, with_comment.with_members("Absent: Moss\nLibrary Roof\n{passed}"))

  (choice, rows) = each(
    (Choice.item("dog park fence\n0"), "1 Noted; 5 Approved, Chen / Diaz, 4–0"),
    (Choice.added, "1 Noted;  Approved, Chen / Diaz, 4–0"),
  )

  meeting.mark(Place { line: 2, clause: 0 }, choice)
  expect reading_of(upgraded(meeting)).join("; ") == rows
}

test "her outcome for an unlisted motion follows it, now that its heading is its title" {
  notes = "Absent: Moss\nSnowplow Rental:\n{passed}"
  var meeting = saved_in(4, with_comment.with_members(notes))
  meeting.rule(Ruling {
    item_key: "\nMotion on line 3\n0",
    outcome: :tabled,
    over: :approved,
    reading: 6,
  })

  review = Review(upgraded(meeting))
  expect (review.items[6].title, review.fates[6]) == ("Snowplow Rental", :by_clerk(:tabled, ""))
}

// Meetings that were saved in form 5.

const vote = "Chen moved approval, Diaz seconded. Carried 5-0."
const lost_roof = "Item 3. Lind moved approval, Ford seconded. Failed 2-3."
const consent = "Chen moved the consent calendar, Diaz seconded."

test "the outcome that she put over a false approval stands" {
  (notes, item): (Text, Int) = each(
    (Text("Item 3\nMoved by Chen, seconded by Diaz\nTHAT the roof be deferred.\nCARRIED"), 4),
    ("Item 3. Motion: Deny, Chen/Diaz. Carried 5-0.", 4),
    ("Item 3. The mayor asked for a motion to postpone. So moved by Ford. Carried.", 4),
    ("{moved} Ford moved to table. Chen withdrew her objection. Carried 5-0.", 4),
    ("Pulled by Diaz: bills; tree contract.\n{consent} Carried.", 3),
    ("No items pulled except the tree contract.\n{consent} Carried.", 3),
    (
      "{consent} Ford moved to amend to postpone the tree contract. Carried. Main motion carried.",
      3,
    ),
    ("{lost_roof}\nItem 4.\n1. Apex\n2. Best\n3. Cole\n{vote}", 4),
    ("Item 3.\nMoved by Chen, seconded by Diaz (Ward 2). Carried 5-0.", 1),
    ("{lost_roof}\nSNOWPLOW RENTAL\n{vote}", 4),
    ("Item 3. Roof wasn't approved.", 4),
    ("Neither item 3 nor item 4 was approved.", 4),
  )

  var meeting = saved_in(5, short.with_members(notes))
  item_key = Review(meeting).items[item].key
  meeting.rule(Ruling { item_key, outcome: :referred, note: "Hers", over: :approved, reading: 6 })
  expect (notes, Review(upgraded(meeting)).fates[item]) == (notes, :by_clerk(:referred, "Hers"))
}

test "so does one that she put over another calendar's vote" {
  var meeting = saved_in(5, short.with_members("Item 2. {vote}"))
  meeting.agenda = "{meeting.agenda}\n5. Water consent calendar\na. Pump repair\nb. Meters"
  meeting.rule(Ruling { item_key: "pump repair\n0", outcome: :tabled, over: :approved, reading: 6 })
  expect reading_of(upgraded(meeting)).has("5a Tabled")
}

test "she's asked again about her own approval of what was deferred, and about edited notes" {
  (notes, outcome): (Text, Outcome) = each(
    (Text("Item 3. Chen moved to\ndefer the roof. Carried."), Outcome.approved),
    ("Absent: Moss\nLibrary Roof\nChen moved to deny it. Carried.", :tabled),
  )

  var meeting = saved_in(5, short.with_members(notes))
  meeting.rule(Ruling { item_key: "library roof\n0", outcome, over: :approved, reading: 6 })
  expect Review(upgraded(meeting)).fates[4] == :unresolved(:notes_changed)
}

test "her word on whether an item was pulled stands, however the clause is now read" {
  (notes, clause) = each(
    ("Pulled by Diaz: 2b; 2c. {consent} Carried.", 1),
    ("No items pulled except 2c. Pulled 2b. {consent} Carried.", 0),
    ("Pulled 2b. Apex withdrew its bid for 2c. {consent} Carried.", 1),
    ("Pulled 2b. {consent} Ford moved to amend to postpone 2c. Carried. Main motion carried.", 2),
  )

  was_pulled = each(true, false)
  var meeting = saved_in(5, short.with_members(notes))
  place = Place { line: 0, clause }
  meeting.answers.push(Answer { place, item_key: "tree contract\n0", was_pulled })
  rows = ["2a Approved, Chen / Diaz"] + (if was_pulled { [] } else { ["2c Approved, Chen / Diaz"] })
  expect_read(upgraded(meeting), rows.map(row => Text(row)))
}

test "what she said of a motion's second line goes for the whole motion" {
  var meeting =
    saved_in(5, short.with_members("Chen moved to\nbuy a van, Diaz seconded.\nCarried."))
  (choice, row) = each(
    (Choice.item("dog park fence\n0"), "4 Approved, Chen / Diaz"),
    (Choice.added, " Approved, Chen / Diaz"),
  )

  meeting.mark(Place { line: 1, clause: 0 }, choice)
  expect_read(upgraded(meeting), [row])
}

test "her outcome for an unlisted motion follows it, now that its words are its title" {
  (heading, item_key) = each(("Snowplow:", "\nSnowplow\n0"), ("", "\nMotion on line 2\n0"))
  var meeting = saved_in(
    5,
    short.with_members("{heading}\nMoved by Chen, seconded by Diaz\nTHAT we buy a van.\nCarried."),
  )
  meeting.rule(Ruling { item_key, outcome: :tabled, over: :approved, reading: 6 })
  expect Review(upgraded(meeting)).fates[6] == :by_clerk(:tabled, "")
}

test "so it does, now that a mover's ward is out of its title" {
  (notes, title) = each(
    ("Moved by Chen (Ward 7) to buy a van. Carried.", "7) to buy a van"),
    ("Chen moved to buy a van, Diaz (Ward 8) seconded. Carried.", "Buy a van, Diaz (Ward 8)"),
  )

  var meeting = saved_in(5, short.with_members(notes))
  meeting.rule(Ruling { item_key: "\n{title}\n0", outcome: :tabled, over: :approved, reading: 6 })
  expect Review(upgraded(meeting)).fates[6] == :by_clerk(:tabled, "")
}
