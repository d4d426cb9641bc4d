import ../agenda/agenda { Item }

const no_agenda = Index([])

// An M for each motion, with its mover and seconder, and a V for each vote, with its count.
fn outline(text: Str, titles: [Text] = []) -> Text {
  var parts = List<Text>()
  for statement in read_notes(text, Index(titles.map(title => Item { key: title, title }))) {
    names = "{statement.mover}/{statement.seconder else ""}"
    if statement.proposal is not none { parts.push("M{names}") }
    if statement.result is some(result) { parts.push("V{result.tally?.margin.text() else ""}") }
  }

  parts.join(" ")
}

test "a motion that's spread over sentences and lines is one motion" {
  for text in [
    "Chen moved approval. Diaz seconded. Carried 5-0.",
    "Chen moved approval\nSeconded by Diaz\n\nCarried\n5-0",
    "Motion to approve. Moved by Chen; second by Diaz; 5-0, carried",
    "7:42 pm Chen moved to adopt Ord. No. 12. Diaz seconded, carried 5-0.",
  ] {
    expect (text, outline(text)) == (text, "MChen/Diaz V5–0")
  }
}

test "a count and its verdict are one vote" {
  for text in [
    "Amendment carried. 3-2.",
    "Vote 3-2. Motion carried.",
    "Vote on the amendment: 3-2.\nAyes: Chen, Diaz, Ford.\nCarried.",
    "Roll call 3-2. Amendment carried 3-2.",
  ] {
    expect (text, outline(text)) == (text, "V3–2")
  }
}

test "a motion dies only once" {
  for text in ["No second, motion died", "Motion failed. No second.", "No second. Motion fails."] {
    expect read_notes(text, no_agenda).filter_map(it => it.result?.verdict) == [:died]
  }
}

test "two votes stay two, even in one sentence" {
  expect outline("Amendment failed 2-3, main motion carried 4-1") == "V2–3 V4–1"
  expect outline("Amendment 3-2. Main motion carried.") == "V3–2 V"
  expect outline("Amendment carried 3-2. Vote 5-0.") == "V3–2 V5–0"
  expect outline("Chen moved approval and Ford moved to amend, carried") == "MChen/ MFord/ V"
}

test "a second with no motion stands for the motion that was missed" {
  expect outline("Chen moved approval.\nFord: cap it at $5,000.\nDiaz seconded.") == "MChen/ M/Diaz"
}

test "an item that's called an amendment isn't a motion to amend" {
  expect outline("Discussion of the budget amendment", titles: ["Budget amendment"]) == ""
  expect outline("Discussion of the budget amendment") == "M/"
}

test "every line with words gets a statement" (lines: List<Text>) {
  text = lines.join("\n")
  statements = read_notes(text, no_agenda)
  for number, line in text.lines() {
    if words_of(line).size > 2 { expect statements.any(it => it.place.line == number) }
  }
}
