import ../../testing/drawing { made_up, pick }

// Each item's name, with a * if it's in the consent bundle and a ~ if it's routine.
fn names(text: Str) -> List<Text> {
  read_agenda(text).items.map(item => {
    "{item.name()}{if item.is_consent() { "*" } else if item.is_routine { "~" } else { "" }}"
  })
}

test "headings aren't items, and lend their numbers to those under them" {
  text = """
    Alder Creek Town Council
    12 January 2027

    1. Call to order
    2. Consent calendar
       All of these are routine, and will be enacted by one motion with no discussion.
       a. Minutes
       b) Monthly report
    3. New business
    (a) Library roof
        Recommendation: award to Apex.
    4 Adjourn
    """
  expect names(text)
    == ["1 Call to order~", "2a Minutes*", "2b Monthly report*", "3a Library roof", "4 Adjourn~"]
  agenda = read_agenda(text)
  expect agenda.heading == ["Alder Creek Town Council", "12 January 2027"]
  expect agenda.items[3].detail == "Recommendation: award to Apex."
  expect agenda.items[3].section == "New business"
}

test "other ways of numbering" {
  expect names("I. Roll call\nII. Consent\nA. Bills\nB. Trees\nIII. Budget")
    == ["I Roll call~", "II.A Bills*", "II.B Trees*", "III Budget"]
  expect names("1. Minutes\n2.1 Roof\n2.2 Vans\n3. Finance\n3.1 Bills\nItem 4: Dogs")
    == ["1 Minutes", "2.1 Roof", "2.2 Vans", "3.1 Bills", "4 Dogs"]
  expect names("1. Roads\nh. Elm\ni. Oak\n2(a) Parks") == ["1h Elm", "1i Oak", "2(a) Parks"]
  expect names("1. Roll call\nCONSENT AGENDA\n2. Bills\nNEW BUSINESS\n3. Roof\nADJOURNMENT")
    == ["1 Roll call~", "2 Bills*", "3 Roof", "ADJOURNMENT~"]
}

test "an agenda with no numbers loses no items" {
  expect names("Parish council meeting\nBudget\nConsent agenda\n  Bills\n  Trees\nRoof\nAdjourn")
    == ["Budget", "Bills*", "Trees*", "Roof", "Adjourn~"]
  expect names("- Budget\n- Consent\n  - Bills\n- Roof") == ["Budget", "Bills*", "Roof"]
  expect names("1. Budget\nLibrary roof\n2. Vans") == ["1 Budget", "Library roof", "2 Vans"]
}

test "the stages of an item aren't items" {
  text = "1. Rezoning\n a. Staff report\n b. Public hearing\n2. Budget\n - includes a raise"
  expect names(text) == ["1 Rezoning", "2 Budget"]
}

test "a report that's to be approved isn't routine" {
  expect names("1. Police report\n2. Approve the audit report")
    == ["1 Police report~", "2 Approve the audit report"]
}

test "no two items have the same key" (lines: List<Text>, repeated: Text) {
  items = read_agenda((lines + [repeated, repeated]).map(line => "1. {line}").join("\n")).items
  expect Set.of(items.map(item => item.key)).size == items.size
}

test "any text can be read" (text: Text) { _ = read_agenda(text) }

test "an address isn't an item" {
  expect names("Town Hall\n100 Main Street\nI. Roof\nII. Vans") == ["I Roof", "II Vans"]
}

test "the business that follows the consent calendar isn't part of it" {
  heading = each("   REGULAR BUSINESS", "Public Hearing", "End of Consent Calendar")
  items = names("CONSENT CALENDAR\n1. Minutes\n2. Bills\n{heading}\n3. Roof")
  expect items.filter(name => name.ends_with("*")) == ["1 Minutes*", "2 Bills*"]
  expect names("1. Consent\na. Bills\n2. Items removed from consent\na. Roof")
    == ["1a Bills*", "2a Roof"]
}

fn calendars(text: Str) -> List<Text> {
  read_agenda(text).items.map(item => item.calendar.map(it => "{it.number}|{it.title}") else "")
}

test "a consent item knows its calendar's number and title" {
  expect calendars("1. Roof\n2. Consent calendar:\na. Bills\nb. Adjourn")
    == ["", "2|Consent calendar", ""]
  expect calendars("CONSENT AGENDA\n1. Bills\nNEW BUSINESS\n2. Roof") == ["|CONSENT AGENDA", ""]
  expect calendars("1. Business\na. Consent items\n  - Bills") == ["1a|Consent items"]
}

test "a heading inside the calendar isn't a calendar of its own" {
  inner = each("Finance", "Consent items for the library")
  expect calendars("II. Consent\nA. {inner}\n1. Bills\n2. Audit\nB. Trees")
    == ["II|Consent", "II|Consent", "II|Consent"]
}

test "two calendars of the same name are told apart" {
  items = read_agenda("CONSENT\n1. Bills\n2. Trees\nCONSENT\n3. Rents").items
  expect items[0].calendar == items[1].calendar and items[1].calendar != items[2].calendar
}

fn consent_numbers(text: Str) -> List<Text> {
  read_agenda(text).items.filter(item => item.is_consent()).map(item => item.number)
}

test "however the agenda is laid out, the consent items are just those listed as such" (
  letters: List<u8>,
  is_indented: Bool,
) {
  (margin, word) = (if is_indented { "   " } else { "" }, words.capitalized(made_up(letters)))
  calendar = pick(["CONSENT CALENDAR", "Consent Agenda", "Items for consent:"], letters.size)

  // None of these ends the calendar.
  more = each(
    "",
    "\n{margin}   Recommendation: approve the {word} items.",
    "\n{margin}   Staff Report",
    " and the professional services agreement between the town and\n{margin}{word} Company",
  )

  heading = each(
    word,
    "{word} Items",
    "ITEMS FOR INDIVIDUAL CONSIDERATION AND POSSIBLE ACTION",
    "            REGULAR BUSINESS",
    "Public Hearing\n{margin}Each speaker has three minutes, and has to give a name first.",
    "Items Removed from the Consent Calendar",
    "NON CONSENT AGENDA",
  )

  lines = [calendar, "1. Minutes{more}", "2. Bills", heading, "3. Roof", "4. Fence"]
  text = lines.map(line => "{margin}{line}").join("\n")
  expect (text, consent_numbers(text).filter(number => number != "")) == (text, ["1", "2"])
}

test "a heading that only has the word consent isn't the calendar" {
  calendar = each(
    "Consent",
    "City Council Consent",
    "Approval of the consent agenda",
    "Consent (unless removed)",
  )
  other = each(
    "Items pulled from the consent calendar",
    "Consent items removed for discussion",
    "Applications for listed building consent",
    "Consent to sublet",
  )

  expect consent_numbers("1. {calendar}\na. Bills\n2. {other}\na. Roof") == ["1a"]
  expect consent_numbers("1. {calendar}\na. Bills\nb. Items removed from consent") == ["1a"]
}

test "whatever details its items have, the agenda has the same items" (
  letters: List<u8>,
  which: u8,
) {
  word = words.capitalized(made_up(letters))
  margin = pick(["", "   ", "      "], which)
  bullet = "{margin}{pick(["-", "*", "•"], which / 3)}"
  detail = each(
    "{bullet} {word}",
    "{bullet} {word}: $48,000\n{bullet} Staff: {word}",
    "{bullet} {word} bids\n   {bullet} Apex",
    "{margin}{word} spoke at the last meeting.",
    "{margin}{word} is limited to 3 minutes",
    "{margin}Should {word} pay?",
    "{margin}12 bids came from {word}.",
    "{margin}{word} has two bids.\n{bullet} Apex",
  )

  lines = [
    "1. Roll call", "2. Consent", "   a. Bills", "   b. Trees", "3. Roof", "4. Public comment",
  ]
  at = each(0, 2, 3, 4, 5)
  text = (lines[..at + 1] + [detail[..]] + lines[at + 1..]).join("\n")
  expect (text, names(text)) == (text, names(lines.join("\n")))
}

test "the bullets under a heading that the page knows are items, and may have details too" {
  (heading, mark) = each(
    (each("New business", "Public hearings", "Items removed from consent"), ""),
    (each("Consent calendar", "City Council Consent"), "*"),
  )

  detail = each("", "\n     - Cost: $5,000", "\nThe bid is attached.")
  expect names("1. {heading}\n   - Fence{detail}\n   - Snowplow\n2. Vans")
    == ["Fence{mark}", "Snowplow{mark}", "2 Vans"]
}

test "an item that only has the word consent keeps its row" {
  title = each("Consent decree", "Consent to sublet", "Listed building consent")
  expect names("1. {title}\n   - Cost: $5,000") == ["1 {title}"]
}

test "a bullet that goes on with an outer list isn't a detail" {
  expect names("- Consent\n  1. Bills\n- Roof") == ["1 Bills*", "Roof"]
  expect names("1. Consent\nAll are routine.\n- Bills\n- Trees") == ["Bills*", "Trees*"]
  expect names("1. New business\n- Parks:\n  - Fence\n- Roof") == ["Fence", "Roof"]
}

test "an agenda reads the same without the spaces after its numbers" (letters: List<u8>) {
  word = words.capitalized(made_up(letters))
  title = each(word, "{word} Road bridge", "\"{word}\" sign")
  labels = each(
    ["1.", "2.", "a.", "b.", "10."],
    ["1)", "2)", "(a)", "(b)", "3)"],
    ["I.", "II.", "A.", "B.", "III."],
    ["Item 1.", "Item 2.", "2.1.", "2.2.", "Item 3."],
  )

  titles = ["Roll call", "Consent calendar", "Bills", title[..], title[..]]
  spaced = List.filled_by(5, at => "{labels[at]} {titles[at]}").join("\n")
  joined = List.filled_by(5, at => "{labels[at]}{titles[at]}").join("\n")
  expect (joined, read_agenda(joined)) == (joined, read_agenda(spaced))
}

test "a title may begin with a year, and a number needn't end in a full stop" {
  expect names("1.Roof\n2.2027 budget\n3.1Vans") == ["1 Roof", "2 2027 budget", "3.1 Vans"]
}

test "a tab after a number is as good as a space" {
  expect names("1.a\tMinutes\n2.\tRoof") == ["1.a Minutes", "2 Roof"]
}

test "a full stop inside a word doesn't make a number" {
  detail = each("J.Smith to present", "i.e., the slates", "U.S.Route 9", "12.01.2027", "a.k.a.Apex")
  expect names("1. Roof\n   {detail}\n2. Vans") == ["1 Roof", "2 Vans"]
}
