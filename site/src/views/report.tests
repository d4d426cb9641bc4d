import test_tabs { BrowserTab, css, open_tab }
import ../testing/agendas { without_fence }
import ../testing/browsing { choose, open_meeting }
import ../testing/sentences { usual_notes }

with test_tabs

const notes = """
  Chen moved to fix the roof, Diaz seconded.
  Ford moved to amend to use slate. Carried 3-2.
  Carried 4-1.
  Vans postponed to May.
  Kim moved to buy a flag. Failed 1-4.
  """

test "the summary has a row for each item, and says while it's a draft" {
  tab = open_meeting("Elm Council\n1. Roof\n2. Vans\n3. Dogs", notes)
  tab.click("Summary")
  expect tab.texts(css(".named span")) == ["Roof", "Vans", "Dogs", "Buy a flag (not on the agenda)"]
  expect tab.texts(css("td .stamp"))
    == ["Approved as amended", "Postponed", "Unresolved", "Motion failed"]
  expect tab.texts(css(".fact"))[..3]
    == ["Moved to fix the roof. Amendment: to use slate.", "Chen / Diaz", "4–1"]
  expect tab.texts(css(".carried strong")) == ["Vans", "Dogs"]
  expect tab.texts(css(".carried .stamp")) == ["Postponed", "Unresolved"]
  expect tab.texts(css(".carried small"))
    == ["Vans postponed to May.", "The notes never mention it."]
  expect tab.texts(css(".draft span")) == ["Draft. You still have 2 questions to resolve."]

  tab.click("Back to the review")
  tab.click("Add as new business")
  tab.click("Withdrawn: 3 Dogs")
  tab.click("See the summary")
  expect tab.count(css(".draft")) == 0
  expect tab.texts(css(".carried strong")) == ["Vans"]
}

test "the summary can be copied and downloaded" {
  tab = open_meeting("Elm Council\n1. Roof", "Roof tabled.")
  tab.click("Summary")
  tab.click("Copy")
  text = "Elm Council\nACTION SUMMARY\n\n1 Roof: Tabled\n    Roof tabled.\n\nCARRIED OVER\n- Roof: Tabled\n"
  expect tab.copied() == text
  tab.click("Download")
  expect tab.downloads().map(file => (file.name, file.text())) == [("action-summary.txt", text)]
  tab.click("Copy the next agenda")
  expect (tab.copied() else "").contains("3. Unfinished business\n   3.1. Roof\n")
}

test "with no agenda, the page asks for one" {
  tab = open_tab("/")
  tab.click("Paste")
  tab.type("Agenda", "")
  tab.type("Your notes", "")
  expect tab.is_disabled("Pair them up")
  tab.click("Summary")
  tab.click("Paste an agenda")
  expect tab.value("Agenda") == ""
}

const checkbox = "Group the consent calendar"

fn open_summary(agenda: Str, said: Str) -> BrowserTab {
  tab = open_meeting(agenda, said)
  tab.click("Summary")
  tab
}

fn copied(tab: BrowserTab) -> Text {
  tab.click("Copy")
  tab.copied() else panic("nothing was copied")
}

// Reads the table back in the form that its entries are copied in.
fn table_text(tab: BrowserTab) -> Text {
  var text = ""
  for at in 1..=tab.count(css("tbody tr:has(.named)")) {
    row = "tbody tr:nth-child({at} of :has(.named))"
    name = tab.texts(css("{row} .named > *")).join(" ").trim()
    [detail, movers, vote] = tab.texts(css("{row} .fact")) else panic("a row has three facts")
    facts = [
      detail,
      if movers == "" { "" } else { "{movers}." },
      if vote == "" { "" } else { "Vote: {vote}." },
    ]
    lines = [facts.filter(fact => fact != "").join(" ")]
      + tab.texts(css("{row} .voters"))
      + tab.texts(css("{row} .listed li")).map(item => "- {item}")
    text.add("\n{name}: {tab.texts(css("{row} .stamp")).join("")}\n")
    for line in lines.filter(it => it != "") { text.add("    {line}\n") }
  }

  text
}

const grouped_entries = """

  1 Roll call: Noted

  2 Consent calendar: Approved
      Chen / Diaz. Vote: 4–0.
      Ayes: Chen, Diaz, Ford, Lind. Absent: Moss.
      - 2a Minutes
      - 2b Bills
      - 2c Tree contract

  3 Library roof: Approved
      Moved approval. Lind / Ford. Vote: 3–1.
      Ayes: Chen, Ford, Lind. Noes: Diaz. Absent: Moss.

  """

test "the checkbox gives the calendar one entry in the table, the copy and the download" {
  set_time_limit(120s)
  tab = open_summary(without_fence.with_top(), usual_notes)
  expect not tab.is_checked(checkbox)
  expect tab.texts(css(".named b")) == ["1", "2a", "2b", "2c", "3"]
  (rows, before) = (table_text(tab), copied(tab))
  tab.click(checkbox)
  expect table_text(tab) == grouped_entries
  text = copied(tab)
  expect text != before and text == before.replace(rows, grouped_entries)
  tab.click("Download")
  expect tab.downloads().map(file => file.text()) == [text]
}

test "the table and the copied text show the same entries, and nothing else changes" {
  set_time_limit(120s)
  tab = open_summary(
    without_fence.with_top(),
    each(
      "Diaz pulled 2a. Chen moved the rest. Carried 5-0. 2a: Chen moved approval. Carried 5-0.",
      "Ford recused from 2b. Chen moved the consent calendar, Diaz seconded. Carried 5-0.",
      "Chen moved to postpone the consent calendar. Carried 3-2.",
      "",
    ),
  )

  rest = tab.texts(css(".draft, .attendance, .carried"))
  tab.click(checkbox)
  expect tab.count(css(".listed")) == 1
  expect copied(tab).contains("Moss.\n{table_text(tab)}\nCARRIED OVER")
  expect tab.texts(css(".draft, .attendance, .carried")) == rest
}

test "each meeting keeps its own setting" {
  set_time_limit(120s)
  tab = open_summary(without_fence.with_top(), usual_notes)
  at_first = copied(tab)
  tab.click(checkbox)
  tab.reload()
  tab.click("Summary")
  expect tab.is_checked(checkbox) and table_text(tab) == grouped_entries

  choose(tab, "Meetings", "New meeting")
  tab.type("Agenda", without_fence.with_top())
  tab.click("Summary")
  expect not tab.is_checked(checkbox) and tab.count(css(".listed")) == 0

  tab.click("Meetings")
  tab.click(css("[role=menuitemradio][aria-checked=false]"))
  tab.click("Summary")
  expect tab.is_checked(checkbox)
  tab.click(checkbox)
  expect copied(tab) == at_first
  tab.click("Undo")
  expect tab.is_checked(checkbox)
}

test "with fewer than two consent items there's no checkbox, even if it had been checked" {
  set_time_limit(120s)
  tab = open_summary("1. Consent calendar\na. Minutes\nb. Bills", "Consent approved.")
  tab.click(checkbox)
  (agenda, number) = each(("1. Consent calendar\na. Minutes", "1a"), ("1. Minutes", "1"))
  tab.click("Paste")
  tab.type("Agenda", agenda)
  tab.type("Your notes", "")
  tab.click("Summary")
  expect not tab.is_visible(checkbox) and tab.texts(css(".named b")) == [number]
  expect copied(tab).contains("\n{number} Minutes: Unresolved\n")
}

test "a listed item's outcome can be changed, and it then has its own row" {
  set_time_limit(120s)
  tab = open_summary(without_fence.with_top(), usual_notes)
  tab.click(checkbox)
  tab.click("2b Bills. Change its outcome")
  tab.click(css("label", text: "Tabled"))
  tab.click("Record outcome")
  expect tab.texts(css(".named b")) == ["1", "2", "2b", "3"]
  expect tab.texts(css("td .stamp")) == ["Noted", "Approved", "Tabled", "Approved"]
  expect tab.texts(css(".listed li")) == ["2a Minutes", "2c Tree contract"]
}

test "the entry is printed, and its checkbox isn't" {
  set_time_limit(120s)
  tab = open_summary(without_fence.with_top(), usual_notes)
  tab.click(checkbox)
  expect tab.screen().contains(checkbox)
  tab.set_printing(true)
  expect not tab.screen().contains(checkbox) and not tab.is_visible(css("input"))
  expect table_text(tab) == grouped_entries and tab.is_visible("Tree contract")
}
