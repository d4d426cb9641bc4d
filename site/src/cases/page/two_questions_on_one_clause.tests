// One sentence may raise two questions, and each has its own answer.
import test_tabs { BrowserTab, css }
import ../../testing/browsing { open_meeting, questions, stamps }

with test_tabs

const agenda = "1. Consent\na. Bills\nb. Trees\n2. Roof\n3. Dog fence"

// A button of the question whose heading begins with `kind`.
data Press { kind: Text, button: Text }

const adding = Press { kind: "Not on", button: "Add as new business" }
const leaving = Press { kind: "Loose", button: "Leave it as it is" }

fn answer(tab: BrowserTab, press: Press) {
  at = tab.texts(css(".question h3 small")).find_where(it => it.starts_with(press.kind))
    else panic("she isn't asked")
  tab.click(css(".question:nth-child({at + 1}) button", text: press.button))
}

fn expect_both_to_stand(sentence: Str, one: Press, other: Press, outcomes: [Text]) {
  (first, second) = each((one, other), (other, one))
  tab = open_meeting(agenda, "Consent approved.\nItem 2. Long talk.\n{sentence}")
  answer(tab, first)
  answer(tab, second)
  tab.reload()
  expect stamps(tab) == ["Approved", "Approved"] + outcomes
  expect tab.texts(css(".question h3 small")).all(kind => kind == "No outcome")
}

test "what she says of a pull leaves what she said of the motion" {
  set_time_limit(120s)
  (button, outcomes) = each<(Str, List<Text>)>(
    ("Add as new business", ["Unresolved", "Unresolved", "Approved"]),
    ("It's 2", ["Approved", "Unresolved"]),
    ("Leave it out", ["Unresolved", "Unresolved"]),
  )

  sentence = "Kim moved to buy a van with one item pulled. Carried."
  none_was = Press { kind: "Pulled", button: "None was" }
  expect_both_to_stand(sentence, Press { kind: "Not on", button }, none_was, outcomes)
}

test "leaving a loose end as it is leaves what she said of the motion" {
  set_time_limit(120s)
  picking = Press { kind: "Which", button: "It was on 3 Dog fence" }
  dropping = Press { kind: "Vote", button: "Leave it out" }
  (sentence, one, other, rows) = each(
    ("Kim moved to table the fence.", picking, leaving, 2),
    ("Kim moved to table the snowplow.", adding, leaving, 3),
    ("Kim moved to buy a van, amendment carried 3-2.", adding, dropping, 3),
  )

  expect_both_to_stand(sentence, one, other, List.filled(rows, Text("Unresolved")))
}

test "each answer about a sentence is taken back by itself" {
  sentence = "Kim moved to buy a van with one item pulled. Carried."
  tab = open_meeting(agenda, "Consent approved.\n{sentence}")
  tab.click("Add as new business")
  tab.click("None was")
  tab.click(sentence)
  expect tab.texts(css(".line-tools small"))
    == ["You added this as new business.", "You said that nothing else was pulled."]
  tab.click(css(".line-tools button:nth-of-type(2)"))
  expect questions(tab)
    == ["Which item was pulled?", "1a Bills", "1b Trees", "2 Roof", "3 Dog fence"]
}

test "pairing a line that pulled something says what it pulled" {
  tab = open_meeting(agenda, "Diaz pulled one.\nConsent approved.")
  tab.click(css(".line .text", text: "Diaz pulled one."))
  browsing.choose(tab, "Pair with (line 1)", "1b Trees")
  expect stamps(tab)[..2] == ["Approved", "Unresolved"]
}
