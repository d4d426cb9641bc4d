// Opens meetings on the page, just as earlier releases stored them. The first five stored form 1.
import test_tabs { BrowserTab, css, open_tab }
import ../testing/browsing { questions, stamps }

with test_tabs

fn open_stored(record: Str) -> BrowserTab {
  tab = open_tab("/")
  tab.store_file("meetings/sample", record.bytes)
  tab.reload()
  tab
}

// As the first release saved it. That read 2c and the fence as approved, which the clerk corrected.
// She had also changed her notes on the roof after recording its outcome.
const first_release = `{"agenda":"2. Consent calendar\na. Minutes\nb. Bills\nc. Tree contract\n3. Library roof\n4. Dog park fence","notes":"Diaz flagged 2c.\nConsent approved.\nItem 4. Chen moved to continue the item. Carried.\nRoof denied.\nKim moved to buy a van. Carried.","marks":[{"place":{"line":4,"clause":0},"choice":"added"}],"rulings":[{"item_key":"tree contract\n0","outcome":"tabled","note":"See tape","over":"approved"},{"item_key":"dog park fence\n0","outcome":"referred","note":"","over":"approved"},{"item_key":"library roof\n0","outcome":"not_reached","note":""}]}`

test "a meeting that was saved by the first release opens with the clerk's answers" {
  tab = open_stored(first_release)
  answered: List<Text> = ["Approved", "Approved", "Tabled", "Unresolved", "Referred", "Approved"]
  expect stamps(tab) == answered and questions(tab) == ["3 Library roof"]

  // From then on, a change to the notes is weighed against them as usual.
  tab.click("Item 4. Chen moved to continue the item. Carried.")
  tab.click("Edit line 3")
  tab.type("Wording", "Item 4 approved.")
  tab.click("Save the line")
  tab.reload()
  expect stamps(tab)[2] == "Tabled" and questions(tab) == ["3 Library roof", "4 Dog park fence"]
}

test "whatever the first release misread, the outcome that the clerk recorded stands" {
  (notes, over) = each(
    ("Diaz flagged 1b. Consent approved.", "approved"),
    ("Chen moved to approve all but 1b. Carried.", "approved"),
    ("Chen moved to rethink 1b. Carried.", "approved"),
    ("Chen moved 1b. Motion amended, 2-3.", "failed"),
    ("Chen moved 1b. Vote 3-2. Motion failed for lack of a majority.", "died"),
  )

  ruling = "\{\"item_key\":\"trees\\n0\",\"outcome\":\"denied\",\"over\":\"{over}\"}"
  record = "\{\"agenda\":\"1. Consent\\na. Bills\\nb. Trees\",\"notes\":\"{notes}\",\"rulings\":[{ruling}]}"
  tab = open_stored(record)
  expect stamps(tab)[1] == "Denied"
}

// As the second release saved it. That gave the vote on the roof to item 3, and read the vans'
// motion as not on the agenda.
const second_release = `{"agenda":"1. Roof\n2. Vans\n3. Budget","notes":"Item 1.\nFunded by item 3.\nChen moved to postpone. Carried.\nItem 2.\nKim moved to approve subject to legal review. Carried.","marks":[{"place":{"line":4,"clause":0},"choice":"aside"}],"rulings":[{"item_key":"budget\n0","outcome":"not_reached","note":"","over":"postponed","reading":2},{"item_key":"vans\n0","outcome":"no_action","note":"","reading":2}],"answers":[]}`

test "a meeting that was saved by the second release opens with the clerk's answers" {
  tab = open_stored(second_release)
  expect stamps(tab) == ["Unresolved", "No action", "Not reached"]
  tab.click("It was on 1 Roof (line 3)")
  tab.reload()
  expect stamps(tab) == ["Postponed", "No action", "Not reached"] and questions(tab) == []
}

// As the third release saved it. That left the roof and the vans approved, and gave the dogs no
// outcome. The clerk corrected the roof, and only added a note to the vans.
const third_release = `{"agenda":"1. Roof\n2. Vans\n3. Dogs","notes":"Roof approved.\nFord moved to reconsider. All in favor.\nMotion failed.\nVans approved.\nItem 2. Kim moved to deny. Carried.\nItem 3.","marks":[],"rulings":[{"item_key":"roof\n0","outcome":"denied","note":"","over":"approved","reading":3},{"item_key":"vans\n0","outcome":"approved","note":"Two vans","over":"approved","reading":3},{"item_key":"dogs\n0","outcome":"tabled","note":"","reading":3}],"answers":[]}`

test "a meeting that was saved by the third release keeps her answers, but for a doubtful approval" {
  tab = open_stored(third_release)
  expect stamps(tab) == ["Denied", "Unresolved", "Tabled"] and questions(tab) == ["2 Vans"]
}

// As the fourth release saved it. That approved the bills and the trees with the bundle, and the
// clerk corrected both. It had asked her what was pulled on line 2, and she said the minutes.
const fourth_release = `{"agenda":"1. Consent\na. Minutes\nb. Bills\nc. Trees\nd. Vans","notes":"Diaz asked that the bills be removed.\nFord pulled two items.\nConsent approved.","marks":[{"place":{"line":1,"clause":0},"choice":{"item":"minutes\n0"}}],"rulings":[{"item_key":"bills\n0","outcome":"tabled","note":"","over":"approved","reading":4},{"item_key":"trees\n0","outcome":"denied","note":"","over":"approved","reading":4}],"answers":[]}`

test "a meeting that was saved by the fourth release opens with the clerk's answers" {
  tab = open_stored(fourth_release)
  expect stamps(tab) == ["Unresolved", "Tabled", "Denied", "Approved"]
  expect questions(tab) == ["1a Minutes"]
}

// As the fifth release saved it. That had no numbers for these items, gave the roof's row to its
// cost, and approved the fence. The clerk corrected both, and said that nothing was pulled.
const fifth_release = `{"agenda":"1.Consent agenda\n  a.Bills\n2.Roof\n  - Cost: $48,000\n3.Fence","notes":"Diaz pulled one.\nConsent approved.\nFence: Chen moved approval. Carried.\nMayor vetoed it.","marks":[{"place":{"line":0,"clause":0},"choice":"aside"}],"rulings":[{"item_key":"cost: $48,000\n0","outcome":"tabled","note":"","reading":5},{"item_key":"3.fence\n0","outcome":"denied","note":"","over":"approved","reading":5}],"answers":[]}`

test "a meeting that was saved by the fifth release opens with the clerk's answers" {
  tab = open_stored(fifth_release)
  expect tab.texts(css(".item-title")) == ["Bills", "Roof", "Fence"]
  expect stamps(tab) == ["Approved", "Tabled", "Denied"] and questions(tab) == []
}

test "a meeting that was saved before the checkbox isn't grouped" {
  set_time_limit(120s)
  saved = `{"agenda":"2. Consent calendar\na. Minutes\nb. Bills","notes":"Consent approved.","marks":[],"rulings":[],"answers":[],"form":5}`
  tab = open_stored(saved)
  tab.click("Summary")
  expect not tab.is_checked("Group the consent calendar")
    and tab.texts(css(".named b")) == ["2a", "2b"]
}

// README.md's example, once she has recorded its two missing outcomes and grouped its calendar.
const form_6 = `{"agenda":"Alder Creek Town Council\nMembers: Mayor Ana Chen, Luis Diaz, Pat Ford, Eva Lind, Sam Moss\n1. Roll call\n2. Consent calendar\na. Minutes\nb. Bills\nc. Tree contract\n3. Library roof\n4. Dog park fence","notes":"All present.\nDiaz pulled 2c.\nChen moved the consent calendar, Diaz seconded. Carried 5-0.\nItem 3. Chen moved approval, Diaz seconded.\nFord moved to amend to cap the cost, Lind seconded. Carried 3-2.\nItem 4. Lind moved to postpone, Moss seconded. Carried 4-1 (Ford no).","marks":[],"rulings":[{"item_key":"tree contract\n0","outcome":"postponed","note":"","reading":6},{"item_key":"library roof\n0","outcome":"approved","note":"","reading":6}],"answers":[],"form":6,"is_consent_grouped":true}`

test "a meeting that was saved in form 6 opens with her outcomes, and its calendar grouped" {
  set_time_limit(120s)
  tab = open_stored(form_6)
  expect questions(tab) == []
  tab.click("Summary")
  expect tab.is_checked("Group the consent calendar")
  tab.click("Copy")
  expect tab.copied() == """
    Alder Creek Town Council
    ACTION SUMMARY

    Present: Chen, Diaz, Ford, Lind, Moss.

    1 Roll call: Noted

    2 Consent calendar: Approved
        Chen / Diaz. Vote: 5–0.
        Ayes: Chen, Diaz, Ford, Lind, Moss.
        - 2a Minutes
        - 2b Bills

    2c Tree contract: Postponed
        Recorded by the clerk.

    3 Library roof: Approved as amended
        Moved approval. Amendment: to cap the cost. Recorded by the clerk. Chen / Diaz.

    4 Dog park fence: Postponed
        Moved to postpone. Lind / Moss. Vote: 4–1.
        Ayes: Chen, Diaz, Lind, Moss. Noes: Ford.

    CARRIED OVER
    - Tree contract: Postponed
    - Dog park fence: Postponed

    """
}
