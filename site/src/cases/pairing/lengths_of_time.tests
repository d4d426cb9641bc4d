// A length of time names no item.
import ../../testing/agendas { long }
import ../../testing/read_back { expect_read }
import ../../testing/sentences { approved, vote }

test "a remark on how long something took doesn't turn to the minutes" {
  remark = each("Discussion lasted 20 minutes.", "Recess for 10 minutes.", "Minutes later,")
  expect_read(long.meeting("Item 4.\n{remark}\n{vote}"), [approved("4")])
}

test "no length of time names an item, whatever the meeting is on" (count: u8) {
  for time in [
    "{count} minutes",
    "{count}-{Int(count) + 5} minutes",
    "{count} to {Int(count) + 5} minutes",
    "{count} Minute",
    "{count} more minutes",
    "{count}+ minutes",
    "1 minute",
    "ten minutes",
    "twenty-five minutes",
    "a few minutes",
    "several minutes",
    "a couple of minutes",
    "a minute",
  ] {
    for remark in ["Recess for {time}.", "{time} of discussion.", "Break: {time}.", "{time}."] {
      expect_read(long.meeting(remark), [])
      expect_read(long.meeting("Item 4.\n{remark}\n{vote}"), [approved("4")])
      expect_read(
        long.meeting("Item 4. Chen moved approval, Diaz seconded.\n{remark}\nCarried 4-1."),
        [approved("4")],
      )
    }
  }
}

test "the minutes are still found after a date or their number" {
  name = each(
    "December 8 minutes",
    "Dec. 8 minutes",
    "12/8 minutes",
    "2026 minutes",
    "3a minutes",
    "A. Minutes",
    "1 Minutes",
    "Item a minutes",
  )
  expect_read(long.meeting("{name} approved 5-0."), ["3a Approved, 5–0"])
}
