# Reviews

## 2027-01-09, at 65876d1

I tried about 240 agendas and sets of notes: pulls, amendments, talk during a pending motion, ways
of giving a vote, attendance, layouts of the agenda, and the grouped calendar. I also edited the
agenda and the notes under recorded outcomes. In Chromium I tried two tabs, a reload, going back to
an earlier meeting, full storage, and a meeting with 160 items and 100 amendments, which took a few
seconds. Those were all sound, and I found no panic and no claim that's false.

I saw each bug below on the page, in Chromium. In 1 to 10, **the clerk gets no question about the
item that's wrong.** Within quotes, a slash between spaces is a new line. Unless a case gives
another, the agenda is "Alder Creek Town Council / Members: Mayor Ana Chen, Luis Diaz, Pat Ford, Eva
Lind, Sam Moss / 1. Roll call / 2. Consent calendar / a. Minutes / b. Bills / c. Tree contract / 3.
Library roof".

### Bugs, worst first

1. **The vote on an amendment, or on tabling, approves the item if something else is withdrawn or
   ruled out of order first.**
   - Notes: "Item 3. Chen moved approval, Diaz seconded. Ford moved to table, Lind seconded. Chen
     withdrew her objection. Carried 5-0."
   - Right: *Tabled*, and carried over, as it is without "Chen withdrew her objection."
   - Got: *Approved*, Chen / Diaz, 5–0, and not carried over.
   - Notes: "Item 3. Chen moved approval, Diaz seconded. Ford moved to amend to cap the cost, Lind
     seconded. A speaker was ruled out of order. Carried 3-2." For the sentence on the speaker,
     "Apex has withdrawn its bid." and "Lind withdrew her second. Moss seconded." do the same.
   - Right: unresolved. Only the amendment passed, and SPEC.md says that never passes the main
     motion.
   - Got: *Approved*, Chen / Diaz, 3–2, with no word of the amendment. README.md's limit on remarks
     doesn't cover this, since here the amendment is in words that the page knows.
2. **The consent calendar's vote approves business that isn't on it.**
   - Agenda: "Town Council / 1. Roll call / 2. Consent calendar / a. Minutes / b. Bills / 3.
     Appointments (advice and consent) / a. Fire chief / b. Town attorney". Notes: "Item 2. Chen
     moved approval, Diaz seconded. Carried 5-0." It's the same with "3. Consent decree with the EPA
     / a. Approve settlement / b. Appropriate funds".
   - Agenda: "Town Council / CONSENT AGENDA / 1. Minutes / 2. Bills / 3. NEW BUSINESS / a. Fence /
     b. Roof". Notes: "Consent agenda approved 5-0."
   - Right: 3a and 3b are unresolved, since they never came up. README.md says that a calendar with
     no number ends at the first line that may be a heading.
   - Got: 3a and 3b are *Approved*, "In a bundle.", 5–0.
3. **Two consent items that were voted down together are approved with "the rest".**
   - Notes: "Chen moved to approve 2b and 2c, Diaz seconded. Failed 2-3. / Lind moved the rest of
     the consent calendar, Ford seconded. Carried 5-0."
   - Right: only 2a is approved. With just 2c in the first motion, the page gives it *Motion
     failed*.
   - Got: 2a, 2b and 2c are all *Approved*, Lind / Ford, 5–0. The lost vote isn't in the summary.
   - They get the wrong vote if they passed, too. "Chen moved to approve 2b and 2c, Diaz seconded.
     Carried 3-2. / Lind moved to approve the remaining consent items, Ford seconded. Carried 5-0."
     gives both "In a bundle. In a bundle. Lind / Ford. Vote: 5–0.", with all five as ayes. It was
     Chen / Diaz, 3–2.
4. **"Pulled all except" is read backwards, so the pulled items are approved.**
   - Notes: "Consent calendar. Diaz pulled all items except 2a. Chen moved the rest, Diaz seconded.
     Carried 5-0."
   - Right: 2a is approved, and 2b and 2c aren't. SPEC.md says that a bundle's vote never approves
     a pulled item.
   - Got: 2b and 2c are *Approved*, 5–0, and 2a "was pulled from the bundle".
5. **A pull that runs onto a second line loses its second item.**
   - Notes: "Diaz pulled the bills and / the tree contract. / Chen moved the consent calendar, Diaz
     seconded. Carried 5-0."
   - Right: 2b and 2c were both pulled, by the same rule, or else she's asked.
   - Got: 2c is *Approved*, 5–0.
6. **A motion on some of the calendar's items approves them all.**
   - Notes: "Chen moved to approve the minutes and bills on the consent calendar, Diaz seconded.
     Carried 5-0."
   - Right: 2c is unresolved, since nobody moved it.
   - Got: 2c is *Approved*, 5–0.
7. **"Not unanimously" is recorded as unanimous.**
   - Notes: "Item 3. Chen moved approval, Diaz seconded. Carried, but not unanimously."
   - Right: *Approved*, with no count, and the voters *Not recorded*.
   - Got: "Vote: 5–0. Ayes: Chen, Diaz, Ford, Lind, Moss."
8. **A roll call that checks an amendment's voice vote passes the main motion.**
   - Notes: "Item 3. Chen moved approval, Diaz seconded. Ford moved to amend to cap the cost, Lind
     seconded. Carried on voice vote. Moss asked for a roll call. Carried 3-2."
   - Right: unresolved. Both results are the amendment's, or at least may be.
   - Got: *Approved as amended*, Chen / Diaz, 3–2.
9. **Her outcomes change places when she reorders items that have the same title.**
   - Agenda: "Council / 1. Elm Street rezoning / a. Approve resolution / 2. Oak Street rezoning / a.
     Approve resolution". She records *Denied* for Elm's 1a and *Approved* for Oak's 2a. Then she
     pastes the agenda with Oak as 1 and Elm as 2.
   - Right: Oak's is approved and Elm's denied. README.md says that her answers follow an item when
     she renumbers or moves it.
   - Got: Oak's is *Denied* and Elm's *Approved*, both "Recorded by the clerk."
10. **Business with a word such as "welcome" or "attendance" in its title needs no outcome.**
    - Agenda: "Town Council / 1. Welcome sign purchase / 2. Attendance policy / 3. Library roof".
      Notes: "Item 1. Long debate on cost. / Item 2. Debated. / Item 3. Debated."
    - Right: all three are unresolved and carried over. None is a report or a ceremony, and SPEC.md
      has the page find the items with no outcome.
    - Got: 1 and 2 are *Noted*, and aren't carried over.
11. **Some consent items are left off the calendar.** She's asked, but is told that the notes never
    mention them, and they're carried over meanwhile. The notes are "Consent calendar approved 5-0."
    - Agenda: "Town Council / 1. Roll call / 2. Consent calendar / (1) Minutes / (2) Bills / 3.
      Library roof", with (1) and (2) indented. Both should be approved. Instead the heading is
      *Approved* as an item, and they're unresolved items 1 and 2.
    - Agenda: "Town Council / 1. Consent calendar / a. Minutes of the adjourned meeting of December
      8 / b. Bills / c. Trees". 1a should be approved with 1b and 1c, and is unresolved.

### For the owner to decide

Each of these follows from a gap that README.md or a claim names, and could hurt a user.

- **Two consent calendars share every vote.** With calendars at 2 and 4, "Item 2. Chen moved
  approval, Diaz seconded. Carried 5-0." approves both, with no question. If "Item 4. Lind moved
  approval, Ford seconded. Carried 3-2." follows, both show Lind / Ford, 3–2. README.md has this
  only under the checkbox, and not among its limits at the top.
- **Postponing the calendar overwrites a pulled item's referral.** If 2b is pulled and referred to
  the finance committee, and the calendar is then postponed, 2b is *Postponed*. The referral is gone
  from the summary, with no question.
- **Her approval outlasts a veto that she adds to the notes.** If she records *Approved* where the
  notes had no vote, and then adds "Carried 3-2. / The mayor vetoed item 1.", it stays *Approved*,
  with no question.
- **Her outcome follows a title that's retyped as other business.** When "Permit for 12 Elm Street"
  becomes "Permit for 98 Ash Street", the new permit has her *Approved*.
- **A heading has no row, so its subject is lost.** "5. Rezoning of Elm Street / a. Approve
  resolution" is copied, carried over and put on the next agenda as just "Approve resolution".
- **A calendar that's voted down shows no vote.** After "Failed 2-3", each item says "It came up,
  but the notes don't say how it ended."
- **Wordings that the page doesn't know can put a false vote beside a name.** After "Ford went
  home", "Carried unanimously" has him as an aye. After "Present: Chen, Diaz, Ford. Via Zoom: Lind,
  Moss.", it's 3–0 with two absent. "Carried 3-2 (Ford, Lind no). Moss changed his vote to no." is
  approved with Moss as an aye.
- **"Contract: $40,000" under item 3 gives that item's vote to the tree contract,** and "to shelve
  the roof" is *Motion carried* and isn't carried over.

The first two of the limits that the owner has already chosen to leave are as README.md says.
