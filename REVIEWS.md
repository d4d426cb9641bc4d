# Reviews

Mended since: the first review's bugs 1, 4 and 5, and the second's 1, 2, 3 and 5. So is the first
agenda in the first review's 2, and the second case in the second's 12. The other bugs are open. Two
consent calendars no longer share a vote, and README.md gives the other points for the owner as
limits.

## 2027-01-09, at 65876d1

I tried about 240 agendas and sets of notes: pulls, amendments, talk during a pending motion, ways
of giving a vote, attendance, layouts of the agenda, and the grouped calendar. I also edited the
agenda and the notes under recorded outcomes. In Chromium I tried two tabs, a reload, going back to
an earlier meeting, full storage, and a meeting with 160 items and 100 amendments, which took a few
seconds. Those were all sound, and I found no panic and no claim that's false.

I saw each bug below on the page, in Chromium. In 1 to 10, **the clerk gets no question about the
item that's wrong.** Within quotes, a slash between spaces is a new line. Unless a case gives
another, the agenda is "Alder Creek Town Council / Members: Mayor Ana Chen, Luis Diaz, Pat Ford, Eva
Lind, Sam Moss / 1. Roll call / 2. Consent calendar / a. Minutes / b. Bills / c. Tree contract / 3.
Library roof".

### Bugs, worst first

1. **The vote on an amendment, or on tabling, approves the item if something else is withdrawn or
   ruled out of order first.**
   - Notes: "Item 3. Chen moved approval, Diaz seconded. Ford moved to table, Lind seconded. Chen
     withdrew her objection. Carried 5-0."
   - Right: *Tabled*, and carried over, as it is without "Chen withdrew her objection."
   - Got: *Approved*, Chen / Diaz, 5–0, and not carried over.
   - Notes: "Item 3. Chen moved approval, Diaz seconded. Ford moved to amend to cap the cost, Lind
     seconded. A speaker was ruled out of order. Carried 3-2." For the sentence on the speaker,
     "Apex has withdrawn its bid." and "Lind withdrew her second. Moss seconded." do the same.
   - Right: unresolved. Only the amendment passed, and SPEC.md says that never passes the main
     motion.
   - Got: *Approved*, Chen / Diaz, 3–2, with no word of the amendment. README.md's limit on remarks
     doesn't cover this, since here the amendment is in words that the page knows.
2. **The consent calendar's vote approves business that isn't on it.**
   - Agenda: "Town Council / 1. Roll call / 2. Consent calendar / a. Minutes / b. Bills / 3.
     Appointments (advice and consent) / a. Fire chief / b. Town attorney". Notes: "Item 2. Chen
     moved approval, Diaz seconded. Carried 5-0." It's the same with "3. Consent decree with the EPA
     / a. Approve settlement / b. Appropriate funds".
   - Agenda: "Town Council / CONSENT AGENDA / 1. Minutes / 2. Bills / 3. NEW BUSINESS / a. Fence /
     b. Roof". Notes: "Consent agenda approved 5-0."
   - Right: 3a and 3b are unresolved, since they never came up. README.md says that a calendar with
     no number ends at the first line that may be a heading.
   - Got: 3a and 3b are *Approved*, "In a bundle.", 5–0.
3. **Two consent items that were voted down together are approved with "the rest".**
   - Notes: "Chen moved to approve 2b and 2c, Diaz seconded. Failed 2-3. / Lind moved the rest of
     the consent calendar, Ford seconded. Carried 5-0."
   - Right: only 2a is approved. With just 2c in the first motion, the page gives it *Motion
     failed*.
   - Got: 2a, 2b and 2c are all *Approved*, Lind / Ford, 5–0. The lost vote isn't in the summary.
   - They get the wrong vote if they passed, too. "Chen moved to approve 2b and 2c, Diaz seconded.
     Carried 3-2. / Lind moved to approve the remaining consent items, Ford seconded. Carried 5-0."
     gives both "In a bundle. In a bundle. Lind / Ford. Vote: 5–0.", with all five as ayes. It was
     Chen / Diaz, 3–2.
4. **"Pulled all except" is read backwards, so the pulled items are approved.**
   - Notes: "Consent calendar. Diaz pulled all items except 2a. Chen moved the rest, Diaz seconded.
     Carried 5-0."
   - Right: 2a is approved, and 2b and 2c aren't. SPEC.md says that a bundle's vote never approves
     a pulled item.
   - Got: 2b and 2c are *Approved*, 5–0, and 2a "was pulled from the bundle".
5. **A pull that runs onto a second line loses its second item.**
   - Notes: "Diaz pulled the bills and / the tree contract. / Chen moved the consent calendar, Diaz
     seconded. Carried 5-0."
   - Right: 2b and 2c were both pulled, by the same rule, or else she's asked.
   - Got: 2c is *Approved*, 5–0.
6. **A motion on some of the calendar's items approves them all.**
   - Notes: "Chen moved to approve the minutes and bills on the consent calendar, Diaz seconded.
     Carried 5-0."
   - Right: 2c is unresolved, since nobody moved it.
   - Got: 2c is *Approved*, 5–0.
7. **"Not unanimously" is recorded as unanimous.**
   - Notes: "Item 3. Chen moved approval, Diaz seconded. Carried, but not unanimously."
   - Right: *Approved*, with no count, and the voters *Not recorded*.
   - Got: "Vote: 5–0. Ayes: Chen, Diaz, Ford, Lind, Moss."
8. **A roll call that checks an amendment's voice vote passes the main motion.**
   - Notes: "Item 3. Chen moved approval, Diaz seconded. Ford moved to amend to cap the cost, Lind
     seconded. Carried on voice vote. Moss asked for a roll call. Carried 3-2."
   - Right: unresolved. Both results are the amendment's, or at least may be.
   - Got: *Approved as amended*, Chen / Diaz, 3–2.
9. **Her outcomes change places when she reorders items that have the same title.**
   - Agenda: "Council / 1. Elm Street rezoning / a. Approve resolution / 2. Oak Street rezoning / a.
     Approve resolution". She records *Denied* for Elm's 1a and *Approved* for Oak's 2a. Then she
     pastes the agenda with Oak as 1 and Elm as 2.
   - Right: Oak's is approved and Elm's denied. README.md says that her answers follow an item when
     she renumbers or moves it.
   - Got: Oak's is *Denied* and Elm's *Approved*, both "Recorded by the clerk."
10. **Business with a word such as "welcome" or "attendance" in its title needs no outcome.**
    - Agenda: "Town Council / 1. Welcome sign purchase / 2. Attendance policy / 3. Library roof".
      Notes: "Item 1. Long debate on cost. / Item 2. Debated. / Item 3. Debated."
    - Right: all three are unresolved and carried over. None is a report or a ceremony, and SPEC.md
      has the page find the items with no outcome.
    - Got: 1 and 2 are *Noted*, and aren't carried over.
11. **Some consent items are left off the calendar.** She's asked, but is told that the notes never
    mention them, and they're carried over meanwhile. The notes are "Consent calendar approved 5-0."
    - Agenda: "Town Council / 1. Roll call / 2. Consent calendar / (1) Minutes / (2) Bills / 3.
      Library roof", with (1) and (2) indented. Both should be approved. Instead the heading is
      *Approved* as an item, and they're unresolved items 1 and 2.
    - Agenda: "Town Council / 1. Consent calendar / a. Minutes of the adjourned meeting of December
      8 / b. Bills / c. Trees". 1a should be approved with 1b and 1c, and is unresolved.

### For the owner to decide

Each of these follows from a gap that README.md or a claim names, and could hurt a user.

- **Two consent calendars share every vote.** With calendars at 2 and 4, "Item 2. Chen moved
  approval, Diaz seconded. Carried 5-0." approves both, with no question. If "Item 4. Lind moved
  approval, Ford seconded. Carried 3-2." follows, both show Lind / Ford, 3–2. README.md has this
  only under the checkbox, and not among its limits at the top.
- **Postponing the calendar overwrites a pulled item's referral.** If 2b is pulled and referred to
  the finance committee, and the calendar is then postponed, 2b is *Postponed*. The referral is gone
  from the summary, with no question.
- **Her approval outlasts a veto that she adds to the notes.** If she records *Approved* where the
  notes had no vote, and then adds "Carried 3-2. / The mayor vetoed item 1.", it stays *Approved*,
  with no question.
- **Her outcome follows a title that's retyped as other business.** When "Permit for 12 Elm Street"
  becomes "Permit for 98 Ash Street", the new permit has her *Approved*.
- **A heading has no row, so its subject is lost.** "5. Rezoning of Elm Street / a. Approve
  resolution" is copied, carried over and put on the next agenda as just "Approve resolution".
- **A calendar that's voted down shows no vote.** After "Failed 2-3", each item says "It came up,
  but the notes don't say how it ended."
- **Wordings that the page doesn't know can put a false vote beside a name.** After "Ford went
  home", "Carried unanimously" has him as an aye. After "Present: Chen, Diaz, Ford. Via Zoom: Lind,
  Moss.", it's 3–0 with two absent. "Carried 3-2 (Ford, Lind no). Moss changed his vote to no." is
  approved with Moss as an aye.
- **"Contract: $40,000" under item 3 gives that item's vote to the tree contract,** and "to shelve
  the roof" is *Motion carried* and isn't carried over.

The first two of the limits that the owner has already chosen to leave are as README.md says.

## 2027-01-09, second review, at 4831d35

I looked where the review above didn't, with about 400 agendas and sets of notes: how a motion is
laid out, lists inside the notes, negatives, several motions on one item, reconsideration, the
Members and Quorum lines, and the votes that an item needs. In Chromium I tried pairing lines, Undo
and Redo, deleting a meeting, starting the next one, and printing the sample and 120 items. 4,000
garbled meetings gave no panic, and I found no claim that's false. The code hasn't changed, so the
bugs above are still open, and I don't repeat them.

I saw each bug below on the built page, in Chromium. **The clerk gets no question about the item
that's wrong,** unless I say so. A slash between spaces is a new line. The agenda is the one above,
with "4. Dog park fence" added, unless a case gives another.

### Bugs, worst first

1. **A motion to deny or postpone is *Approved* if its words aren't in the mover's sentence.**
   - Notes: "Item 3 / Moved by Chen, seconded by Diaz / THAT the application be refused. / CARRIED
     5-0". That's a usual way to lay out minutes. Right: *Denied*.
   - Notes with a wrapped line: "Item 3. Chen moved to / postpone the roof, Diaz seconded. Carried
     5-0." Right: *Postponed*, and carried over.
   - Notes: "Item 3. The mayor asked for a motion to postpone. So moved by Ford, seconded by Diaz.
     Carried 5-0." Right: *Postponed*.
   - One sentence can fail too: "Item 3. Motion: Deny, Chen/Diaz. Carried 5-0." Right: *Denied*.
   - Got, each time: *Approved*, 5–0, and not carried over. The row doesn't give the motion's words,
     so nothing in the summary shows the mistake. Nobody moved approval, and README.md says that
     even words that the page doesn't know never give *Approved*.
2. **A numbered list in the notes gives the vote to the agenda item with its last number.**
   - Notes: "Consent approved 4-1. / Item 3. Lind moved approval, Ford seconded. Failed 2-3. /
     Item 4. Bids: / 1. Apex $4,000 / 2. Best $5,000 / 3. Cole $6,000 / Chen moved approval, Diaz
     seconded. Carried 5-0."
   - Right: the roof's motion failed, and the fence is approved, or else she's asked which it was.
   - Got: the roof is *Approved*, Chen / Diaz, 5–0, and its lost vote is gone. She's asked only for
     the fence's outcome. With just item 4 in the notes and two bids, the vote approves 2a to 2c.
     README.md warns of a remark that looks like a heading, but these have no word of any title.
3. **A bundle approves an item that was taken out of it.** SPEC.md says that it never does.
   - Notes: "Chen moved the consent calendar, Diaz seconded. Ford moved to amend to postpone the
     tree contract, Lind seconded. Carried 3-2. Main motion carried 5-0."
   - Notes: "Pulled by Diaz: bills; tree contract. / Chen moved the consent calendar, Diaz seconded.
     Carried 5-0." It's the same if the first line is "No items pulled except the tree contract."
   - Right: 2c isn't approved, and is carried over.
   - Got: 2c is *Approved*, 5–0. In the first, its own row says "Amendment: to postpone the tree
     contract."
4. **The vote on an amendment, or on tabling, approves the item in three more ways.** Each of these
   follows "Item 3. Chen moved approval, Diaz seconded."
   - "Ford moved to amend to cap the cost, Lind seconded. Failed 2-3. Moss moved to reconsider, Chen
     seconded. Carried 3-2. Carried 3-2." The amendment's was the only vote to reconsider. With "to
     reconsider the amendment" she's asked, and answering that it's item 3 has the same result.
   - "Ford moved to amend to cap the cost, Lind seconded. 2-2. Mayor voted yes. Carried 3-2."
   - With a member called Will Moss: "Will Moss moved to table. Carried 5-0.", or "Will Moss moved
     to cap the cost. Carried 3-2."
   - Right: unresolved, since the main motion had no vote, or *Tabled*, as it is for Sam Moss.
   - Got: *Approved*, Chen / Diaz, with the other vote's count.
5. **Notes that say an item wasn't approved give *Approved*.**
   - Notes: "Item 3. Roof wasn't approved.", or "Item 3 was not formally approved.", or "Neither
     item 3 nor item 4 was approved."
   - Right: anything but an approval. Got: the roof is *Approved*.
   - Likewise, after a motion, "Carried. Neither Ford nor Lind opposed." gives 4–1, "Noes: Lind."
6. **Agreeing to reject or put off an item approves it.**
   - Notes: "Item 3. Chen moved to accept the committee's recommendation to reject item 3, Diaz
     seconded. Carried 5-0." Right: *Denied*, or at least *Motion carried*.
   - With "to grant the applicant's request to continue the roof to February 9", it should be
     *Postponed* and carried over. With "to allow Mr. Smith to speak on the roof", it's unresolved.
   - Got: *Approved*, each time. README.md says that it goes by what the verb is done to, and that
     isn't the roof.
   - The other way round, "to continue to fund the roof" is *Postponed*.
7. **An undecided item takes the vote on other business.** SPEC.md has the page find both.
   - Notes: "Item 3. Debated. / Snowplow rental (not on the agenda). / Chen moved approval, Diaz
     seconded. Carried 5-0." Or: "Item 3. Debated. / Adjournment. Moved by Chen, seconded by Diaz.
     Carried 5-0.", where the agenda lists no adjournment.
   - Right: the roof is unresolved, and the snowplow is listed as not on the agenda.
   - Got: the roof is *Approved*, 5–0, and the snowplow is nowhere.
   - Notes: "Chen moved to approve the roof instead of the dog park fence, Diaz seconded. Carried
     3-2." The fence is *Approved*, and she's told that the roof was never mentioned.
   - Agenda: the members, and "OLD BUSINESS / 1. Roof / 2. Budget / NEW BUSINESS / 1. Fence / 2.
     Vans". Notes: "Budget. Debated. / New business / Item 2. Chen moved approval, Diaz seconded.
     Carried 5-0." The budget is *Approved*, and not the vans.
8. **Two motions are run into one row, with one's vote.**
   - Notes: "Ford moved to appoint Smith to the parks board, Lind seconded. Failed 2-3. / Moss moved
     to appoint Jones to the parks board, Lind seconded. Carried 3-2." She's asked once, and clicks
     "Add as new business".
   - Right: two rows, and Smith's motion failed.
   - Got: one row, "Appoint Smith to the parks board", which is *Approved*, 3–2.
   - Under "1. Parks board appointments", let Smith carry "3-2 (Chen, Diaz no)" and Jones 5-0. The
     row gives both motions, with 5–0 and all five as ayes. The two noes are lost.
   - Notes: "Item 3. Chen moved to award the roof to Apex, Diaz seconded. Failed 2-3. Moss moved to
     direct staff to rebid the roof, Ford seconded. Carried 5-0." Both motions are given under
     *Motion failed*, Chen / Diaz, 2–3, so the one that carried reads as lost.
9. **An item of the agenda vanishes,** though SPEC.md gives each an outcome or a question.
   - Agenda: "Town Council / 1 Roof / 2 May Day parade / 3 Fence". There's no row for the parade,
     and it isn't carried over.
   - Agenda: "Town Council / Board vacancy / Council salaries / Dog park fence". Only the fence is
     an item.
10. **A member is published as absent, or as voting, against the notes.** Each vote here is "Chen
    moved approval, Diaz seconded. Carried unanimously."
    - "Correction to minutes: Moss was absent." under 2a, or "Next meeting Feb 9: Moss absent." as
      the last line. Neither is about this meeting. Got: he's absent from all of it, and its votes
      are 4–0.
    - "Ford was out of the room for the vote." just after item 3's vote. Right: he missed that vote.
      Got: he's an aye on item 3, 5–0, and absent for item 4.
    - "Ford recused from item 3 and Lind from item 4." Got: Lind is an aye on item 4, 5–0.
11. **The top of the agenda is misread, so counts and the quorum are wrong.** The vote is as in 10.
    Paste does show the numbers that it found.
    - "Members: Ana Chen, Chair, Luis Diaz, Secretary, Pat Ford, Treasurer". Right: 3–0. Got: 5–0,
      "Ayes: Chen, Diaz, Secretary, Ford, Treasurer."
    - "Members: Mayor Ana Chen, Luis Diaz Ward 1, Pat Ford Ward 2". Right: 3–0. Got: 1–0.
    - "Eva Lind (non-voting)" on that line is counted as an aye.
    - "Quorum: two thirds", with three of five absent. Right: no quorum. Got: *Approved*, 2–0.
12. **A word that only looks like an outcome is taken for one.**
    - Agenda: the members, and "1. Deferred maintenance plan". Notes: "1. Deferred maintenance plan
      / Long debate." Right: unresolved. Got: *Postponed*. If a motion to approve it follows and
      carries, it stays *Postponed*, and she's told that the motion isn't on the agenda.
    - Notes: "Consent. Diaz pulled 2b, then withdrew the request. Chen moved the consent calendar,
      Diaz seconded. Carried 5-0." Right: the bills are approved, or she's asked. Got: *Withdrawn*.
13. **Carried-over business can drop out at the next meeting.**
    - Agenda: "2. Finance committee report / a. Audit report", with "2a postponed." She starts the
      next meeting, where it's 3.2, and notes "3.2 Debated."
    - Right: unresolved and carried over. README.md says that it's business.
    - Got: *Noted*, and not carried over.

### For the owner to decide

- **A meeting that she reuses keeps last month's outcomes.** If she recorded *Approved* for "Bills",
  and pastes February's agenda and notes over January's, February's bills are *Approved*, "Recorded
  by the clerk", though the notes never mention them.
- **"Chen moved the staff recommendation" is an approval,** even just after "Staff recommended
  denial." So is "Staff: roof permit approved.", which may be someone else's decision.
- **Attendance that's given by item is ignored.** With "Moss (arrived during item 4)" on the list of
  those present, he's an aye on item 3. README.md says this only of times.
- **"⅔ vote required" is passed over,** so 3–2 approves the item.
- **Her "It was pulled" doesn't outlast a renumbering.** If she says so of "Diaz flagged 2c", and
  then adds an item above the tree contract, it's approved with the bundle. She's asked about the
  new 2c only.
- **The next agenda keeps only the heading's first line.** Under "Town of Alder Creek / Planning
  Commission", the next meeting no longer names the body, so "Planning Commission approved 2-1"
  decides nothing there.
- **On Letter or A4, the printed Action column is a word or two wide.** Every row is printed, but
  the sample takes three pages.
