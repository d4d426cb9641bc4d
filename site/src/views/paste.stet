// The two texts, side by side.
import icons { Icon }
import ../desk

const agenda_hint = """
  Paste the agenda here, such as:
  Members: Ana Chen, Luis Diaz, Pat Ford
  1. Call to order
  2. Consent calendar
     a. Minutes
     b. Bills
  3. Library roof
  """

const notes_hint = """
  Paste or type your notes here, such as:
  Called to order 7:02.
  Diaz pulled 2b. Consent approved 5-0.
  Item 3. Chen moved approval, Ford seconded.
  Carried 4-1.
  """

const examples: List<(Text, Text)> = [
  (
    "Members",
    "To record attendance and votes, put “Members: Mayor Ana Chen, Luis Diaz, Pat Ford” at the top of the agenda. The quorum is more than half, unless a line there says “Quorum: 4”.",
  ),
  ("Name the item", "“Item 5a”, “4a-4d”, or a few words of its title"),
  ("Motions", "“Chen moved to…, Diaz seconded”, “Motion by Chen”, “Chen/Diaz to…”"),
  ("Amendments", "“Ford moved to amend…”, “Amendment failed 2-3”"),
  ("Votes", "“Carried 4-1”, “All in favor”, “Minutes approved”, “No second”"),
  ("Bundles", "“Consent approved except 3c”, “Diaz pulled the tree contract”"),
  ("Putting off", "“Postponed to May 4”, “Moved to table”, “Items 8 and 9 not reached”"),
  ("Attendance", "“Absent: Moss”, “Moss arrived 7:15”, “Ford left”, “Ford recused from 2c”"),
  ("Who voted", "“3-1 (Ford no)”, “Lind abstained”, “Ayes: Chen, Diaz”"),
  ("Votes needed", "On the agenda, “needs 4 votes” or “two-thirds vote required”"),
]

pub view Paste() {
  live listed = desk.review.items.size - desk.review.unlisted.size
  live roster = desk.review.council.roster
  live motions = desk.review.log.count(moment => moment.event is :moved(_))

  <div class="paste">
    <label class="sheet">
      <span class="sheet-title">"Agenda"</span>
      <textarea
        aria-label="Agenda"
        spellcheck="false"
        placeholder={agenda_hint}
        value={desk.meeting.agenda}
        on.input={desk.type_in(:agenda, value)}
      ></textarea>
      <small class="found">
        "{@listed.with_noun("item", "items")} found"
        if not @roster.members.is_empty() {
          ", and {@roster.members.size.with_noun("member", "members")} with a quorum of {@roster.quorum}"
        }
      </small>
    </label>
    <label class="sheet">
      <span class="sheet-title">"Your notes"</span>
      <textarea
        aria-label="Your notes"
        spellcheck="false"
        placeholder={notes_hint}
        value={desk.meeting.notes}
        on.input={desk.type_in(:notes, value)}
      ></textarea>
      <small class="found">"{@motions.with_noun("motion", "motions")} found"</small>
    </label>
    <aside class="guide">
      <h2>"Write as you usually do"</h2>
      <dl tabindex="0">
        for (name, wording) in examples key name {
          <dt>{name}</dt>
          <dd>{wording}</dd>
        }
      </dl>
      <p>"If it can't tell what a motion was on, it asks you. Nothing leaves this browser."</p>
      <button class="primary" disabled={desk.review.items.is_empty()} on.click={desk.show(:review)}>
        "Pair them up" <Icon name={icons.arrow_right}/>
      </button>
    </aside>
  </div>
}
