// Starting, opening and deleting meetings.
import icons { Icon }
import widgets/dialog
import widgets/menus
import ../desk
import ../rules/summary

action delete_meeting() {
  skip if running

  id = copy desk.open_id
  is_sure = await dialog.confirm(
    "Delete “{summary.title(desk.review)}”?",
    detail: "Its agenda, your notes and your answers will be gone for good.",
    accept: "Delete",
    is_destructive: true,
  )

  if is_sure { desk.delete(id) }
}

pub view MeetingsMenu() {
  <menus.Menu class="ghost" aria-label="Meetings" disabled={desk.is_loading}>
    view label() {
      <Icon name={icons.folder_open}/> <span class="wide-only">"Meetings"</span>
    }
    <menus.MenuItem on.click={desk.start("")}>
      <Icon name={icons.plus}/> "New meeting"
    </menus.MenuItem>
    <hr/>
    for shelved in desk.shelf {
      <menus.RadioItem checked={shelved.id == desk.open_id} on.click={desk.open(shelved.id)}>
        <span class="shelved">
          {shelved.heading.first() else "Untitled meeting"}
          <small>{shelved.heading.get(1) else ""}</small>
        </span>
      </menus.RadioItem>
    }
    <hr/>
    <menus.MenuItem disabled={not desk.is_saved} on.click={delete_meeting()}>
      <Icon name={icons.trash_2}/> "Delete this meeting…"
    </menus.MenuItem>
  </menus.Menu>
}

pub view Welcome() {
  <aside class="welcome">
    <p>
      <strong>"What became of every item?"</strong>
      " This sample pairs a council's agenda with its clerk's notes. Answer what's left to resolve, and the summary writes itself."
    </p>
    <button class="primary small" on.click={desk.start("")}>"Paste your own meeting"</button>
  </aside>
}
