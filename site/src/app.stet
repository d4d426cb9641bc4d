import icons { Icon }
import widgets/dialog
import widgets/shortcuts
import widgets/tabs
import widgets/toasts
import widgets/tooltips
import ./desk { Screen }
import ./views/dialogs { Dialogs }
import ./views/meetings { MeetingsMenu, Welcome }
import ./views/pairing { Pairing }
import ./views/paste { Paste }
import ./views/report { Report }

type Shortcut = undo | redo

const commands: List<shortcuts.Command<Shortcut>> = [
  shortcuts.Command { id: Shortcut.undo, label: "Undo", keys: "mod+z" },
  shortcuts.Command { id: Shortcut.redo, label: "Redo", keys: "mod+shift+z" },
]

view Page() {
  var listener = shortcuts.Listener()

  <div
    class="app"
    class.fills-window={desk.screen != :summary}
    on.keydown={
      shortcut = @listener.press(event, commands) else return
      match shortcut {
        :undo => desk.undo_change()
        :redo => desk.redo_change()
      }
    }
  >
    <header class="bar">
      <h1><Icon name={icons.gavel}/> <span>"Agenda " <em>"against"</em> " Minutes"</span></h1>
      <tabs.Tabs
        id="steps"
        aria-label="Steps"
        items={Screen.all}
        selected={desk.screen}
        on.select={desk.show(value)}
      >
        view label(screen) {
          {screen.label}
          if screen == :review and not desk.review.questions.is_empty() {
            <span class="count" aria-hidden="true">{desk.review.questions.size}</span>
          }
        }
      </tabs.Tabs>
      <div class="tools">
        <MeetingsMenu/>
        <button
          class="ghost icon"
          aria-label="Undo"
          data-tip="Undo"
          disabled={not desk.can_undo}
          on.click={desk.undo_change()}
        >
          <Icon name={icons.undo_2}/>
        </button>
        <button
          class="ghost icon"
          aria-label="Redo"
          data-tip="Redo"
          disabled={not desk.can_redo}
          on.click={desk.redo_change()}
        >
          <Icon name={icons.redo_2}/>
        </button>
      </div>
    </header>
    <main>
      if desk.is_sample
          and desk.screen != :summary
          and not desk.is_loading
          and desk.shelf.size == 1 {
        <Welcome/>
      }
      <tabs.Panel id="steps" class="screen">
        if not desk.is_loading {
          match desk.screen {
            :paste => <Paste/>
            _ if desk.review.items.is_empty() => <NoAgenda/>
            :review => <Pairing/>
            :summary => <Report/>
          }
        }
      </tabs.Panel>
    </main>
    <Dialogs/>
    <dialog.ConfirmDialog/>
    <toasts.ToastList/>
    <tooltips.Tooltips/>
  </div>
}

view NoAgenda() {
  <div class="empty">
    <p>"There's no agenda to go through yet."</p>
    <button class="primary" on.click={desk.show(:paste)}>"Paste an agenda"</button>
  </div>
}
