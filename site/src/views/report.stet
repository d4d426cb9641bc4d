// The action summary and the carried-over business, ready to copy or print.
import browser
import icons { Icon }
import extra/data_table
import widgets/toasts
import ../desk
import ../resolving
import ../rules/summary { Action }
import ./stamp { Stamp }

action copy_text(text: Text) {
  skip if running

  if await Clipboard.write(text) {
    toasts.show("Copied.", kind: :success)
  } else {
    toasts.show("This browser wouldn't copy it. Try Download.", kind: :error)
  }
}

fn summary_text() -> Text {
  summary.summary_text(desk.review, is_grouped: desk.meeting.is_consent_grouped)
}

fn download() { Files.download(File([summary_text()], "action-summary.txt")) }

pub view Report() {
  live open = desk.review.questions.size

  <article class="report">
    <header>
      <hgroup>
        <p class="kicker">"Action summary"</p>
        <h2>{summary.title(desk.review)}</h2>
        <p>{summary.subtitle(desk.review)}</p>
      </hgroup>
      <div class="actions">
        <button on.click={copy_text(summary_text())}>
          <Icon name={icons.clipboard_copy}/> "Copy"
        </button>
        <button on.click={download()}><Icon name={icons.download}/> "Download"</button>
        <button on.click={Window.print()}><Icon name={icons.printer}/> "Print"</button>
      </div>
    </header>
    if @open > 0 {
      <p class="draft">
        <span>
          <strong>"Draft."</strong>
          " You still have {@open.with_noun("question", "questions")} to resolve."
        </span>
        <button class="small" on.click={desk.show(:review)}>"Back to the review"</button>
      </p>
    }
    if desk.review.council.has_members() {
      <section class="attendance" aria-label="Attendance">
        for line in summary.attendance_lines(desk.review) { <p>{line}</p> }
      </section>
    }
    if summary.can_group(desk.review) {
      <label class="grouping">
        <input
          type="checkbox"
          checked={desk.meeting.is_consent_grouped}
          on.change={desk.change(meeting => meeting.is_consent_grouped = checked)}
        />
        "Group the consent calendar"
      </label>
    }
    <ActionTable/>
    <CarriedOver/>
  </article>
}

const columns: List<data_table.Column> = [
  data_table.column("title", "Item", sortable: false, width: 250),
  data_table.column("outcome", "Outcome", width: 175),
  data_table.column("detail", "Action", sortable: false),
  data_table.column("movers", "Moved / seconded", sortable: false, width: 150),
  data_table.column("vote", "Vote", sortable: false, width: 90),
]

view ActionTable() {
  live entries = summary.entries(desk.review, desk.meeting.is_consent_grouped)
  live table = data_table.table(@entries, row => "{row.item}", columns, is_paged: false)

  <data_table.Table table={@table} label="Action summary" class="action-table">
    view cell(row, field) {
      match field {
        "title" => <TitleCell row={row}/>
        "outcome" => <OutcomeCell row={row}/>
        "detail" if row.voters != "" => <span>
          <span class="fact">"{row.detail} "</span>
          <span class="voters">{row.voters}</span>
        </span>
        else => <span class="fact" class.blank={@table.cell_text(row, field) == ""}>
          {@table.cell_text(row, field)}
        </span>
      }
    }
  </data_table.Table>
}

view TitleCell(row: Action) {
  <span class="named"><b>{row.number}</b> <span>{row.title}</span></span>
  if not row.listed.is_empty() {
    <ul class="listed">
      for listed in row.listed {
        <li>
          <button
            class="plain"
            aria-label="{listed.number} {listed.title}. Change its outcome"
            on.click={resolving.open_ruling(listed.item)}
          >
            <b>{listed.number}</b> " " <span>{listed.title}</span>
          </button>
        </li>
      }
    </ul>
  }
}

view OutcomeCell(row: Action) {
  outcome = desk.review.fates.get(row.item)?.outcome()

  // An outcome is recorded for one item at a time.
  if not row.listed.is_empty() {
    <Stamp outcome={outcome} label={row.outcome}/>
    return
  }

  <button
    class="plain outcome"
    aria-label="{row.outcome}. Change the outcome of {row.title}"
    on.click={resolving.open_ruling(row.item)}
  >
    <Stamp outcome={outcome} label={row.outcome}/>
  </button>
}

view CarriedOver() {
  live carried = summary.carried_business(desk.review)

  <section class="carried" aria-labelledby="carried-title">
    <h2 id="carried-title">"Carried over to the next meeting"</h2>
    if @carried.is_empty() { <p class="muted">"Nothing is carried over."</p> }
    <ol>
      for business in @carried {
        <li>
          <div><strong>{business.title}</strong> <small>{business.detail}</small></div>
          <Stamp outcome={desk.review.fates.get(business.item)?.outcome()} label={business.status}/>
        </li>
      }
    </ol>
    <div class="actions">
      <button on.click={copy_text(summary.next_agenda(desk.review))}>
        <Icon name={icons.clipboard_copy}/> "Copy the next agenda"
      </button>
      <button class="primary" on.click={desk.start(summary.next_agenda(desk.review))}>
        "Start the next meeting" <Icon name={icons.arrow_right}/>
      </button>
    </div>
  </section>
}
