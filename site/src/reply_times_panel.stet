// When a survey's replies were sent. A planner sets a span of them aside here, or puts them back.
import fields
import locale
import extra/data_table
import widgets/dialog
import widgets/toasts
import ../../src/moderation { Act }
import ../../src/results { Summary }
import ../../src/surveys { Survey }

data MinuteRow { start: Moment, replies: Int, set_aside: Int }

MinuteRow is fields.Fields

const columns: List<data_table.Column> = [
  data_table.column("start", "Minute"),
  data_table.column("replies", "Replies"),
  data_table.column("set_aside", "Set aside"),
  data_table.actions_column("Pick as", width: 132),
]

pub view ReplyTimesPanel(
  survey: Survey,
  summary: Summary,
  edit first: Moment?,
  edit last: Moment?,
) {
  live minutes = Server.moderation.by_minute(survey.id)
  live rows: List<MinuteRow>? = @minutes.map(all => all.map(it => MinuteRow {
    start: it.start,
    replies: it.replies,
    set_aside: it.set_aside,
  }))

  live table = data_table.table(@rows, row => "{row.start}", columns, default_sort: "start")
  live is_open = survey.stage is :open

  <div class="stack reply-times">
    <hgroup>
      <h2>"When were the replies sent?"</h2>
      <p>
        "If a burst of them looks false, set it aside. Nothing is deleted, and you can put it back."
      </p>
    </hgroup>
    if @is_open {
      <SpanPicker survey_id={survey.id} first={edit @first} last={edit @last}/>
    } else {
      <p class="alert">"This survey isn't open, so its replies can't be set aside or put back."</p>
    }
    if @minutes.failure is some(failure) {
      <p class="alert danger">{failure.message}</p>
      return
    }
    <data_table.Table table={@table} label="Replies by minute" empty="No replies to list.">
      view cell(row, field) {
        minute = locale.date_time(row.start)
        match field {
          "start" => "{minute}"
          "replies" => "{row.replies.with_commas()}"
          "set_aside" => "{row.set_aside.with_commas()}"
          else => if @is_open {
            <div class="row">
              <button
                class="small"
                aria-label="First minute: {minute}"
                on.click={@first = row.start}
              >
                "First"
              </button>
              <button class="small" aria-label="Last minute: {minute}" on.click={@last = row.start}>
                "Last"
              </button>
            </div>
          }
        }
      }
    </data_table.Table>
    <data_table.Footer table={@table}/>
    if @rows is some(rows) and rows.sum(row => row.replies) < summary.replies + summary.set_aside {
      <p class="muted">
        "Replies that were saved before times were kept aren't listed, and always count."
      </p>
    }
  </div>
}

view SpanPicker(survey_id: Int, edit first: Moment?, edit last: Moment?) {
  live is_incomplete = @first is none or @last is none

  fn ask(act: Act) {
    (some(from), some(to)) = (@first, @last) else return
    batch = await Server.moderation.pick(survey_id, act, from, to)
    (verb, done, outcome) = match act {
      :set_aside => ("Set aside", "set aside", "be left out of the results")
      :put_back => ("Put back", "put back", "count in the results again")
    }

    if batch.replies == 0 {
      toasts.show("Those minutes have no replies to be {done}.")
      return
    }

    question = "{verb} {batch.replies.with_noun("reply", "replies")}?"
    detail = "What was last sent from {locale.date_time(from)} through {locale.date_time(to)} will {outcome}."
    if await dialog.confirm(question, detail, accept: verb) {
      moved = await Server.moderation.confirm(batch)
      toasts.show("{moved.with_noun("reply was", "replies were")} {done}.", kind: :success)
    }
  }

  <div class="card stack" data-never-store="">
    <div class="row">
      <label>"First minute" <input type="datetime-local" value={edit @first}/></label>
      <label>"Last minute" <input type="datetime-local" value={edit @last}/></label>
    </div>
    <small class="muted">"Both are included. Times are in this device's time zone."</small>
    <div class="row">
      <button class="primary" disabled={@is_incomplete} on.click={await ask(:set_aside)}>
        "Set aside…"
      </button>
      <button disabled={@is_incomplete} on.click={await ask(:put_back)}>"Put back…"</button>
    </div>
  </div>
}
