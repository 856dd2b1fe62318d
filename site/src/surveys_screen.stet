// The team's first screen, which lists the surveys.
import icons { Icon }
import router
import ../../share/figures
import ../../src/account
import ../../src/results { Summary }
import ../../src/sample
import ../../src/surveys { Survey }
import ./bar_scale { full_scale, percent }
import ./layout { TeamLayout }
import ./stage_badge { StageBadge }
import ./wording

view SurveysScreen(page: Text? = none) at "/surveys" in TeamLayout {
  live listed = await Server.surveys.list(page)
  live allowed = await Server.account.allowed()

  <title>"Surveys"</title>
  <header>
    <h1>"Surveys"</h1>
    if @allowed.has(:plan) {
      <a class="button primary" href="/new-survey"><Icon name={icons.plus}/>"New survey"</a>
    }
  </header>
  if @listed.surveys.is_empty() {
    <div class="empty">
      <h2>"No surveys yet"</h2>
      <p>"A planner lists a line's stations, and then picks a morning train to study."</p>
      if @allowed.has(:plan) {
        <div class="row">
          <a class="button" href="/new-line">"Add a line"</a>
          <button
            on.click={
              id = await Server.sample.load()
              router.push("/surveys/{id}")
            }
          >
            "Load a sample survey"
          </button>
        </div>
      }
    </div>
  }
  <div class="cards">
    for item in @listed.surveys key item.survey.id {
      <SurveyCard survey={item.survey} summary={item.summary}/>
    }
  </div>
  <nav class="row" aria-label="Pages">
    if page is not none { <a href="/surveys">"Latest trains"</a> }
    if @listed.next is some(next) {
      <a class="end" href="/surveys?page={next}">"Earlier trains"</a>
    }
  </nav>
}

view SurveyCard(survey: Survey, summary: Summary) {
  <article class="card stack linked">
    <hgroup>
      <h2><a href="/surveys/{survey.id}">{wording.train_name(survey)}</a></h2>
      <p>{wording.line_and_date(survey)}</p>
    </hgroup>
    <Profile summary={summary}/>
    <p class="peak-line">
      if figures.peak_riders(summary.stretches) is some(known) {
        {wording.hedge(summary.is_minimum, :on_card)}
        <strong>{known.with_commas()}</strong>
        " at the fullest, {wording.most_crowded(survey.stops, summary.stretches)}"
      } else {
        <span class="muted">"No estimate yet"</span>
      }
    </p>
    <div class="row">
      <StageBadge stage={survey.stage}/>
      <small class="muted">{totals(summary)}</small>
    </div>
  </article>
}

// The riders known to be aboard along the line, in miniature.
view Profile(summary: Summary) {
  live scale = full_scale(summary.stretches, 0)

  <div class="profile" aria-hidden="true">
    for stop, stretch in summary.stretches key stop {
      <span
        class.peak={stretch.is_most_crowded}
        style.height="{percent(stretch.known, @scale)}%"
      ></span>
    }
  </div>
}

fn totals(summary: Summary) -> Text {
  var text = "{summary.riders.with_noun("rider", "riders")} · {summary.replies.with_noun("reply", "replies")}"
  if summary.set_aside > 0 { text.add(" · {summary.set_aside.with_commas()} set aside") }
  if summary.unallocated > 0 {
    text.add(" · {summary.unallocated.with_commas()} unallocated")
  }

  text
}
