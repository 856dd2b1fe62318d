// The list of studies, and the screen where a planner makes one.
import icons { Icon }
import router
import ../../src/account
import ../../src/studies { ListedStudy }
import ./layout { Field, TeamLayout }
import ./survey_picker { SurveyPicker }
import ./wording

view StudiesScreen() at "/studies" in TeamLayout {
  live listed = await Server.studies.list()
  live allowed = await Server.account.allowed()

  <title>"Studies"</title>
  <header>
    <h1>"Studies"</h1>
    if @allowed.has(:study) {
      <a class="button primary" href="/new-study"><Icon name={icons.plus}/>"New study"</a>
    }
  </header>
  if @listed.is_empty() {
    <div class="empty">
      <h2>"No studies yet"</h2>
      <p>"A study pools several mornings' surveys of one train, to show a typical morning."</p>
    </div>
  }
  <div class="cards">
    for item in @listed key item.study.id { <StudyCard listed={item}/> }
  </div>
}

view StudyCard(listed: ListedStudy) {
  <article class="card stack linked">
    <hgroup>
      <h2 class="study-name"><a href="/studies/{listed.study.id}">{listed.study.name}</a></h2>
      <p>"{wording.train_name(listed.latest)} · {listed.latest.line_name}"</p>
    </hgroup>
    <small class="muted">
      {wording.mornings(listed.study.survey_ids.size, listed.first_date, listed.latest.train.date)}
    </small>
  </article>
}

view NewStudyScreen() at "/new-study" in TeamLayout {
  <title>"New study"</title>
  <hgroup>
    <h1>"Study a train over several mornings"</h1>
    <p>"Start with one of its surveys. You can then add more mornings."</p>
  </hgroup>
  <form
    on.submit={
      id = await Server.studies.add(form)
      router.push("/studies/{id}?tab=setup")
    }
  >
    <Field label="Name" name="name" required autocomplete="off"/>
    <SurveyPicker label="Survey"/>
    <div class="row">
      <button class="primary">"Create study"</button>
      <button type="button" on.click={router.push("/studies")}>"Cancel"</button>
    </div>
  </form>
}
