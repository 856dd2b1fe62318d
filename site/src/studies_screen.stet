// The list of studies.
import ../../src/studies { ListedStudy }
import ./layout { TeamLayout }
import ./wording

view StudiesScreen() at "/studies" in TeamLayout {
  live listed = await Server.studies.list()

  <title>"Studies"</title>
  <header>
    <h1>"Studies"</h1>
  </header>
  if @listed.is_empty() {
    <div class="empty">
      <h2>"No studies yet"</h2>
      <p>"A study pools several mornings' surveys of one train, to show a typical morning."</p>
    </div>
  }
  <div class="cards">
    for item in @listed key item.study.id { <StudyCard listed={item}/> }
  </div>
}

view StudyCard(listed: ListedStudy) {
  <article class="card stack linked">
    <hgroup>
      <h2><a href="/studies/{listed.study.id}">{listed.study.name}</a></h2>
      <p>"{wording.train_name(listed.latest)} · {listed.latest.line_name}"</p>
    </hgroup>
    <small class="muted">
      {wording.mornings(listed.study.survey_ids.size, listed.first_date, listed.latest.train.date)}
    </small>
  </article>
}
