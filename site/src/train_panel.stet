// A survey's train and its stops. A planner can correct the train here, or delete the survey.
import calls
import editing { Draft }
import router
import widgets/dialog
import widgets/toasts
import ../../src/surveys { Survey }
import ./route { Route }
import ./train_fields { TrainFields }
import ./wording

pub view TrainPanel(survey: Survey) {
  <div class="form-with-map">
    <div class="stack spaced">
      <TrainForm survey={survey}/>
      <DeleteSurvey survey={survey}/>
    </div>
    <aside class="card stack">
      <h2>"Calls at"</h2>
      <Route stations={survey.stops}/>
    </aside>
  </div>
}

view TrainForm(survey: Survey) {
  var draft = Draft.of(survey.train)

  <form
    edits={edit @draft}
    key={survey.id}
    on.submit={
      await Server.surveys.correct_train(survey.id, form)
      toasts.show("The train has been saved.", kind: :success)
    }
  >
    <h2>"Correct the train"</h2>
    <TrainFields train={edit @draft}/>
    <div class="row"><button class="primary">"Save train"</button></div>
  </form>
}

view DeleteSurvey(survey: Survey) {
  live decision = calls.deciding_on(survey)

  fn delete() {
    question = "Delete the survey of the {wording.train_name(survey)}?"
    detail = "Its replies and head counts go with it, and can't be brought back."
    if await dialog.confirm(question, detail, accept: "Delete", is_destructive: true) {
      await Server.surveys.delete(@decision.seen)
      router.push("/surveys")
    }
  }

  <div class="row">
    <button class="danger" disabled={survey.stage is :open} on.click={await delete()}>
      "Delete survey"
    </button>
    if survey.stage is :open { <span class="muted">"Close it first."</span> }
  </div>
}
