// Where a planner changes a study's mornings, renames it or deletes it.
import calls
import editing { Draft }
import router
import widgets/dialog
import widgets/toasts
import ../../share/timetable { to_the_minute }
import ../../src/studies { MorningTime, NameForm, Study }
import ../../src/surveys { Survey }
import ./layout { Field }
import ./stage_badge { StageBadge }
import ./survey_picker { SurveyPicker }
import ./wording

pub view StudySetupPanel(study: Study, mornings: [Survey]) {
  <div class="form-with-map">
    <div class="stack spaced">
      <AddMorning id={study.id}/>
      <PutIn id={study.id}/>
      <CorrectTime id={study.id} present={to_the_minute(mornings[0].train.departs)}/>
      <Rename study={study}/>
      <DeleteStudy study={study}/>
    </div>
    <aside class="card stack">
      <h2>{mornings.size.with_noun("morning", "mornings")}</h2>
      <ul class="list">
        for survey in mornings {
          <MorningItem id={study.id} survey={survey} is_only={mornings.size == 1}/>
        }
      </ul>
    </aside>
  </div>
}

view MorningItem(id: Text, survey: Survey, is_only: Bool) {
  live day = wording.day(survey.train.date)

  <li>
    <div><a href="/surveys/{survey.id}">{@day}</a><small>{survey.line_name}</small></div>
    <StageBadge stage={survey.stage}/>
    <button
      class="small"
      aria-label="Take out {@day}"
      disabled={is_only}
      on.click={await Server.studies.take_out(id, survey.id)}
    >
      "Take out"
    </button>
  </li>
}

view AddMorning(id: Text) {
  <form
    on.submit={
      _ = await Server.studies.add_morning(id, form)
      form.reset()
      toasts.show("The morning has been added. Open its survey when you're ready.", kind: :success)
    }
  >
    <hgroup>
      <h2>"Add a morning"</h2>
      <p>"This plans a new survey, with the latest morning's line, stops, time and seats."</p>
    </hgroup>
    <Field label="Date" type="date" name="date" required/>
    <div class="row"><button class="primary">"Add morning"</button></div>
  </form>
}

view PutIn(id: Text) {
  // allow(unchecked-edit): It only adds a morning, and its field starts blank.
  <form
    on.submit={
      await Server.studies.put_in(id, form)
      form.reset()
      toasts.show("The survey has been put in.", kind: :success)
    }
  >
    <hgroup>
      <h2>"Put in a survey"</h2>
      <p>"It has to be on another date, and have the same departure time and stops."</p>
    </hgroup>
    <SurveyPicker label="Survey" study_id={id}/>
    <div class="row"><button>"Put in"</button></div>
  </form>
}

// What the planner knows of the study's time.
type Awareness = knows(MorningTime) | missed_a_change | just_told

// This keeps its own track of a colleague's correction, so that the planner is always told before
// they overwrite it. A draft would miss one that came before they began to type, and
// `calls.deciding_on` one that came during any of their other saves.
view CorrectTime(id: Text, present: MorningTime) {
  var planner: Awareness = :knows(present)

  task notice_change {
    run while @planner is :knows(known) and known != present

    @planner = :missed_a_change
  }

  // A refusal comes before the colleague's time has been drawn, so `save` can't read that itself.
  task catch_up {
    run while @planner is :just_told

    @planner = :knows(present)
  }

  fn save(departs: MorningTime) {
    :knows(seen) = @planner else {
      @planner = :just_told
      fail calls.invalid(
        "That wasn't saved, because this has changed since you opened it. Please check it and try again."
      )
    }

    // allow(unchecked-edit): `seen` is the time that they know, which a refresh doesn't change.
    await Server.studies.correct_time(id, calls.Seen.of(seen), departs) catch refusal {
      if refusal.code == "changed_elsewhere" { @planner = :just_told }
      fail refusal
    }

    @planner = :knows(to_the_minute(departs))
  }

  // allow(unchecked-edit): `save` refuses if the field's saved value has changed.
  <form
    on.submit={
      await save(form)
      form.reset()
      toasts.show("The time has been saved for every morning.", kind: :success)
    }
  >
    <hgroup>
      <h2>"Correct the time"</h2>
      <p>"This changes every morning's survey, whether it's planned, open or closed."</p>
    </hgroup>
    <Field label="Leaves its first stop at" type="time" name="departs" value={present} required/>
    <div class="row"><button>"Save time"</button></div>
  </form>
}

view Rename(study: Study) {
  var draft = Draft.of(NameForm { name: study.name })

  <form
    edits={edit @draft}
    key={study.id}
    on.submit={
      await Server.studies.rename(study.id, form)
      toasts.show("The name has been saved.", kind: :success)
    }
  >
    <h2>"Rename the study"</h2>
    <Field label="Name" value={edit @draft.name} required autocomplete="off"/>
    <div class="row"><button>"Save name"</button></div>
  </form>
}

view DeleteStudy(study: Study) {
  live decision = calls.deciding_on(study)

  fn delete() {
    detail = "Its surveys and their results are kept."
    if await dialog.confirm(
      "Delete {study.name}?",
      detail,
      accept: "Delete",
      is_destructive: true,
    ) {
      await Server.studies.delete(@decision.seen)
      router.push("/studies")
    }
  }

  <div class="row"><button class="danger" on.click={await delete()}>"Delete study"</button></div>
}
