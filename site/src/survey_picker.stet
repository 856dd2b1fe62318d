// A form's field for picking a survey, by typing its date, time, line or any of its stops.
import widgets/combobox { Option, SearchableSelect }
import ../../src/studies { Choice }
import ./survey_search
import ./wording

// With a `study_id`, it only offers the surveys that would fit that study.
pub view SurveyPicker(label: Str, study_id: Text? = none) {
  var typed = ""
  live choices = Server.studies.choices(study_id)
  live candidates = @choices.map(all => all.map(candidate_for))
  live terms = survey_search.read_terms(@typed)
  live options = @candidates.map(all => {
    all.filter(it => @terms.all(term => it.entry.fits(term))).map(it => copy it.option)
  })

  <div class="survey-picker">
    <label>
      {label}
      <SearchableSelect
        name="survey_id"
        options={@options}
        no_options="There's no such survey."
        placeholder="Search by date, time, station or line"
        required
        on.search={@typed = value}
      />
    </label>
  </div>
  if @choices.failure is some(failure) { <p class="alert danger">{failure.message}</p> }
}

data Candidate { option: Option, entry: survey_search.Entry }

fn candidate_for(choice: Choice) -> Candidate {
  train = wording.train_between(choice.train, choice.first_stop, choice.last_stop)
  label = "{wording.day(choice.train.date)} · {train} · {choice.line_name}"
  names = [choice.line_name, choice.first_stop, choice.last_stop] + choice.stops_between
  Candidate {
    entry: survey_search.entry(choice.train.date, label, names),
    option: Option { value: "{choice.survey_id}", label },
  }
}
