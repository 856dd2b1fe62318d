// A form's field for picking a survey, by typing any part of its date, train or line.
import text_search
import widgets/combobox { Option, SearchableSelect }
import ../../src/studies { Choice }
import ./wording

// With a `study_id`, it only offers the surveys that would fit that study.
pub view SurveyPicker(label: Str, study_id: Text? = none) {
  var typed = ""
  live choices = Server.studies.choices(study_id)
  live options = @choices.map(all => all.map(option_for).filter(it => has_words(it.label, @typed)))

  <div class="survey-picker">
    <label>
      {label}
      <SearchableSelect
        name="survey_id"
        options={@options}
        no_options="There's no such survey."
        placeholder="Search by date, time, station or line"
        required
        on.search={@typed = value}
      />
    </label>
  </div>
  if @choices.failure is some(failure) { <p class="alert danger">{failure.message}</p> }
}

fn option_for(choice: Choice) -> Option {
  train = wording.train_between(choice.train, choice.first_stop, choice.last_stop)
  Option {
    value: "{choice.survey_id}",
    label: "{wording.day(choice.train.date)} · {train} · {choice.line_name}",
  }
}

fn has_words(label: Str, typed: Str) -> Bool {
  typed.words().list().all(word => text_search.contains(label, word))
}
