// The stations where more replies would help most.
import ../../src/results { Need, Results }
import ./bar_scale { percent }
import ./sharing

// With an `open_survey_id`, each station has a link that brings its riders to that survey.
pub view NeedsCard(stops: [Text], found: Results, open_survey_id: Int?) {
  <div class="card stack needs">
    <hgroup>
      <h2>"Where replies are needed most"</h2>
      <p>"The aim is one reply for every ten riders."</p>
    </hgroup>
    if found.summary.riders == 0 {
      <p class="empty">"This shows once riders have been counted."</p>
    } else if found.needs.is_empty() {
      <p class="alert success">"Every station that's been counted has enough replies."</p>
    } else {
      <ol>
        for need in found.needs {
          <NeedRow station={stops[need.stop]} need={need} open_survey_id={open_survey_id}/>
        }
      </ol>
    }
  </div>
}

view NeedRow(station: Str, need: Need, open_survey_id: Int?) {
  <li>
    <div class="row">
      <strong>{station}</strong>
      <span class="badge end" class.warning={need.replies == 0}>"{need.more_wanted} more"</span>
    </div>
    <div class="meter" aria-hidden="true">
      <span style.width="{percent(need.replies, need.replies + need.more_wanted)}%"></span>
    </div>
    <div class="row">
      <small class="muted">{coverage(need)}</small>
      if open_survey_id is some(id) {
        <button
          class="link end"
          aria-label="Copy the link for {station}"
          on.click={await sharing.copy_link(id, need.stop)}
        >
          "Copy link"
        </button>
      }
    </div>
  </li>
}

fn coverage(need: Need) -> Text {
  replies = if need.replies == 0 {
    Text("No replies")
  } else {
    need.replies.with_noun("reply", "replies")
  }

  "{replies} for {need.riders.with_noun("rider", "riders")}"
}
