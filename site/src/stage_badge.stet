// Whether a survey is planned, open or closed.
import ../../src/surveys { Stage }

pub view StageBadge(stage: Stage) {
  match stage {
    :planned => <span class="badge warning">"Planned"</span>
    :open => <span class="badge success">"Open"</span>
    :closed => <span class="badge">"Closed"</span>
  }
}
