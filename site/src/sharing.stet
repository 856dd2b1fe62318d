// The links that bring riders to a survey.
import browser
import widgets/toasts

// With a `stop`, the form opens with that one marked as where they boarded.
pub fn copy_link(survey_id: Int, stop: Int? = none) {
  query = stop.map(from => "?from={from}") else ""
  link = "{window.location.origin}/ride/{survey_id}{query}"
  if await Clipboard.write(link) {
    toasts.show("Copied {link}", kind: :success)
  } else {
    toasts.show("This browser wouldn't copy the link. It's {link}", duration: 0s)
  }
}
