// The ways that a request is shown, and acted on, on several screens.
import calls
import widgets/dialog
import ../../share/status { Status }
import ../../src/request_lists { ShownRequest }
import ../../src/requests

table badge(status: Status) -> (Str, Literal) {
  :waiting   => ("Waiting", "warning")
  :accepted  => ("To collect", "success")
  :collected => ("Collected", "primary")
  :declined  => ("Declined", "muted")
  :canceled  => ("Canceled", "muted")
  :closed    => ("Offer withdrawn", "muted")
  :lost      => ("Lost", "muted")
}

pub view StatusBadge(status: Status) {
  (label, tone) = badge(status)

  <span class="badge {tone}">{label}</span>
}

// A move's button, and what the person is warned of before they make it.
table wording(to: Status) -> (Str, Str) {
  :collected => ("Mark collected", "The request can't be canceled after that.")
  :declined  => ("Decline", "They'll be told, and may ask again.")
  :lost      => ("Mark lost", "Do this if it has died or been dug up. Its months will leave your strip.")
  else       => ("Cancel request", "Any plants that were promised go back to the giver.")
}

// The buttons for all that this person may do with a request.
pub view RequestButtons(request: ShownRequest) {
  live decision = calls.deciding_on(request.status)
  live subject = "{request.offer.plant.name} for {request.bed?.name else request.asker}"

  for to in request.moves key to {
    (label, warning) = wording(to)
    <button
      class="small"
      class.ghost={to != :collected}
      aria-label="{label}: {@subject}"
      on.click={
        if await dialog.confirm("{label}: {@subject}?", warning, accept: "Yes", decline: "No") {
          await Server.requests.move(request.id, @decision.seen, to)
        }
      }
    >
      {label}
    </button>
  }
}

// Such as "3 plants", or "2 of 3 plants" if the giver accepted for fewer.
pub fn amount(request: ShownRequest) -> Text {
  wanted = request.wanted.with_noun("plant", "plants")
  if 0 < request.granted < request.wanted { "{request.granted} of {wanted}" } else { wanted }
}
