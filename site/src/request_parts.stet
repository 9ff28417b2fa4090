// The ways that a request is shown, and acted on, on several screens.
import calls
import icons { Icon }
import widgets/dialog
import ../../share/status { has_left_notice, Status }
import ../../src/request_lists { ShownRequest }
import ../../src/requests
import ./layout { Field }

table badge(status: Status) -> (Str, Literal) {
  :waiting   => ("Waiting", "warning")
  :accepted  => ("To collect", "success")
  :collected => ("Collected", "primary")
  :declined  => ("Declined", "muted")
  :canceled  => ("Canceled", "muted")
  :closed    => ("Offer withdrawn", "muted")
  :lost      => ("Lost", "muted")
}

pub view StatusBadge(status: Status) {
  (label, tone) = badge(status)

  <span class="badge {tone}">{label}</span>
}

pub view HasLeft(name: Str) { <span class="has-left">{has_left_notice(name)}</span> }

// Tells an asker that a waiting request would fill more or fewer months than when they asked.
pub view WouldNowFill(months: Int?) {
  count = months else return
  credit = if count == 0 { "no bare months" } else { count.with_noun("bare month", "bare months") }

  <span class="would-now-fill">"Would now fill {credit}."</span>
}

pub view ThreadLink(request: ShownRequest) {
  <a
    class="button small"
    class.unread={request.is_unread}
    href="/threads/{request.id}"
    aria-label="{if request.is_unread { "News" } else { "Messages" }}: {subject_of(request)}"
  >
    <Icon name={icons.message_circle}/>
    if request.is_unread { "News" } else { "Messages" }
  </a>
}

fn subject_of(request: ShownRequest) -> Text {
  "{request.offer.plant.name} for {request.bed?.name else request.asker}"
}

// A move's button, and what the person is warned of before they make it.
table wording(to: Status) -> (Str, Str) {
  :collected => ("Mark collected", "The request can't be canceled after that.")
  :declined  => ("Decline", "They'll be told, and may ask again.")
  :lost      => ("Mark lost", "Do this if it has died or been dug up. Its months will leave your strip.")
  else       => ("Cancel request", "Any plants that were promised go back to the giver.")
}

// The buttons for all that this person may do with a request.
pub view RequestButtons(request: ShownRequest) {
  live decision = calls.deciding_on(request.status)
  live subject = subject_of(request)

  if request.may_accept { <AcceptButton request={request} subject={@subject}/> }
  for to in request.moves key to {
    (label, usual_warning) = wording(to)
    warning: Text = if to == :declined and request.other_has_left {
      "{request.asker} is no longer a member, and won't be told."
    } else {
      usual_warning
    }

    <button
      class="small"
      class.ghost={to != :collected}
      aria-label="{label}: {@subject}"
      on.click={
        if await dialog.confirm("{label}: {@subject}?", warning, accept: "Yes", decline: "No") {
          await Server.requests.move(request.id, @decision.seen, to)
        }
      }
    >
      {label}
    </button>
  }
}

// This always asks first, since the list may have moved under the pointer.
view AcceptButton(request: ShownRequest, subject: Str) {
  var is_asking = false

  <button
    class="small primary"
    aria-label="Accept: {subject}"
    disabled={request.offer.remaining == 0}
    on.click={@is_asking = true}
  >
    if request.offer.remaining == 0 { "None left" } else { "Accept" }
  </button>
  if @is_asking {
    <AcceptDialog key={request.id} request={request} on.close={@is_asking = false}/>
  }
}

view AcceptDialog(request: ShownRequest, on.close) {
  // This doesn't follow the stock, which may change just as the giver presses the button.
  var suggested = min(request.wanted, request.offer.remaining)

  <dialog.Dialog aria-label="Accept this request" on.close={on.close()}>
    // allow(unchecked-edit): The number is only a suggestion, and replaces nothing.
    <form on.submit={await Server.requests.accept(request.id, form)}>
      <h2>"Give {request.offer.plant.name} to {request.asker}"</h2>
      <p>"They asked for {request.wanted}, and you have {request.offer.remaining} left."</p>
      <div hidden={request.wanted == 1}>
        <Field
          label="How many will you give?"
          class="count"
          name="quantity"
          type="number"
          value={@suggested}
          min="1"
          required
        />
      </div>
      <footer>
        <button type="button" on.click={on.close()}>"Cancel"</button>
        <button class="primary">"Accept request"</button>
      </footer>
    </form>
  </dialog.Dialog>
}

// What the plant would mean to the asker. Its giver can't see the bed, so they're told that the
// figure is from the time of asking.
pub fn benefit(request: ShownRequest) -> Text {
  credit = request.would_fill.with_noun("bare month", "bare months")
  match (request.side, request.would_fill) {
    (:giver, 0) => "which would have filled no bare months when they asked"
    (:giver, _) => "which would have filled {credit} when they asked"
    (:asker, 0) => "for months that are already in flower"
    (:asker, _) => "to fill {credit}"
  }
}

// Such as "3 plants", or "2 of 3 plants" if the giver accepted for fewer.
pub fn amount(request: ShownRequest) -> Text {
  wanted = request.wanted.with_noun("plant", "plants")
  if 0 < request.granted < request.wanted { "{request.granted} of {wanted}" } else { wanted }
}
