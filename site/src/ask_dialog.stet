import calls
import widgets/dialog
import widgets/toasts
import ../../share/credit
import ../../share/months
import ../../src/beds { OwnBed }
import ../../src/offers { Listing }
import ../../src/requests
import ./layout { Field }
import ./month_bar { MonthBar }
import ./plant_parts { Tolerances }

// Begins asking for an offer for one bed, or says that the member already has.
pub view AskButton(own: OwnBed, offer: Listing, on.ask) {
  if own.plantings.any(it => it.offer_id == offer.id and it.status == :waiting) {
    <span class="badge warning">"Asked"</span>
  } else {
    <button aria-label="Ask for {offer.plant.name} for {own.bed.name}" on.click={on.ask()}>
      "Ask"
    </button>
  }
}

pub view AskDialog(own: OwnBed, offer: Listing, on.close) {
  live decision = calls.deciding_on(offer.plant)
  live fills = credit.months_filled(offer.plant, own.bare)

  <dialog.Dialog class="roomy" aria-label="Ask for a plant" on.close={on.close()}>
    <form
      on.submit={
        _ = await Server.requests.ask(own.id, offer.id, @decision.seen, form)
        toasts.show("You've asked {offer.giver} for {offer.plant.name}.", kind: :success)
        on.close()
      }
    >
      <h2>"Ask {offer.giver} for {offer.plant.name}"</h2>
      <Tolerances plant={offer.plant}/>
      if not offer.note.is_blank() { <p class="as-typed muted">"“{offer.note}”"</p> }
      <MonthBar plant={offer.plant} bare={own.bare}/>
      <p>
        if @fills.is_empty() {
          "It suits “{own.bed.name}”, but wouldn't fill any bare month there."
        } else {
          "If {offer.giver} accepts, it fills {months.describe(@fills)} in “{own.bed.name}”."
        }
      </p>
      <Field
        label="How many? ({offer.remaining} left)"
        class="count"
        name="quantity"
        type="number"
        value="1"
        min="1"
        required
      />
      <label>"A message, if you like" <textarea name="message" rows="2"></textarea></label>
      <footer>
        <button type="button" on.click={on.close()}>"Cancel"</button>
        <button class="primary">"Send request"</button>
      </footer>
    </form>
  </dialog.Dialog>
}
