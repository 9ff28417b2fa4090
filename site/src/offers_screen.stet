// The plants that a member is giving away.
import calls
import icons { Icon }
import widgets/dialog
import widgets/relative_time { RelativeTime }
import ../../share/garden { Plant }
import ../../src/offers { OwnOffer }
import ../../src/request_lists { ShownRequest }
import ./layout { Shell }
import ./month_bar { MonthBar }
import ./plant_parts { PlantTitle, Tolerances }
import ./request_parts { HasLeft, RequestButtons, StatusBadge, ThreadLink, amount, benefit }

view OffersScreen() at "/offers" in Shell {
  live my_offers = await Server.offers.mine()
  live received = await Server.request_lists.mine(:giver)

  <title>"My offers"</title>
  <header>
    <hgroup>
      <h1>"My offers"</h1>
      <p>"Your spare plants, and who has asked for them."</p>
    </hgroup>
    <a class="button primary" href="/offers/new"><Icon name={icons.plus}/>"Offer a plant"</a>
  </header>
  if @my_offers.is_empty() {
    <div class="empty">
      <Icon name={icons.sprout}/>
      <h2>"Divided a clump? Sown too many?"</h2>
      <p>"What you have spare may flower just when someone else's bed is bare."</p>
    </div>
  }
  <Waiting requests={@received.filter(it => it.status == :waiting)}/>
  <ul class="cards">
    for offer in @my_offers.sorted_by(it => it.is_withdrawn) {
      <OfferCard offer={offer} requests={@received.filter(it => it.offer.id == offer.id)}/>
    }
  </ul>
}

view Waiting(requests: [ShownRequest]) {
  if requests.is_empty() { return }
  <div class="card waiting">
    <h2>"Waiting for your answer"</h2>
    <ul class="list requests">
      for request in requests {
        <li>
          <PlantTitle plant={request.offer.plant} href="/threads/{request.id}">
            "{request.asker} would like {amount(request)}, {benefit(request)} · "
            "{request.offer.remaining} left · "
            <RelativeTime at={request.asked_at} is_past={true}/>
            if request.other_has_left { <HasLeft name={request.asker}/> }
          </PlantTitle>
          <span class="row">
            <RequestButtons request={request}/><ThreadLink request={request}/>
          </span>
        </li>
      }
    </ul>
  </div>
}

view OfferCard(offer: OwnOffer, requests: [ShownRequest]) {
  live plant = offer.details.plant
  live answered = requests.filter(it => it.status != :waiting)

  <li class="card stack">
    <div class="row">
      <PlantTitle plant={@plant} href="/plants/{offer.id}">
        if offer.is_withdrawn {
          "Withdrawn"
        } else {
          "{offer.remaining} of {offer.details.quantity} left"
        }
      </PlantTitle>
      if not offer.is_withdrawn {
        <div class="row end">
          <a
            class="button ghost small"
            href="/offers/{offer.id}/edit"
            aria-label="Edit {@plant.name}"
          >
            "Edit"
          </a>
          <WithdrawButton id={offer.id} plant={@plant}/>
        </div>
      }
    </div>
    <MonthBar plant={@plant}/>
    <Tolerances plant={@plant}/>
    if not @answered.is_empty() {
      <ul class="list answered">
        for request in @answered {
          <li>
            <div>
              "{request.asker} · {amount(request)}"
              if request.other_has_left { <HasLeft name={request.asker}/> }
            </div>
            <StatusBadge status={request.status}/>
            <ThreadLink request={request}/>
          </li>
        }
      </ul>
    }
  </li>
}

pub view WithdrawButton(id: Text, plant: Plant) {
  live decision = calls.deciding_on(plant)

  <button
    class="ghost small"
    aria-label="Withdraw {plant.name}"
    on.click={
      detail = "This closes the requests that are waiting. Those that were accepted still stand."
      if await dialog.confirm(
        "Withdraw {plant.name}?",
        detail,
        accept: "Withdraw it",
        is_destructive: true,
      ) {
        await Server.offers.withdraw(id, @decision.seen)
      }
    }
  >
    "Withdraw"
  </button>
}
