// The plants that a member is giving away.
import calls
import icons { Icon }
import widgets/dialog
import ../../share/garden { Plant }
import ../../src/offers { OwnOffer }
import ./layout { Shell }
import ./month_bar { MonthBar }
import ./plant_parts { PlantTitle, Tolerances }

view OffersScreen() at "/offers" in Shell {
  live my_offers = await Server.offers.mine()

  <title>"My offers"</title>
  <header>
    <hgroup>
      <h1>"My offers"</h1>
      <p>"Your spare plants, and who has asked for them."</p>
    </hgroup>
    <a class="button primary" href="/offers/new"><Icon name={icons.plus}/>"Offer a plant"</a>
  </header>
  if @my_offers.is_empty() {
    <div class="empty">
      <Icon name={icons.sprout}/>
      <h2>"Divided a clump? Sown too many?"</h2>
      <p>"What you have spare may flower just when someone else's bed is bare."</p>
    </div>
  }
  <ul class="cards">
    for offer in @my_offers { <OfferCard offer={offer}/> }
  </ul>
}

view OfferCard(offer: OwnOffer) {
  live plant = offer.details.plant

  <li class="card stack">
    <div class="row">
      <PlantTitle plant={@plant}>
        if offer.is_withdrawn {
          "Withdrawn"
        } else {
          "{offer.remaining} of {offer.details.quantity} left"
        }
      </PlantTitle>
      if not offer.is_withdrawn {
        <div class="row end">
          <a
            class="button ghost small"
            href="/offers/{offer.id}/edit"
            aria-label="Edit {@plant.name}"
          >
            "Edit"
          </a>
          <WithdrawButton id={offer.id} plant={@plant}/>
        </div>
      }
    </div>
    <MonthBar plant={@plant}/>
    <Tolerances plant={@plant}/>
  </li>
}

pub view WithdrawButton(id: Text, plant: Plant) {
  live decision = calls.deciding_on(plant)

  <button
    class="ghost small"
    aria-label="Withdraw {plant.name}"
    on.click={
      detail = "This closes the requests that are waiting. Those that were accepted still stand."
      if await dialog.confirm(
        "Withdraw {plant.name}?",
        detail,
        accept: "Withdraw it",
        is_destructive: true,
      ) {
        await Server.offers.withdraw(id, @decision.seen)
      }
    }
  >
    "Withdraw"
  </button>
}
