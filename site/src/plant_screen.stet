// One offer, and what it would do for each of the member's beds.
import ../../share/credit
import ../../src/beds { OwnBed }
import ../../src/offers { Listing }
import ./ask_dialog { AskButton, AskDialog }
import ./flowers { FlowerIcon }
import ./layout { Shell }
import ./month_bar { MonthBar }
import ./offers_screen { WithdrawButton }
import ./plant_parts { Tolerances }
import ./suggestions { Score, objection }

view PlantScreen(id: Text) at "/plants/{id}" in Shell {
  live found = await Server.offers.one(id)
  live my_beds = await Server.beds.mine()
  live offer = @found.offer

  <title>{@offer.plant.name}</title>
  <header>
    <FlowerIcon color={@offer.plant.color} shape={@offer.plant.shape}/>
    <hgroup>
      <h1>{@offer.plant.name}</h1>
      <p>
        "From {@offer.giver} · "
        if @offer.is_withdrawn { "withdrawn" } else { "{@offer.remaining} left" }
      </p>
    </hgroup>
    if @found.may_withdraw { <WithdrawButton id={id} plant={@offer.plant}/> }
  </header>
  <div class="card stack">
    if not @offer.note.is_blank() { <p class="as-typed">{@offer.note}</p> }
    <MonthBar plant={@offer.plant}/>
    <Tolerances plant={@offer.plant}/>
  </div>
  if @found.may_ask {
    <h2>"In your beds"</h2>
    if @my_beds.is_empty() {
      <p class="empty"><a href="/">"Describe a bed, and you can ask for this plant."</a></p>
    }
    <ul class="year-rows">
      for own in @my_beds { <BedRow own={own} offer={@offer}/> }
    </ul>
  }
}

view BedRow(own: OwnBed, offer: Listing) {
  var is_asking = false

  <li class="year-columns">
    <div>
      <h3><a href="/beds/{own.id}">{own.bed.name}</a></h3>
      <small class="muted">"{own.bed.light.title} · {own.bed.soil.title}"</small>
    </div>
    if credit.suits(offer.plant, own.bed) {
      <MonthBar plant={offer.plant} bare={own.bare}/>
      <div class="row-end">
        <Score months={credit.months_filled(offer.plant, own.bare).size}/>
        <AskButton own={own} offer={offer} on.ask={@is_asking = true}/>
        if @is_asking {
          <AskDialog own={own} offer={offer} on.close={@is_asking = false}/>
        }
      </div>
    } else {
      <p class="muted">{objection(offer.plant, own.bed)}</p>
    }
  </li>
}
