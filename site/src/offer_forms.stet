// The screens where a giver describes a spare plant.
import editing { Draft }
import router
import ../../src/offers { Details }
import ./layout { Field, Shell }
import ./plant_fields { PlantFields }
import ./plant_guide

// `plant` names one from the guide to start with.
view NewOfferScreen(plant: Text = "") at "/offers/new" in Shell {
  var draft = Draft<Details>.blank().preset((edit details) => {
    if plant_guide.named(plant) is some(known) { details.plant.set(known) }
  })

  <title>"Offer a plant"</title>
  <form
    class="card long-form"
    edits={edit @draft}
    key={plant}
    on.submit={
      _ = await Server.offers.add(form)
      form.reset()
      router.push("/offers")
    }
  >
    <h1>"Offer a plant"</h1>
    <PlantFields plant={edit @draft.plant}/>
    <StockFields label="How many can you spare?" details={edit @draft}/>
    <Buttons>"Offer it"</Buttons>
  </form>
}

view EditOfferScreen(id: Text) at "/offers/{id}/edit" in Shell {
  live offer = await Server.offers.one_of_mine(id)
  var draft = Draft.of(@offer.details)

  // A request may arrive while the description is being edited, which hides its fields.
  task restore_plant {
    restart on @offer.was_asked_for

    if @offer.was_asked_for { @draft.plant.set(@offer.details.plant) }
  }

  <title>"Edit your offer"</title>
  <form
    class="card long-form"
    edits={edit @draft}
    key={id}
    on.submit={
      await Server.offers.update(id, form)
      router.push("/offers")
    }
  >
    <h1>"Edit your offer"</h1>
    if @offer.was_asked_for {
      <p class="alert">
        "Someone has asked for {@offer.details.plant.name}, so its description can't change. "
        "If it's wrong, withdraw the offer and make a new one."
      </p>
    } else {
      <PlantFields plant={edit @draft.plant}/>
    }
    <StockFields label="How many in all, with those you've promised?" details={edit @draft}/>
    <Buttons>"Save"</Buttons>
  </form>
}

view StockFields(label: Str, edit details: Draft<Details>) {
  <Field label={label} class="count" type="number" value={edit @details.quantity} required/>
  <label>
    "Anything else that members should know?"
    <textarea
      rows="2"
      placeholder="Its height, its habits, whether it's potted up…"
      value={edit @details.note}
    ></textarea>
  </label>
}

view Buttons(children: view()) {
  <footer>
    <button type="button" on.click={router.push("/offers")}>"Cancel"</button>
    <button class="primary">children()</button>
  </footer>
}
