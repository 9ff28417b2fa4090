// The forms that describe a bed.
import editing { Draft }
import router
import widgets/dialog
import ../../share/credit
import ../../share/garden { Bed, Light, Soil }
import ../../share/months { Month }
import ../../src/beds { OwnBed }
import ./choices { Choice, Choices }
import ./layout { Field }

pub view NewBedDialog(on.close) {
  var draft = Draft<Bed>.blank()

  <dialog.Dialog class="roomy" aria-label="Describe a bed" on.close={on.close()}>
    <form
      edits={edit @draft}
      key={1}
      on.submit={
        id = await Server.beds.add(form)
        form.reset()
        router.push("/beds/{id}")
      }
    >
      <h2>"Describe a bed"</h2>
      <BedFields bed={edit @draft}/>
      <footer>
        <button type="button" on.click={on.close()}>"Cancel"</button>
        <button class="primary">"Add this bed"</button>
      </footer>
    </form>
  </dialog.Dialog>
}

pub view EditBedDialog(own: OwnBed, on.close) {
  var draft = Draft.of(own.bed)

  <dialog.Dialog class="roomy" aria-label="Edit this bed" on.close={on.close()}>
    <form
      edits={edit @draft}
      key={own.id}
      on.submit={
        await Server.beds.update(own.id, form)
        on.close()
      }
    >
      <h2>"Edit this bed"</h2>
      <BedFields bed={edit @draft}/>
      if @draft.value() is some(bed) {
        for planting in own.plantings
            if planting.status == :waiting and not credit.suits(planting.plant, bed) {
          <p class="alert warning">
            "{planting.plant.name} wouldn't suit it, so saving cancels that request."
          </p>
        }
      }
      <footer>
        <button type="button" on.click={on.close()}>"Cancel"</button>
        <button class="primary">"Save"</button>
      </footer>
    </form>
  </dialog.Dialog>
}

view BedFields(edit bed: Draft<Bed>) {
  <Field label="Name" placeholder="Front border" value={edit @bed.name} required autofocus/>
  <Choices legend="How much sun does it get in summer?">
    for light in Light.all {
      <Choice type="radio" aria-label={light.title} value={light} checked={edit @bed.light}>
        {light.title}
        <small>{light.hint}</small>
      </Choice>
    }
  </Choices>
  <Choices legend="What is its soil like?">
    for soil in Soil.all {
      <Choice type="radio" aria-label={soil.title} value={soil} checked={edit @bed.soil}>
        {soil.title}
        <small>{soil.hint}</small>
      </Choice>
    }
  </Choices>
  <Choices legend="When does something already bloom there?" class="months">
    for month in Month.all {
      <Choice type="checkbox" aria-label={month.title} value={month} checked={edit @bed.blooming}>
        {month.short}
      </Choice>
    }
  </Choices>
}
