// The forms that describe a bed.
import editing { Draft }
import router
import widgets/dialog
import ../../share/credit
import ../../share/garden { Bed, Light, Soil }
import ../../share/months { Month }
import ../../share/wants { Want }
import ../../src/beds { OwnBed }
import ./choices { Choice, Choices }
import ./layout { Field }

pub view NewBedDialog(on.close) {
  var draft = Draft<Bed>.blank()

  <dialog.Dialog class="roomy" aria-label="Describe a bed" on.close={on.close()}>
    <form
      edits={edit @draft}
      key={1}
      on.submit={
        id = await Server.beds.add(form)
        form.reset()
        router.push("/beds/{id}")
      }
    >
      <h2>"Describe a bed"</h2>
      <BedFields bed={edit @draft}/>
      <footer>
        <button type="button" on.click={on.close()}>"Cancel"</button>
        <button class="primary">"Add this bed"</button>
      </footer>
    </form>
  </dialog.Dialog>
}

// `want` is what the bed's notice asks for, if it has one.
pub view EditBedDialog(own: OwnBed, want: Want?, on.close) {
  var draft = Draft.of(own.bed)

  <dialog.Dialog class="roomy" aria-label="Edit this bed" on.close={on.close()}>
    <form
      edits={edit @draft}
      key={own.id}
      on.submit={
        await Server.beds.update(own.id, form)
        on.close()
      }
    >
      <h2>"Edit this bed"</h2>
      <BedFields bed={edit @draft}/>
      if @draft.value() is some(bed) {
        for planting in own.plantings
            if planting.status == :waiting and not credit.suits(planting.plant, bed) {
          <p class="alert warning">
            "{planting.plant.name} wouldn't suit it, so saving cancels that request."
          </p>
        }
      }
      if want is some(wanted) {
        <NoticeWarning want={wanted} bed={@draft.value() else own.bed}/>
      }
      <footer>
        <button type="button" on.click={on.close()}>"Cancel"</button>
        <button class="primary">"Save"</button>
      </footer>
    </form>
  </dialog.Dialog>
}

// Says what saving `bed` would do to its notice.
view NoticeWarning(want: Want, bed: Bed) {
  live in_flower = want.months.filter(month => bed.blooming.has(month))

  if (bed.light, bed.soil) != (want.light, want.soil) {
    <p class="alert warning">"Saving a new light or soil takes your wanted notice down."</p>
  } else if @in_flower.size == want.months.size {
    <p class="alert warning">
      "Your wanted notice would have no months left, so saving takes it down."
    </p>
  } else if not @in_flower.is_empty() {
    <p class="alert warning">
      "Saving takes {months.describe(@in_flower)} off your wanted notice."
    </p>
  } else {
    <p class="muted">
      "Your wanted notice comes down if you change the light or the soil, or tick all of its months."
    </p>
  }
}

view BedFields(edit bed: Draft<Bed>) {
  <Field label="Name" placeholder="Front border" value={edit @bed.name} required autofocus/>
  <Choices legend="How much sun does it get in summer?">
    for light in Light.all {
      <Choice type="radio" aria-label={light.title} value={light} checked={edit @bed.light}>
        {light.title}
        <small>{light.hint}</small>
      </Choice>
    }
  </Choices>
  <Choices legend="What is its soil like?">
    for soil in Soil.all {
      <Choice type="radio" aria-label={soil.title} value={soil} checked={edit @bed.soil}>
        {soil.title}
        <small>{soil.hint}</small>
      </Choice>
    }
  </Choices>
  <Choices legend="When does something already bloom there?" class="months">
    for month in Month.all {
      <Choice type="checkbox" aria-label={month.title} value={month} checked={edit @bed.blooming}>
        {month.short}
      </Choice>
    }
  </Choices>
}
