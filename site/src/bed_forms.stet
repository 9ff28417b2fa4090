// The forms that describe a bed.
import editing { Draft }
import router
import widgets/dialog
import ../../share/garden { Bed, Light, Soil }
import ../../src/beds { OwnBed }
import ./layout { Field }
import ./month_picker { MonthPicker }

pub view NewBedDialog(on.close) {
  var draft = Draft<Bed>.blank()

  <dialog.Dialog class="roomy" aria-label="Describe a bed" on.close={on.close()}>
    <form
      edits={edit @draft}
      key={1}
      on.submit={
        id = await Server.beds.add(form)
        form.reset()
        router.push("/beds/{id}")
      }
    >
      <h2>"Describe a bed"</h2>
      <BedFields bed={edit @draft}/>
      <footer>
        <button type="button" on.click={on.close()}>"Cancel"</button>
        <button class="primary">"Add this bed"</button>
      </footer>
    </form>
  </dialog.Dialog>
}

pub view EditBedDialog(own: OwnBed, on.close) {
  var draft = Draft.of(own.bed)

  <dialog.Dialog class="roomy" aria-label="Edit this bed" on.close={on.close()}>
    <form
      edits={edit @draft}
      key={own.id}
      on.submit={
        await Server.beds.update(own.id, form)
        on.close()
      }
    >
      <h2>"Edit this bed"</h2>
      <BedFields bed={edit @draft}/>
      <footer>
        <button type="button" on.click={on.close()}>"Cancel"</button>
        <button class="primary">"Save"</button>
      </footer>
    </form>
  </dialog.Dialog>
}

view BedFields(edit bed: Draft<Bed>) {
  <Field label="Name" placeholder="Front border" value={edit @bed.name} required autofocus/>
  <fieldset>
    <legend>"How much sun does it get in summer?"</legend>
    <div class="choices">
      for light in Light.all {
        <label>
          <input type="radio" aria-label={light.title} value={light} checked={edit @bed.light}/>
          {light.title}
          <small>{light.hint}</small>
        </label>
      }
    </div>
  </fieldset>
  <fieldset>
    <legend>"What is its soil like?"</legend>
    <div class="choices">
      for soil in Soil.all {
        <label>
          <input type="radio" aria-label={soil.title} value={soil} checked={edit @bed.soil}/>
          {soil.title}
          <small>{soil.hint}</small>
        </label>
      }
    </div>
  </fieldset>
  <MonthPicker legend="When does something already bloom there?" chosen={edit @bed.blooming}/>
}
