// The part of an offer's form that describes the plant.
import editing { Draft }
import widgets/combobox
import ../../share/garden { Color, Light, Plant, Shape, Soil }
import ../../share/months { Month }
import ./choices { Choice, Choices }
import ./flowers { FlowerIcon }
import ./plant_guide

pub view PlantFields(edit plant: Draft<Plant>) {
  <NameField plant={edit @plant}/>
  <Choices legend="Which light does it tolerate? Choose all that apply.">
    for light in Light.all {
      <Choice type="checkbox" value={light} checked={edit @plant.lights}>{light.title}</Choice>
    }
  </Choices>
  <Choices legend="And which soils?">
    for soil in Soil.all {
      <Choice type="checkbox" value={soil} checked={edit @plant.soils}>{soil.title}</Choice>
    }
  </Choices>
  <Choices legend="When does it flower?" class="months">
    for month in Month.all {
      <Choice type="checkbox" aria-label={month.title} value={month} checked={edit @plant.months}>
        {month.short}
      </Choice>
    }
  </Choices>
  <LookFields plant={edit @plant}/>
}

// Picking a plant from the guide fills in the other fields.
view NameField(edit plant: Draft<Plant>) {
  live known = plant_guide.search(@plant.name.text())
  live list = combobox.choices(@known, on.pick: @plant.set(value))

  <div>
    <label>
      "Plant"
      <input
        role="combobox"
        autocomplete="off"
        required
        value={edit @plant.name}
        aria-expanded={@list.is_showing}
        aria-controls={@list.id}
        aria-activedescendant={@list.active_id}
        on.input={@list.start_over()}
        on.keydown={_ = @list.press(event)}
        on.blur={@list.close()}
      />
    </label>
    <combobox.Listbox list={@list}>
      view row(option) { {option.name} }
    </combobox.Listbox>
    <small class="muted">
      "Pick a common plant to fill in the rest, and check that against your own."
    </small>
  </div>
}

view LookFields(edit plant: Draft<Plant>) {
  <fieldset>
    <legend>"What does it look like?"</legend>
    <div class="choices pictures">
      for color in Color.all {
        <label title={color.name}>
          <input type="radio" aria-label={color.name} value={color} checked={edit @plant.color}/>
          <span class="swatch petal-{color.name}"></span>
        </label>
      }
    </div>
    <div class="choices pictures">
      for shape in Shape.all {
        <label title={shape.name}>
          <input type="radio" aria-label={shape.name} value={shape} checked={edit @plant.shape}/>
          <FlowerIcon color={@plant.color.value() else :pink} shape={shape}/>
        </label>
      }
    </div>
  </fieldset>
}
