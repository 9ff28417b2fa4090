// The part of an offer's form that describes the plant.
import editing { Draft }
import ../../share/garden { Color, Light, Plant, Shape, Soil }
import ../../share/months { Month }
import ./choices { Choice, Choices }
import ./flowers { FlowerIcon }
import ./layout { Field }

pub view PlantFields(edit plant: Draft<Plant>) {
  <Field label="Plant" value={edit @plant.name} required/>
  <Choices legend="Which light does it tolerate? Choose all that apply.">
    for light in Light.all {
      <Choice type="checkbox" value={light} checked={edit @plant.lights}>{light.title}</Choice>
    }
  </Choices>
  <Choices legend="And which soils?">
    for soil in Soil.all {
      <Choice type="checkbox" value={soil} checked={edit @plant.soils}>{soil.title}</Choice>
    }
  </Choices>
  <Choices legend="When does it flower?" class="months">
    for month in Month.all {
      <Choice type="checkbox" aria-label={month.title} value={month} checked={edit @plant.months}>
        {month.short}
      </Choice>
    }
  </Choices>
  <LookFields plant={edit @plant}/>
}

view LookFields(edit plant: Draft<Plant>) {
  <fieldset>
    <legend>"What does it look like?"</legend>
    <div class="choices pictures">
      for color in Color.all {
        <label title={color.name}>
          <input type="radio" aria-label={color.name} value={color} checked={edit @plant.color}/>
          <span class="swatch petal-{color.name}"></span>
        </label>
      }
    </div>
    <div class="choices pictures">
      for shape in Shape.all {
        <label title={shape.name}>
          <input type="radio" aria-label={shape.name} value={shape} checked={edit @plant.shape}/>
          <FlowerIcon color={@plant.color.value() else :pink} shape={shape}/>
        </label>
      }
    </div>
  </fieldset>
}
