// The ways that a plant is shown on several screens.
import icons { Icon }
import ../../share/garden { Light, Plant, Soil }
import ./flowers { FlowerIcon }

// A plant's picture and its name. The children go below the name.
pub view PlantTitle(plant: Plant, href: Href, children: view()) {
  <div class="plant-title">
    <FlowerIcon color={plant.color} shape={plant.shape}/>
    <div>
      <h3><a href={href}>{plant.name}</a></h3>
      <p>children()</p>
    </div>
  </div>
}

pub view Tolerances(plant: Plant) {
  <ul class="tolerances">
    <li><Icon name={icons.sun}/>{lights_of(plant)}</li>
    <li><Icon name={icons.shovel}/>{soils_of(plant)}</li>
  </ul>
}

pub fn lights_of(plant: Plant) -> Text {
  tolerated = Light.all.filter(light => plant.lights.has(light))
  if tolerated == Light.all { "Any light" } else { tolerated.map(light => light.title).join(", ") }
}

pub fn soils_of(plant: Plant) -> Text {
  tolerated = Soil.all.filter(soil => plant.soils.has(soil))
  if tolerated == Soil.all { "Any soil" } else { tolerated.map(soil => soil.title).join(", ") }
}
