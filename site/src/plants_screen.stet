// Everything that the club has on offer.
import fields
import extra/data_table
import ../../share/garden { Light, Plant, Soil }
import ../../share/months { Month }
import ../../src/offers
import ./layout { Shell }
import ./month_bar { MonthBar }
import ./plant_parts { PlantTitle, lights_of, soils_of }

data Row { id: Text, plant: Plant, giver: Text, remaining: Int }

Row is fields.Fields

view PlantsScreen(
  edit light: Light? = none,
  edit soil: Soil? = none,
  edit month: Month? = none,
) at "/plants" in Shell {
  live available = await Server.offers.available()
  live rows = @available
    .filter(offer => matches(offer.plant, @light, @soil, @month))
    .map(offer => Row {
      id: offer.id,
      plant: offer.plant,
      giver: offer.giver,
      remaining: offer.remaining,
    })

  live columns = [
    data_table.column("plant.name", "Plant", cell_class: "wrap"),
    data_table.column("season", "In flower", has_data: false),
    data_table.column("giver", "From"),
    data_table.column("remaining", "Left"),
  ]
  live table = data_table.table(@rows, row => row.id, @columns, default_sort: "plant.name")

  <title>"All plants"</title>
  <hgroup>
    <h1>"All plants"</h1>
    <p>"Everything that the club's members can spare just now."</p>
  </hgroup>
  if @available.is_empty() {
    <div class="empty">
      <h2>"Nothing is on offer just now"</h2>
      <a href="/offers/new">"Offer a plant"</a>
    </div>
    return
  }
  <div class="row filters">
    <data_table.Search table={@table}/>
    <select aria-label="Light" value={edit @light}>
      <option value="">"Any light"</option>
      for choice in Light.all { <option value={choice}>{choice.title}</option> }
    </select>
    <select aria-label="Soil" value={edit @soil}>
      <option value="">"Any soil"</option>
      for choice in Soil.all { <option value={choice}>{choice.title}</option> }
    </select>
    <select aria-label="Month" value={edit @month}>
      <option value="">"Any month"</option>
      for choice in Month.all { <option value={choice}>{choice.title}</option> }
    </select>
  </div>
  <data_table.Table table={@table} label="Plants on offer">
    view cell(row, field) {
      match field {
        "plant.name" => <PlantTitle plant={row.plant} href="/plants/{row.id}">
          "{lights_of(row.plant)} · {soils_of(row.plant)}"
        </PlantTitle>
        "season" => <div class="season"><MonthBar plant={row.plant}/></div>
        else => "{@table.cell_text(row, field)}"
      }
    }
  </data_table.Table>
  <data_table.Footer table={@table}/>
}

fn matches(plant: Plant, light: Light?, soil: Soil?, month: Month?) -> Bool {
  allows(plant.lights, light) and allows(plant.soils, soil) and allows(plant.months, month)
}

fn allows<T: Equal + Copy>(choices: [T], wanted: T?) -> Bool {
  choices.has(wanted else return true)
}
