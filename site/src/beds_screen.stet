// The first screen has each of the member's beds.
import icons { Icon }
import ../../src/beds { OwnBed }
import ./bed_forms { NewBedDialog }
import ./layout { Shell }
import ./year_strip { YearStrip, YearSummary }

view BedsScreen() at "/" in Shell {
  live my_beds = await Server.beds.mine()
  var is_adding = false

  <title>"My beds"</title>
  <header>
    <hgroup>
      <h1>"My beds"</h1>
      <p>"Open a bed to see which of the club's spare plants would fill its bare months."</p>
    </hgroup>
    <button class="primary" on.click={@is_adding = true}>
      <Icon name={icons.plus}/>"Add a bed"
    </button>
  </header>
  if @my_beds.is_empty() {
    <div class="empty">
      <Icon name={icons.shovel}/>
      <h2>"Start with one bed"</h2>
      <p>"Say what its light and soil are like, and when something already blooms there."</p>
    </div>
  }
  <ul class="cards">
    for own in @my_beds { <BedCard own={own}/> }
  </ul>
  if @is_adding { <NewBedDialog on.close={@is_adding = false}/> }
}

view BedCard(own: OwnBed) {
  <li class="card stack">
    <hgroup>
      <h2><a href="/beds/{own.id}">{own.bed.name}</a></h2>
      <p>"{own.bed.light.title} · {own.bed.soil.title}"</p>
    </hgroup>
    <YearStrip bed={own.bed} accepted={own.accepted}/>
    <YearSummary bed={own.bed} accepted={own.accepted}/>
  </li>
}
