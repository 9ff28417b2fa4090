// One bed, with its year and the offers that would fill it.
import calls
import icons { Icon }
import router
import widgets/dialog
import ../../share/credit
import ../../share/garden { Plant }
import ../../src/beds { OwnBed }
import ./bed_forms { EditBedDialog }
import ./layout { Shell }
import ./suggestions { Suggestions, Unsuited }
import ./year_strip { YearStrip, YearSummary }

view BedScreen(id: Text) at "/beds/{id}" in Shell {
  live found = await Server.beds.one(id)
  live bed = @found.own.bed
  live bare = credit.bare_months(@bed, [])
  var preview: List<Plant> = []

  <title>{@bed.name}</title>
  <BedHeader own={@found.own}/>
  <div class="year-head year-columns">
    <YearSummary bed={@bed} accepted={[]}/>
    <YearStrip bed={@bed} accepted={[]} preview={@preview}/>
    if @found.ranked.any(row => not row.fills.is_empty()) {
      <p class="hint">"Point at a plant below to try it in the bare months."</p>
    }
  </div>
  <Suggestions ranked={@found.ranked} bare={@bare} on.preview={@preview = value}/>
  <Unsuited offers={@found.unsuited} bed={@bed}/>
}

view BedHeader(own: OwnBed) {
  live decision = calls.deciding_on(own.bed)
  var is_editing = false

  <header>
    <hgroup>
      <h1>{own.bed.name}</h1>
      <p>"{own.bed.light.title} · {own.bed.soil.title}"</p>
    </hgroup>
    <button on.click={@is_editing = true}><Icon name={icons.pencil}/>"Edit bed"</button>
    <button
      class="ghost"
      on.click={
        if await dialog.confirm(
          "Delete {own.bed.name}?",
          accept: "Delete it",
          is_destructive: true,
        ) {
          await Server.beds.delete(own.id, @decision.seen)
          router.replace("/")
        }
      }
    >
      "Delete"
    </button>
  </header>
  if @is_editing {
    <EditBedDialog own={own} on.close={@is_editing = false}/>
  }
}
