// One bed, with its year.
import calls
import icons { Icon }
import router
import widgets/dialog
import ../../src/beds { OwnBed }
import ./bed_forms { EditBedDialog }
import ./layout { Shell }
import ./year_strip { YearStrip, YearSummary }

view BedScreen(id: Text) at "/beds/{id}" in Shell {
  live own = await Server.beds.one(id)

  <title>{@own.bed.name}</title>
  <BedHeader own={@own}/>
  <div class="year-head year-columns">
    <YearSummary bed={@own.bed} accepted={[]}/>
    <YearStrip bed={@own.bed} accepted={[]}/>
  </div>
}

view BedHeader(own: OwnBed) {
  live decision = calls.deciding_on(own.bed)
  var is_editing = false

  <header>
    <hgroup>
      <h1>{own.bed.name}</h1>
      <p>"{own.bed.light.title} · {own.bed.soil.title}"</p>
    </hgroup>
    <button on.click={@is_editing = true}><Icon name={icons.pencil}/>"Edit bed"</button>
    <button
      class="ghost"
      on.click={
        if await dialog.confirm(
          "Delete {own.bed.name}?",
          accept: "Delete it",
          is_destructive: true,
        ) {
          await Server.beds.delete(own.id, @decision.seen)
          router.replace("/")
        }
      }
    >
      "Delete"
    </button>
  </header>
  if @is_editing {
    <EditBedDialog own={own} on.close={@is_editing = false}/>
  }
}
