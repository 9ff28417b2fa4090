// One bed, with its year and the offers that would fill it.
import calls
import icons { Icon }
import router
import widgets/dialog
import ../../share/credit
import ../../src/beds { OwnBed }
import ../../src/wanted { ShownNotice }
import ./bed_forms { EditBedDialog }
import ./bed_notice { BedNotice }
import ./layout { Shell }
import ./month_bar { MonthBar }
import ./plant_parts { PlantTitle }
import ./request_parts { HasLeft, StatusBadge, WouldNowFill }
import ./suggestions { Suggestions }
import ./year_strip { YearStrip, YearSummary }

view BedScreen(id: Text) at "/beds/{id}" in Shell {
  live found = await Server.beds.one(id)
  live own = @found.own
  var previewed_ids: List<Text> = []
  live preview =
    @found.ranked.filter(row => @previewed_ids.has(row.offer.id)).map(row => row.offer.plant)

  <title>{@own.bed.name}</title>
  <BedHeader own={@own} notice={@found.notice}/>
  <div class="year-head year-columns">
    <YearSummary bed={@own.bed} accepted={@own.accepted}/>
    <YearStrip bed={@own.bed} accepted={@own.accepted} preview={@preview}/>
    if @found.ranked.any(row => not row.fills.is_empty()) {
      <p class="hint">"Point at a plant below to try it in the bare months."</p>
    }
  </div>
  if not @own.plantings.is_empty() { <Plantings own={@own}/> }
  <BedNotice found={@found}/>
  <Suggestions found={@found} on.preview={@previewed_ids = value}/>
}

view Plantings(own: OwnBed) {
  <ul class="year-rows plantings" aria-label="Plants from the exchange">
    for planting in own.plantings.sorted_by(it => (it.status == :waiting, it.would_now_fill == 0)) {
      <li class="year-columns" class.not-yet={planting.status == :waiting}>
        <PlantTitle plant={planting.plant} href="/threads/{planting.request_id}">
          "From {planting.giver}"
          if planting.giver_has_left { <HasLeft name={planting.giver}/> }
          <WouldNowFill months={planting.would_now_fill}/>
        </PlantTitle>
        <MonthBar plant={planting.plant}/>
        <div class="row">
          <StatusBadge status={planting.status}/>
          if not credit.suits(planting.plant, own.bed) {
            <span class="badge danger">"No longer suits"</span>
          }
        </div>
      </li>
    }
  </ul>
}

view BedHeader(own: OwnBed, notice: ShownNotice?) {
  live decision = calls.deciding_on(own.bed)
  var is_editing = false

  <header>
    <hgroup>
      <h1>{own.bed.name}</h1>
      <p>"{own.bed.light.title} · {own.bed.soil.title}"</p>
    </hgroup>
    <button on.click={@is_editing = true}><Icon name={icons.pencil}/>"Edit bed"</button>
    <button
      class="ghost"
      on.click={
        if await dialog.confirm(
          "Delete {own.bed.name}?",
          if notice is none { "" } else { "Its wanted notice comes down too." },
          accept: "Delete it",
          is_destructive: true,
        ) {
          await Server.beds.delete(own.id, @decision.seen)
          router.replace("/")
        }
      }
    >
      "Delete"
    </button>
  </header>
  if @is_editing {
    <EditBedDialog own={own} want={copy notice?.want} on.close={@is_editing = false}/>
  }
}
