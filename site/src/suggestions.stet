// The club's offers, ranked for one bed.
import ../../share/credit
import ../../share/garden { Bed, Plant }
import ../../src/beds { OwnBed }
import ../../src/offers { Listing }
import ../../src/ranking { Ranked }
import ./ask_dialog { AskButton }
import ./month_bar { MonthBar }
import ./plant_parts { PlantTitle }

const rows_at_a_time = 12

// `on.preview` is sent the plants to try out on the strip.
pub view Suggestions(own: OwnBed, ranked: [Ranked], unsuited: [Listing], on.preview: List<Plant>) {
  live filling = ranked.filter(row => not row.fills.is_empty())
  live others = ranked.filter(row => row.fills.is_empty())

  <section class="stack">
    <hgroup>
      <h2>"Best for this bed"</h2>
      <p>"Spare plants that suit its light and its soil, by the bare months that they'd fill."</p>
    </hgroup>
    if credit.bare_months(own.bed, own.accepted).is_empty() {
      <p class="empty">"Something flowers here in every month of the year."</p>
    } else if @filling.is_empty() {
      <p class="empty">
        "Nothing on offer fills this bed's bare months yet. New offers will show up here."
      </p>
    } else {
      <RankedList class="ranking" rows={@filling} own={own} on.preview={on.preview(value)}/>
    }
    <Fold title="Suited to this bed, but filling no bare month" count={@others.size}>
      <RankedList class="no-credit" rows={@others} own={own} on.preview={}/>
    </Fold>
    <Unsuited offers={unsuited} bed={own.bed}/>
  </section>
}

view RankedList(own: OwnBed, rows: [Ranked], on.preview: List<Plant>, ...ol) {
  live bare = credit.bare_months(own.bed, own.accepted)
  var limit = rows_at_a_time

  <ol class="year-rows" ...>
    for row in rows[..min(@limit, rows.size)] key row.offer.id {
      offer = row.offer
      <li
        class="year-columns"
        on.pointerenter={on.preview([offer.plant])}
        on.pointerleave={on.preview([])}
        on.focusin={on.preview([offer.plant])}
        on.focusout={on.preview([])}
      >
        <PlantTitle plant={offer.plant} href="/plants/{offer.id}">
          "{offer.giver} · {offer.remaining} left"
        </PlantTitle>
        <MonthBar plant={offer.plant} bare={copy @bare}/>
        <div class="row-end">
          <Score months={row.fills.size}/>
          <AskButton own={own} offer={offer}/>
        </div>
      </li>
    }
  </ol>
  if rows.size > @limit {
    <button on.click={@limit += rows_at_a_time}>"Show more"</button>
  }
}

pub view Score(months: Int) {
  <p class="score">
    <strong>"+{months}"</strong> if months == 1 { " month" } else { " months" }
  </p>
}

view Unsuited(offers: [Listing], bed: Bed) {
  <Fold title="Not suited to this bed" count={offers.size}>
    <ul class="unsuited">
      for offer in offers {
        <li>
          <PlantTitle plant={offer.plant} href="/plants/{offer.id}">
            {objection(offer.plant, bed)}
          </PlantTitle>
        </li>
      }
    </ul>
  </Fold>
}

pub fn objection(plant: Plant, bed: Bed) -> Text {
  var conditions = List<Text>()
  if not plant.lights.has(bed.light) { conditions.push(bed.light.title) }
  if not plant.soils.has(bed.soil) { conditions.push(bed.soil.title) }
  "Doesn't tolerate {conditions.join(" or ").lower_ascii()}"
}

// A list that isn't drawn until it's opened, and is left out if it's empty.
view Fold(title: Str, count: Int, children: view()) {
  var was_opened = false

  if count > 0 {
    <details>
      <summary on.click={@was_opened = true}>"{title} ({count})"</summary>
      if @was_opened { children() }
    </details>
  }
}
