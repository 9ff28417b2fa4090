// The club's offers, ranked for one bed.
import ../../share/garden { Bed, Plant }
import ../../share/months { Month }
import ../../src/beds { BedWithOffers, OwnBed }
import ../../src/offers { Listing }
import ../../src/ranking { Ranked }
import ./ask_dialog { AskButton, AskDialog }
import ./flowers { FlowerIcon }
import ./month_bar { MonthBar }
import ./plant_parts { PlantTitle }

const rows_at_a_time = 12

// `on.preview` is sent the ids of the offers to try out on the strip.
pub view Suggestions(found: BedWithOffers, on.preview: List<Text>) {
  live own = found.own
  live filling = found.ranked.filter(row => not row.fills.is_empty())
  live others = found.ranked.filter(row => row.fills.is_empty())

  // The dialog is here and not in its row, which can move out of sight while a member types.
  var asking_id: Text? = none
  live asking = found.ranked.first_where(row => row.offer.id == @asking_id)?.offer

  task forget_offer {
    run while @asking is none

    @asking_id = none
  }

  <section class="stack">
    <hgroup>
      <h2>"Best for this bed"</h2>
      <p>"Spare plants that suit its light and its soil, by the bare months that they'd fill."</p>
    </hgroup>
    if @own.bare.is_empty() {
      <p class="empty">"Something flowers here in every month of the year."</p>
    } else if @filling.is_empty() {
      <p class="empty">
        "Nothing on offer fills this bed's bare months yet. New offers will show up here."
      </p>
    } else {
      if found.shortlist.size > 1 {
        <Shortlist rows={found.shortlist} bare={@own.bare} on.preview={on.preview(value)}/>
      }
      <RankedList
        class="ranking"
        rows={@filling}
        own={@own}
        on.preview={on.preview(value)}
        on.ask={@asking_id = value}
      />
    }
    <Fold title="Suited to this bed, but filling no bare month" count={@others.size}>
      <RankedList
        class="no-credit"
        rows={@others}
        own={@own}
        on.preview={}
        on.ask={@asking_id = value}
      />
    </Fold>
    <Unsuited offers={found.unsuited} bed={@own.bed}/>
  </section>
  if @asking is some(offer) {
    <AskDialog key={offer.id} own={@own} offer={offer} on.close={@asking_id = none}/>
  }
}

view Shortlist(rows: [Ranked], bare: [Month], on.preview: List<Text>) {
  live ids = rows.map(row => row.offer.id)
  live still_bare = bare.filter(month => not rows.any(row => row.fills.has(month)))

  <div
    class="shortlist"
    on.pointerenter={on.preview(@ids)}
    on.pointerleave={on.preview([])}
    on.focusin={on.preview(@ids)}
    on.focusout={on.preview([])}
  >
    <p>
      "Together, these {rows.size} would fill "
      if @still_bare.is_empty() {
        "the whole year:"
      } else {
        "all but {months.describe(@still_bare)}:"
      }
    </p>
    for row in rows key row.offer.id {
      plant = row.offer.plant
      <a href="/plants/{row.offer.id}">
        <FlowerIcon color={plant.color} shape={plant.shape}/>{plant.name}
      </a>
    }
  </div>
}

view RankedList(own: OwnBed, rows: [Ranked], on.preview: List<Text>, on.ask: Text, ...ol) {
  var limit = rows_at_a_time

  <ol class="year-rows" ...>
    for row in rows[..min(@limit, rows.size)] key row.offer.id {
      offer = row.offer
      <li
        class="year-columns"
        on.pointerenter={on.preview([offer.id])}
        on.pointerleave={on.preview([])}
        on.focusin={on.preview([offer.id])}
        on.focusout={on.preview([])}
      >
        <PlantTitle plant={offer.plant} href="/plants/{offer.id}">
          "{offer.giver} · {offer.remaining} left"
        </PlantTitle>
        <MonthBar plant={offer.plant} bare={own.bare}/>
        <div class="row-end">
          <Score months={row.fills.size}/>
          <AskButton own={own} offer={offer} on.ask={on.ask(offer.id)}/>
        </div>
      </li>
    }
  </ol>
  if rows.size > @limit {
    <button on.click={@limit += rows_at_a_time}>"Show more"</button>
  }
}

pub view Score(months: Int) {
  <p class="score">
    <strong>"+{months}"</strong> if months == 1 { " month" } else { " months" }
  </p>
}

view Unsuited(offers: [Listing], bed: Bed) {
  <Fold title="Not suited to this bed" count={offers.size}>
    <ul class="unsuited">
      for offer in offers {
        <li>
          <PlantTitle plant={offer.plant} href="/plants/{offer.id}">
            {objection(offer.plant, bed)}
          </PlantTitle>
        </li>
      }
    </ul>
  </Fold>
}

pub fn objection(plant: Plant, bed: Bed) -> Text {
  var conditions = List<Text>()
  if not plant.lights.has(bed.light) { conditions.push(bed.light.title) }
  if not plant.soils.has(bed.soil) { conditions.push(bed.soil.title) }
  "Doesn't tolerate {conditions.join(" or ").lower_ascii()}"
}

// A list that isn't drawn until it's opened, and is left out if it's empty.
view Fold(title: Str, count: Int, children: view()) {
  var was_opened = false

  if count > 0 {
    <details>
      <summary on.click={@was_opened = true}>"{title} ({count})"</summary>
      if @was_opened { children() }
    </details>
  }
}
