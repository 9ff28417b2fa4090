import ../../share/garden { Plant }
import ../../share/months { Month }

// A plant's season, in its own color. Given a bed's `bare` months, it shades those, and fades the
// part of the season that falls outside them.
pub view MonthBar(plant: Plant, bare: [Month]? = none) {
  <div
    class="month-bar petal-{plant.color.name}"
    role="img"
    aria-label="Flowers {months.describe(plant.months)}"
  >
    for month in Month.all {
      is_bare = bare?.has(month)
      <div class.gap={is_bare == true}>
        if plant.months.has(month) {
          <span class={if is_bare == false { "faded" } else { "bright" }}>
            {month.short}
          </span>
        }
      </div>
    }
  </div>
}
