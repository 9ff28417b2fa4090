import ../../share/garden { Color, Plant }
import ../../share/months { Month }

// A plant's season, in its own color. Given a bed's `bare` months, it shades those, and fades the
// part of the season that falls outside them.
pub view MonthBar(plant: Plant, bare: [Month]? = none) {
  <SeasonBar label="Flowers" season={plant.months} color={plant.color} bare={bare}/>
}

// A screen reader says `label` before the months.
pub view SeasonBar(label: Str, season: [Month], color: Color, bare: [Month]? = none) {
  <div
    class="month-bar petal-{color.name}"
    role="img"
    aria-label="{label} {months.describe(season)}"
  >
    for month in Month.all {
      is_bare = bare?.has(month)
      <div class.gap={is_bare == true}>
        if season.has(month) {
          <span class={if is_bare == false { "faded" } else { "bright" }}>
            {month.short}
          </span>
        }
      </div>
    }
  </div>
}
